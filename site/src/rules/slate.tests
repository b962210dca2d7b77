import random
import ./levels
import ./model { Model }

// The plain version of a slate knows a valley by its number, and a route by its stops.
data Sheet { valley: Int, stops: List<Int> = [] }

fn Sheet.takes(self, next: Int) -> Bool {
  land = levels.all[@valley].land
  var plain = Model(land)
  for stop in @stops {
    road = model.road_between(land, plain.at, stop) else panic("the route has a gap")
    if not plain.cross(road) { return false }
    plain.trade()
  }

  @stops.size < 24 and model.road_between(land, plain.at, next) is not none
}

test "a slate agrees with a plain one through any mix of taps, erasures and Undos" (seed: Int) {
  var dice = random.new(seed), real = Slate(Attempt(levels.all[0]))
  var now = Sheet { valley: 0 }, remembered: Sheet? = none
  for _ in 0..100 {
    match dice.below(10) {
      0 => {
        real.clear()
        if now.stops.size > 0 { remembered = now }
        now.stops = []
      }
      1 => {
        (valley, has_carrot) = (dice.below(3), dice.below(3) == 0)
        real.replace(levels.all[valley], has_carrot)
        if now.stops.size > 0 or has_carrot { remembered = now }
        now = Sheet { valley }
      }
      2 => {
        real.undo()
        if now.stops.pop() is none { now = remembered else now }
        remembered = none
      }
      else => {
        place = dice.below(5)
        if now.takes(place) {
          real.extend(place)
          now.stops.push(place)
          remembered = none
        } else {
          expect real.extend(place) fails _
        }
      }
    }

    expect real.traced.stage == levels.all[now.valley]
    expect real.traced.line.roads.map(it => it.to) == now.stops
    expect real.can_undo() == (now.stops.size > 0 or remembered is not none)
  }
}
