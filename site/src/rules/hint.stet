// Advice that starts from whatever the player has traced so far.
import ./attempt { Attempt }
import ./level { Carrot, Level }
import ./preview { Preview }
import ./route
import ./search
import ./ways

pub type Hint = go_to(place: Int) | undo(roads: Int) | set_off | out_of_reach

// He walks the first `kept` legs of the plan, goes on through `stops`, and wins the carrot.
spec fn wins(carrot: Carrot, stage: Level, plan: Preview, kept: Int, stops: [Int]) -> Bool {
  if not (0 <= kept <= plan.legs.size) or (kept > 0 and plan.legs[kept - 1].is_refused) {
    return false
  }

  start = if kept == 0 { plan.start } else { plan.legs[kept - 1].after }
  (roads, salt) = match carrot {
    :delivered => (route.longest, Int.max_value())
    :quick => (stage.fewest_roads, Int.max_value())
    :thrifty => (route.longest, stage.least_dissolved)
  }

  ways.delivers(stage.land, start, stops, roads - kept, salt)
}

// No route that begins with the first `kept` legs of the plan wins the carrot.
spec fn is_lost(carrot: Carrot, stage: Level, plan: Preview, kept: Int) -> Bool {
  every stops: List<Int> { not wins(carrot, stage, plan, kept, stops) }
}

spec fn is_sound(step: Hint, carrot: Carrot, stage: Level, plan: Preview, size: Int) -> Bool {
  match step {
    :set_off => wins(carrot, stage, plan, size, [])
    :go_to(place) => any stops: List<Int> {
      stops.first() == place and wins(carrot, stage, plan, size, stops)
    }
    :undo(roads) => roads > 0
      and not is_lost(carrot, stage, plan, size - roads)
      and every kept in size - roads + 1..=size { is_lost(carrot, stage, plan, kept) }
    :out_of_reach => is_lost(carrot, stage, plan, 0)
  }
}

// Keeps as much of the line as can still win the carrot.
pub fn toward(carrot: Carrot, traced: Attempt) -> Hint {
  claim is_sound(result, carrot, traced.stage, traced.preview(), traced.line.roads.size)

  // The page takes no more roads once every order is filled, so a hint mustn't ask for one.
  claim if result is :go_to(_) {
    not wins(carrot, traced.stage, traced.preview(), traced.line.roads.size, [])
  }

  stage = traced.stage
  line = traced.line
  most_roads = if carrot == :quick { stage.fewest_roads } else { route.longest }
  most_dissolved = if carrot == :thrifty { stage.least_dissolved } else { Int.max_value() }
  plan = traced.preview()
  walked = plan.legs.count(it => not it.is_refused)

  for kept in reverse 0..min(walked, most_roads) + 1 {
    invariant every more in kept..=line.roads.size { is_lost(carrot, stage, plan, more) }

    start = if kept == 0 { plan.start } else { plan.legs[kept - 1].after }
    way = search.shortest(
      stage.land,
      start,
      most_roads: most_roads - kept,
      most_dissolved: most_dissolved,
    ) else continue
    if kept < line.roads.size { return :undo(line.roads.size - kept) }
    return :go_to(way.stops.first() else return :set_off)
  }

  :out_of_reach
}
