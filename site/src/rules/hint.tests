import ./levels
import ./samples { route_through }

fn hint_after(stops: [Int], carrot: Carrot = :delivered) -> Hint {
  toward(carrot, levels.all[0], route_through(levels.all[0].land, stops))
}

test "a hint goes on if it can, and otherwise undoes as little as possible" {
  expect hint_after([1]) == :go_to(3)
  expect hint_after([1, 2]) == :go_to(1)
  expect hint_after([1, 2], carrot: :quick) == :undo(1)
  expect hint_after([1, 2, 4, 3]) == :undo(2)
  expect hint_after([1, 3, 1, 2]) == :undo(2)
  expect hint_after([1, 3, 4]) == :set_off
}

test "following the hints wins the carrot, from a blank line or a wandering one" {
  set_time_limit(120s)
  stage = levels.all[each(0..levels.all.size)]
  var line = Route()
  for turn in 0..each(0, 5, 24) {
    choices = stage.land.roads_from(line.end())
    line.extend(stage.land, choices[turn % choices.size].to)
  }

  for carrot in stage.carrots() {
    for _ in 0..=route.longest {
      match toward(carrot, stage, line) {
        :go_to(place) => line.extend(stage.land, place)
        :undo(roads) => line.shorten_to(line.roads.size - roads)
        :set_off => break
      }
    }

    expect stage.carrots_for(Preview(stage.land, line)).has(carrot)
  }
}
