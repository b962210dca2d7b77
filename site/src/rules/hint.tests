import ./level { Level }
import ./levels

fn hint_after(stops: [Int], carrot: Carrot = :delivered) -> Hint {
  var traced = Attempt(levels.all[0])
  for stop in stops { traced.extend(stop) }

  toward(carrot, traced)
}

test "a hint goes on if it can, and otherwise undoes as little as possible" {
  expect hint_after([1]) == :go_to(3)
  expect hint_after([1, 2]) == :go_to(1)
  expect hint_after([1, 2], carrot: :quick) == :undo(1)
  expect hint_after([1, 2, 4]) == :undo(1)
  expect hint_after([1, 3, 1, 2]) == :undo(2)
  expect hint_after([1, 3, 4]) == :set_off
}

test "following the hints wins the carrot, from a blank line or a wandering one" {
  stage = levels.all[each(0..levels.all.size)]
  var traced = Attempt(stage)
  for turn in 0..each(0, 5, 24) {
    // He wanders on from a hill that he refuses by taking that road off again.
    if traced.preview().refusal() is not none { traced.shorten_to(traced.line.roads.size - 1) }

    choices = stage.land.roads_from(traced.line.end())
    traced.extend(choices[turn % choices.size].to)
  }

  for carrot in stage.carrots() {
    for _ in 0..=route.longest {
      match toward(carrot, traced) {
        :go_to(place) => traced.extend(place)
        :undo(roads) => traced.shorten_to(traced.line.roads.size - roads)
        :set_off => break
        :out_of_reach => panic("the hint gave up")
      }
    }

    expect stage.carrots_for(traced.preview()).has(carrot)
  }
}

test "a hint says so if a target can't be met" {
  var traced = Attempt(Level { ..levels.all[0], fewest_roads: 2, least_dissolved: 2 })
  if each(false, true) { traced.extend(1) }

  expect toward(:quick, traced) == :out_of_reach
  expect toward(:thrifty, traced) == :out_of_reach
  expect toward(:delivered, traced) is :go_to(_)
}
