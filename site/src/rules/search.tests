import random
import ./model
import ./samples { random_valley, small_valley }
import ./valley { Road }

test "the shortest way wades, and the thriftiest goes round" {
  land = small_valley(limit: 9)
  expect shortest(land, Trip(land))?.stops == [1, 2, 3]
  expect thriftiest(land)?.stops == [1, 0, 2, 3]
}

test "there's no way if the hill is too steep, or the day too short" {
  steep = small_valley(limit: 4)
  expect shortest(steep, Trip(steep)) is none
  expect thriftiest(steep) is none

  gentle = small_valley()
  expect shortest(gentle, Trip(gentle), most_roads: 3) is not none
  expect shortest(gentle, Trip(gentle), most_roads: 2) is none
}

test "a way may climb the same hill twice, with half of the order each time" {
  land = small_valley(limit: 5)
  expect shortest(land, Trip(land))?.stops == [2, 3, 2, 1, 2, 3]
}

test "a way doesn't take a second road between two places, since no line can" {
  var land = small_valley(limit: 4)
  land.roads.push(Road(3, 2, :lane))
  expect shortest(land, Trip(land)) is none
}

test "the search agrees with the plain model, in valleys that can be solved and ones that can't" {
  var dice = random.new(1), solved = 0
  for _ in 0..300 {
    land = random_valley(edit dice)
    best = model.records(land)
    expect shortest(land, Trip(land))?.stops.size == best?.fewest_roads
    expect thriftiest(land)?.end.dissolved == best?.least_dissolved
    if best is not none { solved += 1 }
  }

  expect 50 <= solved <= 250
}
