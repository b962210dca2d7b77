import ./samples { small_valley }

test "the shortest way wades, and the thriftiest goes round" {
  land = small_valley(limit: 9)
  expect shortest(land, Trip(land))?.stops == [1, 2, 3]
  expect thriftiest(land)?.stops == [1, 0, 2, 3]
}

test "there's no way if the hill is too steep, or the day too short" {
  steep = small_valley(limit: 4)
  expect shortest(steep, Trip(steep)) is none
  expect thriftiest(steep) is none

  gentle = small_valley()
  expect shortest(gentle, Trip(gentle), most_roads: 3) is not none
  expect shortest(gentle, Trip(gentle), most_roads: 2) is none
}

test "a way may climb the same hill twice, with half of the order each time" {
  land = small_valley(limit: 5)
  expect shortest(land, Trip(land))?.stops == [2, 3, 2, 1, 2, 3]
}
