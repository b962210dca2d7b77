import ./samples { route_through, small_valley }

fn after(land: Valley, stops: [Int]) -> Trip {
  var now = Trip(land)
  for road in route_through(land, stops).roads { now = now.walk(land, road).after }

  now
}

test "he climbs a hill when his load equals its limit, and sits when it's one over" {
  // He reaches the hill with 5 salt and 2 dry sponges.
  expect after(small_valley(limit: 7), [1, 2, 3]).at == 3
  expect after(small_valley(limit: 6), [1, 2, 3]).at == 2
}

test "the water in a sponge counts against the limit" {
  // He reaches the hill with 5 salt and 2 soaked sponges.
  expect after(small_valley(limit: 11), [2, 1, 2, 3]).at == 3
  expect after(small_valley(limit: 10), [2, 1, 2, 3]).at == 2
}

test "all the salt is accounted for" {
  land = small_valley()
  end = after(land, [1, 2, 3])
  expect end.tally() == Tally { loaded: 7, carried: 1, sold: 4, dissolved: 2 }
  expect end.has_filled_orders(land)
}

test "a second visit loads nothing more, and sells nothing more" {
  land = small_valley()
  expect after(land, [1, 0, 1, 2, 3, 2, 3]) == after(land, [1, 2, 3])
}

test "a buyer takes part of an order, which leaves it unfilled" {
  land = small_valley(depth: 4)
  end = after(land, [1, 2, 3])
  expect end.sold[3] == Goods { salt: 3, sponges: 2 }
  expect not end.has_filled_orders(land)
}
