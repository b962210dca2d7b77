import ./samples { route_through, small_valley }

test "a road can be traced in either direction" {
  line = route_through(small_valley(), [2, 1])
  expect line.roads == [Road(0, 2, :sun), Road(2, 1, :ford(2))]
  expect line.end() == 1
}

test "a line can't jump, or stay where it is" {
  to = each(0, 3, 99, -1)
  var line = Route()
  expect line.extend(small_valley(), to) fails Snag.no_road
}

test "a line ends after 24 roads" {
  var line = route_through(small_valley(), List.filled_by(24, i => 1 - i % 2))
  expect line.extend(small_valley(), 1) fails Snag.too_long
  line.shorten_to(1)
  expect line.end() == 1
}
