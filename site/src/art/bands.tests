import ../rules/preview { Preview }
import ../rules/samples { route_through, small_valley }

// The weights at which each band starts and ends, at one point of the road.
fn cross_section(leg: Leg, fraction: F64) -> List<F64> {
  Band.all.flat_map(layer => outline(leg, layer).filter(it => it.x == fraction).map(it => it.y))
}

test "in a ford the salt band narrows and the water band appears" {
  land = small_valley()
  leg = Preview(land, route_through(land, [2, 0, 1, 2])).legs[3]
  expect cross_section(leg, 0.25) == [0.0, 7.0, 7.0, 9.0, 9.0, 9.0]
  expect cross_section(leg, 0.75) == [0.0, 5.0, 5.0, 7.0, 7.0, 11.0]
}
