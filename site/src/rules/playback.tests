import ./samples { route_through, small_valley }

fn plan_with(limit: u8) -> Preview {
  land = small_valley(limit: limit)
  Preview(land, route_through(land, [1, 2, 3]))
}

test "the load changes in the middle of a ford, and again on arrival" {
  weights = [0, 999, 1000, 1499, 1500, 2000, 3000].map(
    it => scene_after(plan_with(7), it).now.load.weight()
  )
  expect weights == [0, 0, 7, 7, 5, 7, 1]
  expect scene_after(plan_with(7), 3000).pose == :standing
}

test "he walks up to the foot of the hill, and stays there" {
  expect scene_after(plan_with(6), 2269).pose == :walking
  expect scene_after(plan_with(6), 2270).pose == :sitting
  expect scene_after(plan_with(6), 9999).position == Position { leg: 2, pace: 270 }
}
