import ../rules/levels

test "a road is the same line from either end" {
  there = Track { from: Point(10, 20), to: Point(200, 300) }
  back = Track { from: there.to, to: there.from }
  expect there.at(0.2).distance_to(back.at(0.8)) < 0.001
}

test "every ford is in a river, and no other road touches one" {
  land = levels.all[each(0..levels.all.size)].land
  water = land.rivers.flat_map(it => smoothed(it))
  for road in land.roads {
    track = Track(land, road)
    if road.terrain is :ford(_) {
      expect water.any(it => it.distance_to(track.middle()) < 10.0)
    } else {
      expect track.points().all(spot => water.all(it => it.distance_to(spot) > 35.0))
    }
  }
}
