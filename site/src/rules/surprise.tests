import ./model { Records }
import ./preview { Preview }
import ./samples { route_through }

test "every carrot in a surprise valley can be won" {
  stage = deal(each(0..30))
  land = stage.land
  expect land.places[0].site == :stable

  ways = [search.shortest(land, Trip(land)), search.thriftiest(land)].filter_map(it => it)
  won = ways.flat_map(it => stage.carrots_for(Preview(land, route_through(land, it.stops))))
  expect stage.carrots().all(it => won.has(it))
}

test "each target in a surprise valley is the best that the plain model can do" {
  Level { land, fewest_roads, least_dissolved, .. } = deal(each(0..60))
  expect model.records(land) == Records { fewest_roads, least_dissolved }
}

test "another seed deals another valley" { expect deal(1).land != deal(2).land }

// A surprise valley is saved as its seed, so dealing differently would swap it for another.
test "a seed deals the valley that it did when it was saved" {
  land = deal(1).land
  expect land.places.map(it => it.site)
    == [:stable, :inn, :harbor, :well, :salt_mine, :olive_tree, :potter, :baker]
  expect land.roads[..5].map(it => it.terrain) == [:hill(6), :hill(6), :hill(4), :hill(5), :sun]
}

test "any seed that a save could hold deals a valley" {
  expect deal(each(Int.min_value(), -1, Int.max_value())).fewest_roads >= 6
}
