import ./model { Records }
import ./preview { Preview }
import ./samples { route_through }
import ./search
import ./trip { Trip }

test "every carrot can be won, and no target can be beaten" {
  stage = all[each(0..all.size)]
  quickest = search.shortest(stage.land, Trip(stage.land)) else panic("it can't be solved")
  thriftiest = search.thriftiest(stage.land) else panic("it can't be solved")
  expect quickest.stops.size == stage.fewest_roads
  expect thriftiest.end.dissolved == stage.least_dissolved

  won = carrots_along(stage, quickest.stops) + carrots_along(stage, thriftiest.stops)
  expect stage.carrots().all(it => won.has(it))
}

test "each target is the best that the plain model can do" {
  Level { land, fewest_roads, least_dissolved, .. } = all[each(0..all.size)]
  expect model.records(land) == Records { fewest_roads, least_dissolved }
}

fn carrots_along(stage: Level, stops: [Int]) -> List<level.Carrot> {
  stage.carrots_for(Preview(stage.land, route_through(stage.land, stops)))
}

test "a route wins only the carrots that it has earned" {
  expect carrots_along(heavy_salt, [1, 4, 6, 7, 5, 2, 3]) == [:delivered, :quick]
  expect carrots_along(lucky_slip, [1, 0, 1, 3, 4]) == [:delivered, :thrifty]
  expect carrots_along(lucky_slip, [1, 2, 4]) == []
  expect carrots_along(same_trick, [1, 3, 4, 5]) == [:delivered, :quick]
}

test "the place where every trip starts is the stable" {
  land = all[each(0..all.size)].land
  expect land.places[Trip(land).at].site == :stable
}

test "no two places in a valley have the same name" {
  places = all[each(0..all.size)].land.places
  expect Set.of(places.map(it => it.site)).size == places.size
}

test "no place both buys and sells, since its tag only shows one of those" {
  places = all[each(0..all.size)].land.places
  expect places.all(it => it.offers.is_empty() or it.wants.is_empty())
}

test "one road or one measure over the target misses its carrot" {
  expect carrots_along(Level { ..lucky_slip, fewest_roads: 2 }, [1, 3, 4]) == [:delivered, :thrifty]
  expect carrots_along(Level { ..lucky_slip, least_dissolved: 2 }, [1, 3, 4])
    == [:delivered, :quick]
}

test "each road that's drawn is the one that he walks, in both directions" {
  land = all[each(0..all.size)].land
  for road in land.roads {
    expect land.road(road.from, road.to) == road
    expect land.road(road.to, road.from) == road.reversed()
  }
}
