import ./preview { Preview }
import ./samples { route_through }

test "every carrot in a surprise valley can be won" {
  set_time_limit(120s)
  stage = deal(each(0..30))
  land = stage.land
  expect land.places[0].site == :stable

  ways = [search.shortest(land, Trip(land)), search.thriftiest(land)].filter_map(it => it)
  won = ways.flat_map(it => stage.carrots_for(Preview(land, route_through(land, it.stops))))
  expect stage.carrots().all(it => won.has(it))
}

test "another seed deals another valley" { expect deal(1).land != deal(2).land }
