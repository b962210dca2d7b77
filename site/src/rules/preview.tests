import random
import ./levels
import ./model { Model }
import ./pack { Pack }
import ./samples { random_route, random_valley, route_through, small_valley }
import ./valley { Road }

test "an empty route leaves him at home" {
  seen = Preview(small_valley(), Route())
  expect seen.refusal() is none and seen.end().at == 0
}

test "the preview stops at the first hill that he refuses" {
  land = small_valley(limit: 6)
  seen = Preview(land, route_through(land, [1, 2, 3, 2, 3]))
  expect seen.legs.size == 3
  expect seen.refusal()?.road == Road(2, 3, :hill(6))
  expect seen.end().tally().sold == 0
}

fn expect_same(now: Trip, plain: Model, land: Valley) {
  heaps = [1, 2, 3].map(weight => plain.sponge_weights.count(it => it == weight))
  expect now.load == Pack { salt: plain.salt, dry: heaps[0], damp: heaps[1], soaked: heaps[2] }
  expect now.load.weight() == plain.weight()
  expect now.at == plain.at and now.dissolved == plain.dissolved
  expect now.has_filled_orders(land) == plain.is_done()
  for i, place in land.places {
    expect now.sold[i].plus(plain.wants[i]) == place.wants
    expect now.loaded[i].plus(plain.offers[i]) == place.offers
    expect now.waiting_buyers(land).has(i) == not plain.wants[i].is_empty()
  }
}

fn expect_like_model(land: Valley, line: Route) {
  legs = Preview(land, line).legs
  var plain = Model(land)
  for i, road in line.roads {
    has_walked = plain.cross(road)
    expect legs[i].is_refused == not has_walked
    expect_same(legs[i].crossed, plain, land)
    if has_walked { plain.trade() }
    expect_same(legs[i].after, plain, land)
    if not has_walked {
      expect legs.size == i + 1
      return
    }
  }
}

test "the preview agrees with a plain model" (turns: List<u8>, limit: u8, depth: u8) {
  land = small_valley(limit: limit % 14, depth: depth % 5)
  var line = Route()
  for turn in turns {
    line.extend(land, turn % 4) catch _ { continue }
  }

  expect_like_model(land, line)
}

test "it agrees in each of the story's valleys" (seed: Int) {
  var dice = random.new(seed)
  for stage in levels.all {
    expect_like_model(stage.land, random_route(stage.land, edit dice, 24))
  }
}

test "it agrees in random valleys, where sponges differ in wetness and buyers share the salt" {
  var dice = random.new(1), legs = List<Leg>()
  for _ in 0..1000 {
    land = random_valley(edit dice)
    line = random_route(land, edit dice, 24)
    expect_like_model(land, line)
    legs += Preview(land, line).legs
  }

  // The hard cases did come up.
  loads_at_sales = legs.filter(it => it.sale().sponges > 0).map(it => it.crossed.load)
  expect loads_at_sales.count(it => it.dry > 0 and it.damp > 0) >= 10
  expect loads_at_sales.count(it => it.dry > 0 and it.soaked > 0) >= 10
  salt_sales = legs.filter(it => it.sale().salt > 0)
  expect salt_sales.count(leg => leg.after.sold.count(it => it.salt > 0) >= 3) >= 10
  expect salt_sales.count(leg => leg.before.sold[leg.road.to].salt > 0) >= 10
  expect legs.count(it => it.is_refused and it.before.load.water() > 0) >= 10
}
