import random
import ./levels
import ./model { Model }
import ./samples { random_route, random_valley }

test "nothing can be added after the refused road, until it's taken off" {
  var traced = Attempt.through(levels.all[0], [1, 2, 4])
  expect traced.extend(each(0, 2, 3, 99)) fails Snag.past_mark
  traced.shorten_to(2)
  traced.extend(1)
  expect traced.line.roads.map(it => it.to) == [1, 2, 1]
}

test "if the 24th road is refused, the hill is the reason that's given" {
  var traced = Attempt.through(levels.all[3], List.filled_by(23, i => 1 - i % 2) + [2])
  expect traced.line.roads.size == 24
  expect traced.extend(0) fails Snag.past_mark
}

test "a saved route is cut just after the road where the plain model sits down" {
  var dice = random.new(1), cut = 0
  for _ in 0..300 {
    land = random_valley(edit dice)
    roads = random_route(land, edit dice, 24).roads
    var plain = Model(land), kept = 0
    for road in roads {
      kept += 1
      if not plain.cross(road) { break }
      plain.trade()
    }

    opened = Attempt.through(Level { ..levels.all[0], land }, roads.map(it => it.to))
    expect opened.line.roads == roads[..kept]
    if kept < roads.size { cut += 1 }
  }

  // Routes that are cut and routes that aren't both came up often.
  expect 50 <= cut <= 250
}
