import random
import ./model { Records }
import ./pack { Goods }
import ./puzzle { Change }
import ./samples { made_from, random_puzzle }

fn verdict_on(number: Int, changes: [Change]) -> Verdict {
  judge(made_from(number, changes).land())
}

test "he gives the first reason that applies" {
  expect verdict_on(1, [:site(4, :temple)]) == :no_buyer
  expect verdict_on(1, [:goods(4, Goods { salt: 9, sponges: 1 })]) == :short_of_salt
  expect verdict_on(1, [:goods(4, Goods { salt: 6, sponges: 1 })]) == :short_of_sponges
  expect verdict_on(1, [:goods(4, Goods { salt: 8 })]) == :no_route
}

test "a route of 24 roads will do, and one of 25 won't" {
  expect verdict_on(9, [
    :goods(3, Goods { sponges: 6 }),
    :goods(7, Goods { salt: 11 }),
    :terrain(2, :hill(4)),
  ]) == :possible(24, 8)

  land = made_from(8, [:terrain(1, :hill(1)), :terrain(9, :ford(8))]).land()
  expect judge(land) == :no_route
  expect search.shortest(land, Trip(land), most_roads: 30)?.stops.size == 25
}

test "his verdict agrees with the plain model's, on any map" {
  var dice = random.new(1), solved = 0
  for _ in 0..150 {
    land = random_puzzle(edit dice).land()
    verdict = judge(land)
    match model.records(land) {
      none => expect verdict is :short_of_salt | :short_of_sponges | :no_route
      some(Records { fewest_roads: 0, .. }) => expect verdict == :no_buyer
      some(best) => {
        expect verdict == :possible(best.fewest_roads, best.least_dissolved)
        solved += 1
      }
    }
  }

  expect 30 <= solved <= 120
}
