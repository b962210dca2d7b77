import ./samples { made_from }
import ./surprise

test "a copy of any story or surprise valley is that valley" {
  number = each(0..40)
  land = (levels.all.get(number) else surprise.deal(number)).land
  expect Puzzle.copy_of(land)?.land() == land
}

test "a hill is from 1 to 20, a ford from 1 to 9, and neither becomes the other" {
  first = made_from(1, [])
  figure = each(0..=22)
  expect (first.after(:terrain(0, :hill(figure))) is not none) == (1 <= figure <= 20)
  expect (first.after(:terrain(2, :ford(figure))) is not none) == (1 <= figure <= 9)
  expect first.after(:terrain(0, :ford(figure))) is none
  for dry in [Terrain.lane, :sun, :hill(figure)] { expect first.after(:terrain(2, dry)) is none }
}

test "each kind of place takes just the goods that it may" {
  fourth = made_from(4, [])
  (salt, sponges) = (each(0..=13), each(0..=7))
  takers = [1, 2, 3, 4].filter(it => fourth.after(:goods(it, Goods { salt, sponges })) is not none)
  expect takers.has(1) == (1 <= salt <= 12 and sponges == 0)
  expect takers.has(2) == (salt == 0 and 1 <= sponges <= 6)
  expect takers.has(3) == (salt <= 9 and sponges <= 6 and salt + sponges > 0)
  expect takers.has(4) == (salt + sponges == 0)
}

test "a place that's already on the map swaps, with its goods" {
  places = made_from(4, [:site(3, :bathhouse)]).land().places
  expect (places[3].site, places[3].wants) == (:bathhouse, Goods { sponges: 4 })
  expect (places[5].site, places[5].wants) == (:baker, Goods { salt: 5 })
}

test "a new place takes over the goods only if it does the same job" {
  expect made_from(1, [:site(4, :potter)]).spots[4].goods == Goods { salt: 5 }
  expect made_from(1, [:site(1, :salt_mine)]).spots[1].goods == Goods { salt: 8 }
  expect made_from(1, [:site(1, :diver)]).spots[1].goods == Goods { sponges: 3 }
}

test "a place can become any of the thirteen, and the stable stays" {
  first = made_from(1, [])
  site = Site.all[each(1..14)]
  for place in 1..5 {
    expect first.after(:site(place, site))?.spots[place].site == site
    expect first.after(:site(place, :stable)) is none
  }

  expect first.after(:site(0, site)) is none
}

test "there's no fourth seller or fifth buyer, though one can take another's place" {
  ninth = made_from(9, [])
  expect Site.all.filter(it => ninth.after(:site(1, it)) is none) == [:stable, :harbor, :potter]
  expect ninth.after(:site(6, :harbor)) is not none and ninth.after(:site(5, :potter)) is not none
}

test "a save that breaks a limit can't be read" {
  saved = json.encode(made_from(1, [:terrain(3, :hill(20))]))
  expect json.try_decode<Puzzle>(saved) is not none
  expect json.try_decode<Puzzle>(saved.replace("20", "21")) is none
}
