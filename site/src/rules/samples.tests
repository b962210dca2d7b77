import bytes
import codec
import crc
import random { Rng }
import ./design { Design }
import ./levels
import ./pack { Goods }
import ./point { Point }
import ./puzzle { Change, Puzzle, Spot }
import ./route { Route }
import ./valley { Place, Road, Site, Terrain, Valley }

// A small valley that has every kind of road, and a buyer who wants both kinds of goods.
pub fn small_valley(limit: u8 = 8, depth: u8 = 2) -> Valley {
  Valley {
    places: [
      Place { site: :stable, at: Point {} },
      Place { site: :salt_pans, at: Point {}, offers: Goods { salt: 7 } },
      Place { site: :diver, at: Point {}, offers: Goods { sponges: 2 } },
      Place { site: :inn, at: Point {}, wants: Goods { salt: 4, sponges: 2 } },
    ],
    roads: [
      Road(0, 1, :lane),
      Road(0, 2, :sun),
      Road(1, 2, :ford(depth)),
      Road(2, 3, :hill(limit)),
    ],
  }
}

// Five places in a row, with three more roads anywhere. Any place may buy, sell or do both, and a
// road may double another or lead back to where it began.
pub fn random_valley(edit dice: Rng) -> Valley {
  var land = Valley { places: [], roads: [] }
  for i in 0..5 {
    offers = Goods { salt: random_amount(edit dice, 7), sponges: random_amount(edit dice, 3) }
    wants = Goods { salt: random_amount(edit dice, 2), sponges: random_amount(edit dice, 2) }
    land.places.push(Place { site: :inn, at: Point {}, offers, wants })
    if i > 0 { land.roads.push(Road(i - 1, i, random_terrain(edit dice))) }
  }

  for _ in 0..3 {
    land.roads.push(Road(dice.below(5), dice.below(5), random_terrain(edit dice)))
  }

  land
}

fn random_amount(edit dice: Rng, most: Int) -> Int { dice.below(2) * (1 + dice.below(most)) }

fn random_terrain(edit dice: Rng) -> Terrain {
  match dice.below(4) {
    0 => :lane
    1 => :sun
    2 => :ford(dice.below(4))
    else => :hill(dice.below(16))
  }
}

pub fn random_route(land: Valley, edit dice: Rng, roads: Int) -> Route {
  var line = Route()
  while line.roads.size < roads {
    line.extend(land, dice.below(land.places.size)) catch _ { continue }
  }

  line
}

pub fn route_through(land: Valley, stops: [Int]) -> Route {
  var line = Route()
  for stop in stops {
    line.extend(land, stop) catch _ { panic("no way to {stop}") }
  }

  line
}

// A story valley, by its number on the page, after some changes in the workshop.
pub fn made_from(number: Int, changes: [Change]) -> Puzzle {
  var made = Puzzle.copy_of(levels.all[number - 1].land) else panic("it can't be copied")
  for change in changes { made = made.after(change) else panic("a change was refused") }

  made
}

pub fn random_puzzle(edit dice: Rng) -> Puzzle {
  var made = made_from(1 + dice.below(9), [])
  for _ in 0..dice.below(16) {
    (road, place) = (dice.below(made.terrains.size), dice.below(made.spots.size))
    change: Change = match dice.below(3) {
      0 => :terrain(road, random_terrain(edit dice))
      1 => :site(place, Site.all[dice.below(Site.all.size)])
      else => :goods(place, Goods {
        salt: random_amount(edit dice, 12),
        sponges: random_amount(edit dice, 6),
      })
    }

    if made.after(change) is some(changed) { made = changed }
  }

  made
}

pub fn dry_feet() -> Design {
  Design { name: "Dry feet", puzzle: made_from(1, [:terrain(3, :hill(8))]) }
}

// The code of "Dry feet", as the first version with links sent it.
pub const sent_code =
  "gt8wVbFIRHJ5IGZlZXSDEzBoaDvuAKUC39lf4MAKBILEhI-1AADA0mKCxISPtQAIwLyKgsSEj7UAAMCfKYLEhI-1"
    + "AADAljqCxISPtQAFZcDFVsDFVsFEjgPBplAIwaZQBQ.204512289"

// The code of "Dry feet" with another limit on its hill of 8, and a checksum to match.
pub fn forged_code(limit: u8) -> Text {
  other = Design { ..dry_feet(), puzzle: made_from(1, []) }
  var encoded = bytes.encode(dry_feet())
  for at, byte in bytes.encode(other) {
    if encoded[at] != byte { encoded[at] = limit }
  }

  "{codec.base64_url(encoded)}.{crc.crc32(0, encoded)}"
}

// A puzzle with as many sellers and buyers as there may be, and a long search. `slowest_code` has a
// slower one.
pub fn busiest() -> Puzzle {
  spots: List<Spot> = [
    Spot { site: :stable, goods: Goods {} },
    Spot { site: :potter, goods: Goods { sponges: 1 } },
    Spot { site: :inn, goods: Goods { salt: 3, sponges: 2 } },
    Spot { site: :diver, goods: Goods { sponges: 6 } },
    Spot { site: :baker, goods: Goods { salt: 6, sponges: 1 } },
    Spot { site: :well, goods: Goods {} },
    Spot { site: :temple, goods: Goods {} },
    Spot { site: :fishmonger, goods: Goods { salt: 2, sponges: 1 } },
    Spot { site: :salt_pans, goods: Goods { salt: 12 } },
    Spot { site: :salt_mine, goods: Goods { salt: 12 } },
  ]
  terrains: List<Terrain> = [
    :sun, :lane, :lane, :lane, :hill(8), :hill(7), :sun, :hill(3), :hill(6), :ford(2), :lane,
    :ford(1), :ford(2), :lane,
  ]
  Puzzle.of(7, spots, terrains) else panic("it breaks a limit")
}

// The slowest valley found so far. To time it, put # and this after the page's address. For its
// slowest hint, trace Well, Stable four times over.
pub const slowest_code = "gt8wVbFEU2xvd4MTMGhoO-4HqgLf2V_gwAoEgsSEj7UAAMDatYLEhI-1BgDA-6yCxISPtQEBwNJigsSEj7UADMA5HILEhI-1AQfAvIqCxISPtQAAwO9pgsSEj7UADMCWOoLEhI-1AQHAM1uCxISPtQAAwCxBgsSEj7UBAW7AL9_AxVbAxVbBplAFwMVWwMVWwC_fwMVWwaZQBsFEjgHAxVbBRI4CwUSOAcDFVg.1943431799"
