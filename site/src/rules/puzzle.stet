// What the workshop can make of a valley. No Puzzle is outside the workshop's limits, even one
// that was read from a link or a save.
import bytes { Bytes }
import json { Json }
import ./levels
import ./pack { Goods }
import ./valley { Place, Road, Site, Terrain, Valley, home }

pub const highest_limit = 20
pub const deepest_ford = 9

// What a place does, and the most that it may load or want.
pub table Job   | most_salt: Int | most_sponges: Int {
  crossroads    | 0              | 0
  salt_seller   | 12             | 0
  sponge_seller | 0              | 6
  buyer         | 9              | 6
}

pub table job_of(site: Site) -> Job {
  :salt_pans or :salt_mine => :salt_seller
  :diver or :harbor        => :sponge_seller
  :baker or :fishmonger or :bathhouse or :potter or :inn => :buyer
  else                     => :crossroads
}

table usual_goods(site: Site) -> Goods {
  :salt_pans or :salt_mine => Goods { salt: 6 }
  :diver or :harbor        => Goods { sponges: 3 }
  :baker or :fishmonger    => Goods { salt: 2 }
  :bathhouse or :potter    => Goods { sponges: 2 }
  :inn                     => Goods { salt: 1, sponges: 1 }
  else                     => Goods {}
}

// What stands on one of the map's spots, and the goods that it loads or wants.
pub data Spot { site: Site, goods: Goods }

fn Spot.buys(self) -> Bool { job_of(@site) == :buyer }

fn Spot.sells(self) -> Bool { job_of(@site) is :salt_seller | :sponge_seller }

// `map` is the index of the story valley whose spots, roads and rivers this has.
pub type Puzzle {
  pub readonly map: Int,
  pub readonly spots: List<Spot>,
  pub readonly terrains: List<Terrain>,
}
  claim is_allowed(@map, @spots, @terrains)

pub Puzzle is Json, Bytes

fn is_allowed(map: Int, spots: [Spot], terrains: [Terrain]) -> Bool {
  if not (0 <= map < levels.all.size) { return false }
  original = levels.all[map].land
  spots.size == original.places.size
    and spots.first()?.site == :stable
    and spots.all(spot => spots.count(it => it.site == spot.site) == 1)
    and spots.all(has_fair_goods)
    and spots.count(it => it.sells()) <= 3
    and spots.count(it => it.buys()) <= 4
    and terrains.map(it => it is :ford(_)) == original.roads.map(it => it.terrain is :ford(_))
    and terrains.all(has_fair_sign)
}

fn has_fair_goods(spot: Spot) -> Bool {
  job = job_of(spot.site)
  spot.goods.salt <= job.most_salt
    and spot.goods.sponges <= job.most_sponges
    and (job == :crossroads or not spot.goods.is_empty())
}

fn has_fair_sign(terrain: Terrain) -> Bool {
  match terrain {
    :lane | :sun => true
    :ford(depth) => 1 <= depth <= deepest_ford
    :hill(limit) => 1 <= limit <= highest_limit
  }
}

pub fn Puzzle.of(map: Int, take spots: List<Spot>, take terrains: List<Terrain>) -> Puzzle? {
  if is_allowed(map, spots, terrains) { Puzzle { map, spots, terrains } } else { none }
}

// Every valley in the game is on a story valley's map, which its rivers give away.
pub fn Puzzle.copy_of(land: Valley) -> Puzzle? {
  Puzzle.of(
    try levels.all.find_where(it => it.land.rivers == land.rivers),
    land.places.map(it => Spot { site: it.site, goods: it.offers.plus(it.wants) }),
    land.roads.map(it => it.terrain),
  )
}

// The workshop's limits, as a player reads them. These share no code with `is_allowed`.
spec fn is_fair_place(place: Place) -> Bool {
  (offers, wants) = (place.offers, place.wants)
  match place.site {
    :salt_pans | :salt_mine => 1 <= offers.salt <= 12 and offers.sponges == 0 and wants.is_empty()
    :diver | :harbor => 1 <= offers.sponges <= 6 and offers.salt == 0 and wants.is_empty()
    :baker | :fishmonger | :bathhouse | :potter | :inn =>
      wants.salt <= 9 and wants.sponges <= 6 and not wants.is_empty() and offers.is_empty()
    :stable | :well | :olive_tree | :windmill | :temple => offers.is_empty() and wants.is_empty()
  }
}

spec fn is_fair_road(road: Road, was: Road) -> Bool {
  (road.from, road.to) == (was.from, was.to)
    and (road.terrain is :ford(_)) == (was.terrain is :ford(_))
    and (if road.terrain is :ford(depth) { 1 <= depth <= 9 })
    and (if road.terrain is :hill(limit) { 1 <= limit <= 20 })
}

pub fn Puzzle.land(self) -> Valley {
  spec was = levels.all[@map].land
  claim result.places.size == was.places.size and result.roads.size == was.roads.size
  claim identical(result.rivers, was.rivers) and result.places[home].site == :stable
  claim every i, road in result.roads { is_fair_road(road, was.roads[i]) }
  claim every i, place in result.places {
    is_fair_place(place) and identical(place.at, was.places[i].at)
  }

  claim result.places.count(it => not it.offers.is_empty()) <= 3
  claim result.places.count(it => not it.wants.is_empty()) <= 4

  original = levels.all[@map].land
  Valley {
    places: List.filled_by(@spots.size, i => @spots[i].in_place_of(original.places[i])),
    roads: List.filled_by(@terrains.size, i => Road { ..original.roads[i], terrain: @terrains[i] }),
    rivers: original.rivers,
  }
}

fn Spot.in_place_of(self, place: Place) -> Place {
  Place {
    site: @site,
    at: place.at,
    offers: if @sells() { @goods } else { Goods {} },
    wants: if @buys() { @goods } else { Goods {} },
  }
}

pub type Change =
  | terrain(road: Int, to: Terrain)
  | site(place: Int, to: Site)
  | goods(place: Int, to: Goods)

// This is none if the change would break a limit.
pub fn Puzzle.after(self, change: Change) -> Puzzle? {
  var spots = @spots, terrains = @terrains
  match change {
    :terrain(road, terrain) => terrains[road] = terrain
    :goods(place, goods) => spots[place].goods = goods
    :site(place, site) => if spots.find_where(it => it.site == site) is some(other) {
      spots.swap(place, other)
    } else if job_of(site) == job_of(spots[place].site) {
      spots[place].site = site
    } else {
      spots[place] = Spot { site, goods: usual_goods(site) }
    }
  }

  Puzzle.of(@map, spots, terrains)
}
