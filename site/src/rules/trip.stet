// A trip in progress. Nothing outside this file can change one, so both of the game's rules are
// kept here: no salt goes missing, and he refuses a hill exactly when he's too heavy for it.
import ./pack { Count, Goods, Pack }
import ./valley { Place, Road, Terrain, Valley, home }

// `loaded` and `sold` have an entry for each place in the valley.
pub type Trip {
  pub readonly at: Int,
  pub readonly load: Pack,
  pub readonly loaded: List<Goods>,
  pub readonly sold: List<Goods>,
  pub readonly dissolved: Count,
}
  claim @loaded.sum(it => it.salt) == @load.salt + @sold.sum(it => it.salt) + @dissolved
  // Sponges don't dissolve.
  claim @loaded.sum(it => it.sponges)
    == @load.dry + @load.damp + @load.soaked + @sold.sum(it => it.sponges)

// No buyer has had more than they ordered, and no seller has loaded more than they had.
pub spec fn Trip.is_fair_in(self, land: Valley) -> Bool {
  @loaded.size == land.places.size
    and @sold.size == land.places.size
    and every i, place in land.places {
      is_within(@loaded[i], place.offers) and is_within(@sold[i], place.wants)
    }
}

spec fn is_within(part: Goods, whole: Goods) -> Bool {
  part.salt <= whole.salt and part.sponges <= whole.sponges
}

pub fn Trip.new(land: Valley) -> Trip {
  // He starts at home with nothing on his back, and nobody has traded yet.
  claim result.at == home and result.load == Pack { salt: 0, dry: 0, damp: 0, soaked: 0 }
  claim result.loaded.size == land.places.size and result.sold.size == land.places.size
  claim every goods in result.loaded + result.sold { goods.salt == 0 and goods.sponges == 0 }
  claim result.dissolved == 0
  claim result.is_fair_in(land)

  nothing = List.filled(land.places.size, Goods {})
  Trip { at: home, load: Pack {}, loaded: nothing, sold: nothing, dissolved: 0 }
}

// The four figures that the page shows.
pub data Tally { loaded: Int, carried: Int, sold: Int, dissolved: Int }

pub fn Trip.tally(self) -> Tally {
  claim result.loaded == result.carried + result.sold + result.dissolved
  claim result.loaded == @loaded.sum(it => it.salt) and result.carried == @load.salt
  claim result.sold == @sold.sum(it => it.salt) and result.dissolved == @dissolved

  Tally {
    loaded: @loaded.sum(it => it.salt),
    carried: @load.salt,
    sold: @sold.sum(it => it.salt),
    dissolved: @dissolved,
  }
}

// Every buyer has had all that they ordered.
pub spec fn Trip.has_served(self, land: Valley) -> Bool {
  @sold.size == land.places.size and every i, place in land.places { @sold[i] == place.wants }
}

pub fn Trip.has_filled_orders(self, land: Valley) -> Bool {
  claim result == @has_served(land)

  @sold == land.places.map(place => place.wants)
}

pub fn Trip.waiting_buyers(self, land: Valley) -> List<Int> {
  claim every i: Int {
    result.has(i) == (0 <= i < land.places.size and @sold[i] != land.places[i].wants)
  }

  var waiting = List<Int>()
  for i, place in land.places {
    if @sold[i] != place.wants { waiting.push(i) }
  }

  waiting
}

// One road of a trip: how things stood before it, once he'd crossed it, and after he'd traded at
// the far end.
pub data Leg { road: Road, is_refused: Bool, before: Trip, crossed: Trip, after: Trip }

// What each kind of road does, as a player reads it. This shares no code with the walk.
spec fn is_crossing(before: Trip, road: Road, after: Trip) -> Bool {
  Pack { salt, dry, damp, soaked } = before.load
  (washed_away, heaps) = match road.terrain {
    :ford(depth) => (min(depth, salt), (0, 0, dry + damp + soaked))
    :sun => (0, (dry + damp, soaked, 0))
    :lane | :hill(_) => (0, (dry, damp, soaked))
  }

  after.at == road.to
    and (after.load.dry, after.load.damp, after.load.soaked) == heaps
    and after.load.salt == salt - washed_away
    and after.dissolved == before.dissolved + washed_away
    and after.loaded == before.loaded
    and after.sold == before.sold
}

// What a visit does, in the same way. The buyer goes first, and gets the wettest sponges.
spec fn is_trade(before: Trip, place: Place, after: Trip) -> Bool {
  Pack { salt, dry, damp, soaked } = before.load
  here = before.at
  salt_sold = min(place.wants.salt - before.sold[here].salt, salt)
  sponges_sold = min(place.wants.sponges - before.sold[here].sponges, dry + damp + soaked)
  salt_loaded = place.offers.salt - before.loaded[here].salt
  sponges_loaded = place.offers.sponges - before.loaded[here].sponges

  after.at == here
    and after.dissolved == before.dissolved
    and after.sold[here].salt == before.sold[here].salt + salt_sold
    and after.sold[here].sponges == before.sold[here].sponges + sponges_sold
    and after.loaded[here] == place.offers
    and differ_only_at(here, before.sold, after.sold)
    and differ_only_at(here, before.loaded, after.loaded)
    and after.load.salt == salt - salt_sold + salt_loaded
    and after.load.soaked == max(soaked - sponges_sold, 0)
    and after.load.soaked + after.load.damp == max(soaked + damp - sponges_sold, 0)
    and after.load.dry == min(dry, soaked + damp + dry - sponges_sold) + sponges_loaded
}

spec fn differ_only_at(place: Int, before: [Goods], after: [Goods]) -> Bool {
  after.size == before.size and every i, goods in before { i == place or after[i] == goods }
}

pub fn Trip.walk(self, land: Valley, road: Road) -> Leg {
  claim result.road == road and result.before == self
  claim result.is_refused == (road.terrain is :hill(limit) and @load.weight() > limit)

  // Sitting down costs nothing, and sells nothing.
  claim if result.is_refused { result.after == self } else { result.after.at == road.to }
  claim if result.is_refused { result.crossed == self }

  // Otherwise he crosses the road, and then trades at its far end.
  claim result.is_refused or is_crossing(self, road, result.crossed)
  claim result.is_refused or is_trade(result.crossed, land.places[road.to], result.after)
  claim if @is_fair_in(land) {
    result.crossed.is_fair_in(land) and result.after.is_fair_in(land)
  }

  if not can_cross(road.terrain, @load) {
    return Leg { road, is_refused: true, before: self, crossed: self, after: self }
  }

  crossed = @after_crossing(road)
  after = crossed.after_trading(land.places[road.to])
  Leg { road, is_refused: false, before: self, crossed, after }
}

fn can_cross(terrain: Terrain, load: Pack) -> Bool {
  match terrain {
    :hill(limit) => load.weight() <= limit
    :lane | :sun | :ford(_) => true
  }
}

fn Trip.after_crossing(self, road: Road) -> Trip {
  load = match road.terrain {
    :ford(depth) => @load.after_ford(depth)
    :sun => @load.after_sun()
    :lane | :hill(_) => @load
  }

  Trip { ..self, at: road.to, load, dissolved: @dissolved + (@load.salt - load.salt) }
}

// A buyer takes as much as they still want, and a seller loads all that they have left.
fn Trip.after_trading(self, place: Place) -> Trip {
  // Nobody gets more than they ordered, and a seller can't be emptied twice.
  claim result.sold[@at].salt <= place.wants.salt
  claim result.sold[@at].sponges <= place.wants.sponges
  claim result.loaded[@at] == place.offers

  // He never walks off with something that this buyer is still waiting for.
  claim if place.offers.is_empty() {
    (result.load.salt == 0 or result.sold[@at].salt == place.wants.salt)
      and (result.load.sponges() == 0 or result.sold[@at].sponges == place.wants.sponges)
  }

  wanted = place.wants.minus(@sold[@at])
  sale = Goods { salt: min(wanted.salt, @load.salt), sponges: min(wanted.sponges, @load.sponges()) }
  pickup = place.offers.minus(@loaded[@at])

  var loaded = @loaded, sold = @sold
  loaded[@at] = place.offers
  sold[@at] = sold[@at].plus(sale)
  Trip { ..self, load: @load.minus(sale).plus(pickup), loaded, sold }
}

pub fn Leg.sale(self) -> Goods {
  claim @before.sold[@road.to].salt + result.salt == @after.sold[@road.to].salt
  claim @before.sold[@road.to].sponges + result.sponges == @after.sold[@road.to].sponges

  @after.sold[@road.to].minus(@before.sold[@road.to])
}

pub fn Leg.pickup(self) -> Goods {
  claim @before.loaded[@road.to].salt + result.salt == @after.loaded[@road.to].salt
  claim @before.loaded[@road.to].sponges + result.sponges == @after.loaded[@road.to].sponges

  @after.loaded[@road.to].minus(@before.loaded[@road.to])
}
