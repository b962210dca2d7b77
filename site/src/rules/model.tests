// A slow and obvious donkey, who handles one measure or one sponge at a time. He shares no code
// with the game, so that he can check it.
import ./pack { Goods }
import ./valley { Road, Valley }

// `offers` and `wants` are what's left at each place.
pub data Model {
  offers: List<Goods>,
  wants: List<Goods>,
  at: Int = 0,
  salt: Int = 0,
  dissolved: Int = 0,
  sponge_weights: List<Int> = [],
}

pub fn Model.new(land: Valley) -> Model {
  Model { offers: land.places.map(it => it.offers), wants: land.places.map(it => it.wants) }
}

pub fn Model.weight(self) -> Int { @salt + @sponge_weights.sum() }

pub fn Model.is_done(self) -> Bool { @wants.all(it => it == Goods {}) }

// Returns false if he sits down.
pub fn Model.cross(edit self, road: Road) -> Bool {
  if road.terrain is :hill(limit) and @weight() > limit { return false }
  if road.terrain is :sun { @sponge_weights = @sponge_weights.map(it => max(it - 1, 1)) }
  if road.terrain is :ford(depth) {
    @sponge_weights.fill(3)
    for _ in 0..depth {
      if @salt == 0 { break }
      @salt -= 1
      @dissolved += 1
    }
  }

  @at = road.to
  true
}

pub fn Model.trade(edit self) {
  here = @at
  while @wants[here].salt > 0 and @salt > 0 {
    @wants[here].salt -= 1
    @salt -= 1
  }

  // The sponges are kept in order, with the wettest last.
  while @wants[here].sponges > 0 and @sponge_weights.pop() is not none { @wants[here].sponges -= 1 }

  @salt += @offers[here].salt
  @sponge_weights.grow_by(@offers[here].sponges, 1)
  @sponge_weights.sort()
  @offers[here] = Goods {}
}

pub data Records { fewest_roads: Int, least_dissolved: Int }

// The best that any route of up to 24 roads can do, or none if no route fills every order. This
// tries every place from everywhere that he can get to, and gives up on nothing.
pub fn records(land: Valley) -> Records? {
  var seen = Set<Model>(), herd: List<Model> = [Model(land)], best: Records? = none
  for roads in 0..=24 {
    var next = List<Model>()
    for donkey in herd {
      if donkey.is_done() {
        so_far = best else Records { fewest_roads: roads, least_dissolved: donkey.dissolved }
        best = Records { ..so_far, least_dissolved: min(so_far.least_dissolved, donkey.dissolved) }
      }

      for place in 0..land.places.size {
        moved = donkey.sent_to(place, land) else continue
        if not seen.has(moved) { next.push(moved) }
        seen.add(moved)
      }
    }

    herd = next
  }

  best
}

// This is none if there's no road there, or he sits down on it.
fn Model.sent_to(self, place: Int, land: Valley) -> Model? {
  road = try road_between(land, @at, place)
  var moved = self
  if not moved.cross(road) { return none }
  moved.trade()
  moved
}

pub fn road_between(land: Valley, from: Int, to: Int) -> Road? {
  road = try land.roads.first_where(it => [(from, to), (to, from)].has((it.from, it.to)))
  Road { from, to, terrain: road.terrain }
}
