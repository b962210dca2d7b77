// A slow and obvious donkey, who handles one measure or one sponge at a time. He shares no code with
// the game, so that he can check it.
import ./pack { Goods }
import ./valley { Road, Valley }

// `offers` and `wants` are what's left at each place.
pub data Model {
  offers: List<Goods>,
  wants: List<Goods>,
  at: Int = 0,
  salt: Int = 0,
  dissolved: Int = 0,
  sponge_weights: List<Int> = [],
}

pub fn Model.new(land: Valley) -> Model {
  Model { offers: land.places.map(it => it.offers), wants: land.places.map(it => it.wants) }
}

pub fn Model.weight(self) -> Int { @salt + @sponge_weights.sum() }

pub fn Model.is_done(self) -> Bool { @wants.all(it => it == Goods {}) }

// Returns false if he sits down.
pub fn Model.cross(edit self, road: Road) -> Bool {
  if road.terrain is :hill(limit) and @weight() > limit { return false }
  if road.terrain is :sun { @sponge_weights = @sponge_weights.map(it => max(it - 1, 1)) }
  if road.terrain is :ford(depth) {
    @sponge_weights.fill(3)
    for _ in 0..depth {
      if @salt == 0 { break }
      @salt -= 1
      @dissolved += 1
    }
  }

  @at = road.to
  true
}

pub fn Model.trade(edit self) {
  here = @at
  while @wants[here].salt > 0 and @salt > 0 {
    @wants[here].salt -= 1
    @salt -= 1
  }

  // The sponges are kept in order, with the wettest last.
  while @wants[here].sponges > 0 and @sponge_weights.pop() is not none { @wants[here].sponges -= 1 }

  @salt += @offers[here].salt
  @sponge_weights.grow_by(@offers[here].sponges, 1)
  @sponge_weights.sort()
  @offers[here] = Goods {}
}
