import ./pack { Goods }
import ./samples { route_through, small_valley }
import ./valley { Road }

test "an empty route leaves him at home" {
  seen = Preview(small_valley(), Route())
  expect seen.refusal() is none and seen.end().at == 0
}

test "the preview stops at the first hill that he refuses" {
  land = small_valley(limit: 6)
  seen = Preview(land, route_through(land, [1, 2, 3, 2, 3]))
  expect seen.legs.size == 3
  expect seen.refusal()?.road == Road(2, 3, :hill(6))
  expect seen.end().tally().sold == 0
}

// A slow and obvious donkey, who handles one measure or one sponge at a time.
data Model { land: Valley, salt: Int = 0, dissolved: Int = 0, sponge_weights: List<Int> = [] }

fn Model.weight(self) -> Int { @salt + @sponge_weights.sum() }

// Returns false if he sits down.
fn Model.walk(edit self, road: Road) -> Bool {
  if road.terrain is :hill(limit) and @weight() > limit { return false }
  if road.terrain is :sun { @sponge_weights = @sponge_weights.map(it => max(it - 1, 1)) }
  if road.terrain is :ford(depth) {
    @sponge_weights.fill(3)
    for _ in 0..depth {
      if @salt == 0 { break }
      @salt -= 1
      @dissolved += 1
    }
  }

  edit place = @land.places[road.to]
  while place.wants.salt > 0 and @salt > 0 {
    place.wants.salt -= 1
    @salt -= 1
  }

  @sponge_weights.sort()
  while place.wants.sponges > 0 and @sponge_weights.pop() is not none { place.wants.sponges -= 1 }

  @salt += place.offers.salt
  @sponge_weights.grow_by(place.offers.sponges, 1)
  place.offers = Goods {}
  true
}

test "the preview agrees with a plain model" (turns: List<u8>, limit: u8, depth: u8) {
  land = small_valley(limit: limit % 14, depth: depth % 5)
  var line = Route()
  for turn in turns {
    line.extend(land, turn % 4) catch _ { continue }
  }

  legs = Preview(land, line).legs
  var model = Model { land }
  for i, road in line.roads {
    has_walked = model.walk(road)
    expect legs[i].is_refused == not has_walked
    expect legs[i].after.load.weight() == model.weight()
    expect legs[i].after.load.salt == model.salt
    expect legs[i].after.dissolved == model.dissolved
    if not has_walked {
      expect legs.size == i + 1
      return
    }
  }
}
