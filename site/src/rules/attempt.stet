// A level, and the route that has been traced in it. They're kept together, so that a route can't
// turn up in another valley, or outlast a shuffle of its own.
import ./level { Level }
import ./preview { Preview }
import ./route { Route }

pub type Attempt { pub readonly stage: Level, pub readonly line: Route }
  claim @line.is_in(@stage.land)

pub fn Attempt.new(take stage: Level) -> Attempt {
  claim identical(result.stage, stage) and result.line.roads.is_empty()

  Attempt { stage, line: Route() }
}

// Traces a saved route again. A save can't be trusted, so this stops at a road that can't be added.
pub fn Attempt.through(take stage: Level, stops: [Int]) -> Attempt {
  spec kept = result.line.roads.size
  claim identical(result.stage, stage) and kept <= stops.size
  claim every i, road in result.line.roads { road.to == stops[i] }
  claim kept == min(stops.size, 24) or stage.land.road(result.line.end(), stops[kept]) is none

  var traced = Attempt(stage)
  for stop in stops {
    traced.extend(stop) catch _ { break }
  }

  traced
}

pub fn Attempt.extend(edit self, to: Int) {
  spec next = old @stage.land.road(@line.end(), to)
  claim succeeds == (next is not none and old @line.roads.size < 24)
  claim if succeeds and next is some(road) { @line.roads == old @line.roads + [road] }
  claim if fails { @line == old @line }
  claim identical(@stage, old @stage)

  @line.extend(@stage.land, to)
}

pub fn Attempt.shorten_to(edit self, size: Size) {
  claim @line.roads == (old @line.roads)[..min(size, old @line.roads.size)]
  claim identical(@stage, old @stage)

  @line.shorten_to(size)
}

pub fn Attempt.preview(self) -> Preview {
  claim result == Preview(@stage.land, @line)

  Preview(@stage.land, @line)
}
