// A level, and the route that has been traced in it. They're kept together, so that a route can't
// turn up in another valley, or outlast a shuffle of its own.
import ./level { Level }
import ./preview { Preview }
import ./route { Route, Snag }
import ./valley { Road }
import ./ways

pub type Attempt { pub readonly stage: Level, pub readonly line: Route }
  claim @line.is_in(@stage.land)
  // He sets foot on every road of the line, so none comes after a hill where he sits down.
  claim ways.starts_every_road(@stage.land, @line.roads.map(it => it.to))

pub fn Attempt.new(take stage: Level) -> Attempt {
  claim identical(result.stage, stage) and result.line.roads.is_empty()

  Attempt { stage, line: Route() }
}

// Traces a saved route again. A save can't be trusted, so this stops at a road that can't be added.
pub fn Attempt.through(take stage: Level, stops: [Int]) -> Attempt {
  spec kept = result.line.roads.size
  claim identical(result.stage, stage) and kept <= stops.size
  claim every i, road in result.line.roads { road.to == stops[i] }
  claim kept == min(stops.size, 24)
    or stage.land.road(result.line.end(), stops[kept]) is none
    or result.preview().refusal() is not none

  var traced = Attempt(stage)
  for stop in stops {
    traced.extend(stop) catch _ { break }
  }

  traced
}

// The road by which the line may go on to a place, if it may.
pub spec fn Attempt.next_road(self, to: Int) -> Road? {
  if @line.roads.size == 24 or @preview().refusal() is not none { return none }
  @stage.land.road(@line.end(), to)
}

pub fn Attempt.extend(edit self, to: Int) {
  spec next = old @next_road(to)
  claim succeeds == (next is not none)
  claim if succeeds and next is some(road) { @line.roads == old @line.roads + [road] }
  claim if fails { @line == old @line }
  claim identical(@stage, old @stage)

  if @preview().refusal() is not none { fail Snag.past_mark }
  proof ways.matches_the_preview(@stage.land, @line)
  @line.extend(@stage.land, to)
}

pub fn Attempt.shorten_to(edit self, size: Size) {
  claim @line.roads == (old @line.roads)[..min(size, old @line.roads.size)]
  claim identical(@stage, old @stage)

  @line.shorten_to(size)
}

pub fn Attempt.preview(self) -> Preview {
  claim result == Preview(@stage.land, @line)

  // The whole line is previewed, and only its last road can have the mark.
  claim result.legs.size == @line.roads.size
  claim every i, leg in result.legs { not leg.is_refused or i == @line.roads.size - 1 }

  plan = Preview(@stage.land, @line)
  proof ways.matches_up_to(@stage.land, plan, @line.roads.map(it => it.to), plan.legs.size)
  plan
}
