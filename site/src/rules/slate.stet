// What's traced in a valley, and what was last erased there. An erased route is kept with its own
// level, so Undo has no way to put it into another.
import ./attempt { Attempt }
import ./level { Level }

pub type Slate { pub readonly traced: Attempt, pub readonly erased: Attempt? }
  // Undo never has to choose between taking off a road and bringing something back.
  claim @erased is none or @traced.line.roads.is_empty()

pub fn Slate.new(take traced: Attempt) -> Slate {
  claim identical(result.traced, traced) and result.erased is none

  Slate { traced, erased: none }
}

// A road makes it forget the erasure, but a tap that's refused doesn't.
pub fn Slate.extend(edit self, to: Int) {
  spec next = (old @traced).next_road(to)
  claim succeeds == (next is not none)
  claim if next is some(road) { @traced.line.roads == old @traced.line.roads + [road] }
  claim if succeeds { @erased is none } else { identical(self, old self) }
  claim identical(@traced.stage, old @traced.stage)

  @traced.extend(to)
  @erased = none
}

pub fn Slate.clear(edit self) {
  claim @traced.line.roads.is_empty() and identical(@traced.stage, old @traced.stage)
  claim if old @traced.line.roads.is_empty() {
    identical(self, old self)
  } else {
    identical(@erased, some(old @traced))
  }

  if @traced.line.roads.is_empty() { return }
  @erased = @traced
  @traced.shorten_to(0)
}

// Puts another valley in this one's place. That's an erasure only if this one has something to
// lose.
pub fn Slate.replace(edit self, take stage: Level, has_carrot: Bool) {
  spec is_untouched = old @traced.line.roads.is_empty() and not has_carrot
  claim identical(@traced.stage, stage) and @traced.line.roads.is_empty()
  claim identical(@erased, if is_untouched { old @erased } else { some(old @traced) })

  if has_carrot or not @traced.line.roads.is_empty() { @erased = @traced }
  @traced = Attempt(stage)
}

pub fn Slate.can_undo(self) -> Bool { @erased is not none or not @traced.line.roads.is_empty() }

pub fn Slate.undo(edit self) {
  spec roads = old @traced.line.roads
  claim if (old @erased) is some(earlier) {
    identical(@traced, earlier)
  } else {
    identical(@traced.stage, old @traced.stage)
      and @traced.line.roads == roads[..max(roads.size - 1, 0)]
  }

  // Nothing comes back twice, and a road that's taken off doesn't come back at all.
  claim @erased is none

  if @erased.take() is some(earlier) {
    @traced = earlier
  } else {
    @traced.shorten_to(max(@traced.line.roads.size - 1, 0))
  }
}

// A stray tap on Clear or on Shuffle again costs a child nothing, even with a shuffle after it.
pub proof fn a_slip_loses_nothing(before: Slate, first: Level, second: Level, has_carrot: Bool) {
  require not before.traced.line.roads.is_empty()
  claim every slip in [cleared(before), shuffled(before, first, has_carrot)] {
    identical(undone(slip), before) and identical(undone(shuffled(slip, second, false)), before)
  }
}

// A claim can't edit a slate, so these three give it the outcome as a value.
fn cleared(take changed: Slate) -> Slate {
  changed.clear()
  changed
}

fn shuffled(take changed: Slate, stage: Level, has_carrot: Bool) -> Slate {
  changed.replace(stage, has_carrot)
  changed
}

fn undone(take changed: Slate) -> Slate {
  changed.undo()
  changed
}
