// The state of the workshop: whether it's open, the one draft, and what Milo makes of it.
import json { Json }
import storage
import worker
import extra/undo { History }
import ./game
import ./milo
import ./rules/design { Design }
import ./rules/puzzle { Change, Puzzle }
import ./rules/verdict { Verdict, judge }
import ./shelf
import ./valleys

// The name is as it was typed, so it may not be one that can be kept. The id tells a draft from a
// later one that looks the same.
pub data Draft { name: Text, puzzle: Puzzle, id: Int = 0 }
data Bench { draft: Draft? = none }
Bench is Json

pub var is_open = false

live bench = storage.slot("draft", Bench {}, on.outside_change: start_over())

pub live draft = @bench.value.draft
live puzzle = @draft?.puzzle

// A road or a place, by its index.
pub type Part = road(Int) | place(Int)
pub var picked: Part? = none

var history = History<Puzzle>.new(max_steps: Size.largest())

// A verdict is kept with its puzzle, so that it can't be shown for another.
data Check { puzzle: Puzzle, verdict: Verdict }
var latest_check: Check? = none

// This is none while he's thinking.
pub live verdict = if @latest_check?.puzzle == @puzzle { @latest_check?.verdict } else { none }

// This is none while the name won't do.
pub live design = if @draft is some(draft) { Design.named(draft.name, draft.puzzle) } else { none }
pub live can_keep = @design is not none and @verdict is some(:possible(_, _))

// The design that Keep it last found no room for.
var turned_away: Design? = none

pub live needs_room =
  @turned_away is some(made) and @design == made and not shelf.has_room_for(made)

task check_draft {
  run while @is_open
  restart on @puzzle

  checked = @puzzle else return

  // A busy valley's search would hold up the page, so it's only run here if there's no worker.
  found = await worker.run(() => judge(checked.land())) else judge(checked.land())
  @latest_check = Check { puzzle: checked, verdict: found }
}

pub fn enter() {
  copied = Puzzle.copy_of(game.land) else panic("every valley is within the workshop's limits")
  id = Random.below(1_000_000_000)
  @bench.change(it => if it.draft is none {
    it.draft = Draft { name: "My valley", puzzle: copied, id }
  })

  milo.reset()
  @is_open = true
}

pub fn leave() { @is_open = false }

pub fn pick(part: Part) { @picked = part }

pub fn apply(change: Change) {
  before = @puzzle else return
  after = before.after(change) else panic("the workshop only offers changes that it allows")
  if after == before { return }
  @history.record(before)
  save(after)
}

pub fn can_undo() -> Bool { @history.can_undo() }

pub fn take_back() {
  var earlier = copy @puzzle else return
  if @history.undo(edit earlier) { save(earlier) }
}

fn save(changed: Puzzle) {
  @bench.change(it => if edit it.draft is some(draft) { draft.puzzle = changed })
}

pub fn rename(name: Str) {
  @bench.change(it => if edit it.draft is some(draft) { draft.name = name })
}

pub fn keep() {
  (some(shown), some(made)) = (@draft, @design) else return
  if not shelf.has_room_for(made) {
    @turned_away = made
  } else if valleys.shelve_and_open(made) and not valleys.is_unsaved {
    throw_away(shown)
  }
}

// Another tab may have saved a different draft by now, and that one stays.
pub fn throw_away(unwanted: Draft) {
  @bench.change(it => if it.draft == unwanted { it.draft = none })
  start_over()
}

fn start_over() {
  @history.clear()
  @picked = none
  @turned_away = none
  if @draft is none { leave() }
}
