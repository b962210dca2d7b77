// Which valley is open, and the ways of opening another.
import ./game
import ./milo
import ./progress
import ./rules/choice { Choice, surprise_number, surprise_valley }
import ./rules/design { Design }
import ./rules/kept { Id }
import ./rules/level { Level }
import ./rules/levels
import ./rules/surprise
import ./shelf
import ./slates
import ./workshop

pub var chosen = progress.first_unfinished()
pub var times_opened = 0

pub live is_unsaved = @chosen is :unsaved(_)

pub live design: Design? = match @chosen {
  :numbered(_) => none
  :own(id) => shelf.design_of(id)
  :unsaved(made) => made
}

// Working out a level can take a second, so a caller that has done that passes it as `known`.
fn switch_to(next: Choice, take known: Level? = none) {
  milo.reset()
  if not slates.has(next) { slates.begin(next, known else level_of(next)) }

  // Unsaved play lasts only until its valley is left.
  if @is_unsaved and next != @chosen { slates.forget(@chosen) }

  @chosen = next
  @times_opened += 1
}

fn level_of(valley: Choice) -> Level {
  found = match valley {
    :numbered(number) if number < surprise_number => levels.all[number]
    :numbered(_) => surprise.deal(progress.surprise_seed() else new_seed())
    :own(id) => id.first.level()
    :unsaved(made) => made.level()
  }

  found else panic("only a valley that can be done is opened")
}

fn new_seed() -> Int { Random.below(1_000_000_000) }

pub fn open(next: Choice) {
  workshop.leave()
  if next == @chosen { return }
  is_new = not slates.has(next)
  switch_to(next)

  // A surprise valley's seed is saved with its route, and a reload has to deal the same one.
  if is_new { slates.save(next) }
}

pub fn open_next() {
  match @chosen {
    :numbered(number) if number == surprise_number => reshuffle()
    :numbered(number) => open(:numbered(number + 1))
    :own(id) if shelf.after(id) is some(next) => open(:own(next))
    :own(_) | :unsaved(_) => open(surprise_valley)
  }
}

fn reshuffle() {
  has_carrot = not game.won.is_empty()
  dealt = surprise.deal(new_seed())
  milo.reset()
  slates.change(@chosen, it => it.replace(dealt, has_carrot))
}

// The valley opens unsaved if the shelf won't take it. Returns false, and changes nothing, if it
// can't be done.
pub fn shelve_and_open(made: Design) -> Bool {
  stage = made.level() else return false
  switch_to(shelve(made), known: stage)
  workshop.leave()
  true
}

fn shelve(made: Design) -> Choice {
  match shelf.add(made) {
    :added(id) => {
      // If a removed valley's id couldn't be retired, play may have been left under it.
      slates.forget(:own(id))
      :own(id)
    }
    :already_there(id) => :own(id)
    :no_room | :not_saved => :unsaved(made)
  }
}

pub fn refuse_link() {
  switch_to(progress.first_unfinished())
  workshop.leave()
  milo.say(:bad_link)
}

// If that valley is open, the first unfinished one takes its place, even behind the workshop.
pub fn remove(id: Id) {
  if @chosen == :own(id) { switch_to(progress.first_unfinished()) }

  shelf.remove(id)
  slates.forget(:own(id))
}

// If another tab removes the open valley, it's played on unsaved.
task follow_shelf {
  restart on shelf.ids

  if @chosen is :own(id) and not shelf.ids.has(id) {
    removed = Choice.unsaved(shelf.design_of(id))
    slates.duplicate(@chosen, removed)
    @chosen = removed
  }

  slates.drop_removed(shelf.ids)
}
