// The state of play: which valley is open, the route that has been traced in it, and his walk.
import ./milo
import ./progress
import ./rules/choice { Choice, surprise_number, surprise_valley }
import ./rules/design { Design }
import ./rules/hint
import ./rules/kept { Id }
import ./rules/level { Level }
import ./rules/route
import ./rules/surprise
import ./shelf
import ./slates

pub var chosen = progress.first_unfinished()
pub var times_opened = 0
pub var is_in_workshop = false

pub live is_unsaved = @chosen is :unsaved(_)

pub live design: Design? = match @chosen {
  :numbered(_) => none
  :own(id) => shelf.design_of(id)
  :unsaved(made) => made
}

live traced = slates.traced_in(@chosen)

// A kept valley's title comes from the shelf, so renaming has no need to touch its slate.
pub live stage = Level { ..@traced.stage, title: @design?.name else @traced.stage.title }
pub live line = @traced.line
pub live can_undo = slates.can_undo(@chosen)
pub live won = @stage.carrots().filter(it => slates.has_won(@chosen, it))
pub live land = @stage.land
pub live plan = @traced.preview()
pub live is_solved = @plan.end().has_filled_orders(@land)
pub live has_mark = @plan.refusal() is not none

pub live is_tracing =
  not milo.is_walking and not @is_solved and not @has_mark and @line.roads.size < route.longest

// The figures on the page follow his walk. Until he sets off, they're for the end of the line.
pub live shown = milo.scene?.now else @plan.end()

pub fn open(next: Choice) {
  leave_workshop()
  if next == @chosen { return }
  is_new = not slates.has(next)
  if is_new {
    match next {
      :numbered(_) => slates.begin(next, surprise.deal(progress.surprise_seed() else new_seed()))
      :own(id) =>
        slates.begin(next, id.first.level() else panic("only a valley that can be done is kept"))
      :unsaved(_) => panic("an unsaved valley is only opened by keep")
    }
  }

  switch_to(next)
  if is_new { slates.save(next) }
}

fn switch_to(next: Choice) {
  milo.reset()
  if @is_unsaved and next != @chosen { slates.forget(@chosen) }

  @chosen = next
  @times_opened += 1
}

// Opens a valley, and puts it on the shelf if it can. Returns false, and changes nothing, if the
// valley can't be done.
pub fn keep(made: Design) -> Bool {
  fresh = made.level() else return false
  valley: Choice = match shelf.add(made) {
    :added(id) => {
      // A tab that missed a removal may have saved more play under this id.
      slates.forget(:own(id))
      :own(id)
    }
    :already_there(id) => :own(id)
    :no_room | :not_saved => :unsaved(made)
  }

  if not slates.has(valley) { slates.begin(valley, fresh) }

  switch_to(valley)
  leave_workshop()
  true
}

pub fn refuse_link() {
  switch_to(progress.first_unfinished())
  leave_workshop()
  milo.say(:bad_link)
}

// If that valley is open, the first unfinished one takes its place, even behind the workshop.
pub fn remove(id: Id) {
  if @chosen == :own(id) { switch_to(progress.first_unfinished()) }

  shelf.remove(id)
  slates.forget(:own(id))
}

// A valley that another tab has removed is played on unsaved, and is forgotten once it's left.
task follow_shelf {
  restart on shelf.ids

  if @chosen is :own(id) and not shelf.ids.has(id) {
    removed = Choice.unsaved(shelf.design_of(id))
    slates.duplicate(@chosen, removed)
    @chosen = removed
  }

  slates.drop_removed(shelf.ids)
}

pub fn go_to_workshop() {
  milo.reset()
  @is_in_workshop = true
}

pub fn leave_workshop() { @is_in_workshop = false }

pub fn open_next() {
  match @chosen {
    :numbered(number) if number == surprise_number => reshuffle()
    :numbered(number) => open(:numbered(number + 1))
    :own(id) if shelf.after(id) is some(next) => open(:own(next))
    :own(_) | :unsaved(_) => open(surprise_valley)
  }
}

fn reshuffle() {
  has_carrot = not @won.is_empty()
  milo.reset()
  dealt = surprise.deal(new_seed())
  slates.change(@chosen, it => it.replace(dealt, has_carrot))
}

fn new_seed() -> Int { Random.below(1_000_000_000) }

pub fn can_go_to(place: Int) -> Bool { @is_tracing and @land.road(@line.end(), place) is not none }

pub fn go_to(place: Int) {
  if milo.is_walking or place == @line.end() { return }
  if @is_solved {
    milo.say(:enough)
    return
  }

  milo.reset()
  slates.change(@chosen, it => it.extend(place)) catch snag {
    milo.say(match snag {
      :no_road => :no_road(place)
      :too_long => :too_long
      :past_mark => :past_mark
    })
  }
}

pub fn clear() {
  milo.reset()
  slates.change(@chosen, it => it.clear())
}

pub fn undo() {
  milo.reset()
  slates.change(@chosen, it => it.undo())
}

pub fn ask_for_hint() {
  carrot = @stage.carrots().first_where(it => not @won.has(it)) else :delivered
  milo.send_home()
  milo.say(:advice(carrot, hint.toward(carrot, @traced)))
}

pub fn award_carrots() { slates.award(@chosen, @stage.carrots_for(@plan)) }
