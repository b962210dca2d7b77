// The state of play: which valley is open, the route that has been traced in it, and his walk.
import ./progress { Prize, Sketch }
import ./rules/attempt { Attempt }
import ./rules/cues
import ./rules/design { Design }
import ./rules/hint { Hint }
import ./rules/kept { Id }
import ./rules/level { Carrot, Level }
import ./rules/levels
import ./rules/playback
import ./rules/route
import ./rules/slate { Slate }
import ./rules/surprise
import ./shelf
import ./sound

const paces_per_ms = 0.7

// The surprise valley comes after the last of the story.
pub const surprise_number: Int = levels.all.size

// Something for the donkey to mention, until the route next changes.
pub type Remark =
  | no_road(to: Int)
  | too_long
  | past_mark
  | enough
  | bad_link
  | advice(toward: Carrot, step: Hint)

// A story valley or the surprise one, or else one that was made in a workshop. If that isn't on the
// shelf it has no id, so it can't be taken for a valley that's put there later.
pub type Choice = numbered(Int) | own(Id) | unsaved(Design)

// Each valley keeps its own route and erasure, so that a look at another one loses nothing. Those
// that aren't in the story join these when they're first opened.
var slates = Map.of(
  List.filled_by(levels.all.size, i => Int(i)),
  i => (Choice.numbered(i), Slate(Attempt.through(levels.all[i], progress.sketch_in(i).stops))),
)

// The carrots that have been won in the open valley, if it's unsaved.
var unsaved_carrots = Set<Carrot>()

pub var chosen = Choice.numbered(progress.first_unfinished())
pub var times_opened = 0
pub var is_in_workshop = false
pub var remark: Remark? = none

// How far he has walked. This is none until he sets off, and again once the route changes.
var paces: Size? = none

pub live is_unsaved = @chosen is :unsaved(_)

pub live design: Design? = match @chosen {
  :numbered(_) => none
  :own(id) => shelf.design_of(id)
  :unsaved(made) => made
}

live traced = @slates[@chosen].traced

// A kept valley's title comes from the shelf, so renaming has no need to touch its slate.
pub live stage = Level { ..@traced.stage, title: @design?.name else @traced.stage.title }
pub live line = @traced.line
pub live can_undo = @slates[@chosen].can_undo()
pub live won = @stage.carrots().filter(it => has_won(@chosen, it))
pub live land = @stage.land
pub live plan = @traced.preview()
pub live is_solved = @plan.end().has_filled_orders(@land)
pub live has_mark = @plan.refusal() is not none
pub live scene = @paces.map(it => playback.scene_after(@plan, it))
pub live pose = @scene?.pose else :standing
pub live is_walking = @pose == :walking

pub live is_tracing =
  not @is_walking and not @is_solved and not @has_mark and @line.roads.size < route.longest

pub live has_delivered = @is_solved and @scene?.pose == :standing

// The figures on the page follow his walk. Until he sets off, they're for the end of the line.
pub live shown = @scene?.now else @plan.end()

pub fn open(next: Choice) {
  leave_workshop()
  if next == @chosen { return }
  is_new = not @slates.has(next)
  if is_new {
    match next {
      :numbered(number) =>
        begin(next, surprise.deal(progress.sketch_in(number).seed else new_seed()))
      :own(id) => begin(next, id.first.level() else panic("only a valley that can be done is kept"))
      :unsaved(_) => panic("an unsaved valley is only opened by keep")
    }
  }

  switch_to(next)
  if is_new { save_route() }
}

fn begin(valley: Choice, take fresh: Level) {
  @slates[valley] =
    Slate(Attempt.through(fresh, progress.sketch_in(valley.index(), valley.code()).stops))
}

fn switch_to(next: Choice) {
  send_home()
  @remark = none
  if next != @chosen { @unsaved_carrots.clear() }

  @chosen = next
  @times_opened += 1
}

// Opens a valley, and puts it on the shelf if it can. Returns false, and changes nothing, if the
// valley can't be done.
pub fn keep(made: Design) -> Bool {
  fresh = made.level() else return false
  valley: Choice = match shelf.add(made) {
    :added(id) => {
      // A tab that missed a removal may have saved more play under this id.
      forget(id)
      :own(id)
    }
    :already_there(id) => :own(id)
    :no_room | :not_saved => :unsaved(made)
  }

  if not @slates.has(valley) { begin(valley, fresh) }

  switch_to(valley)
  leave_workshop()
  true
}

pub fn refuse_link() {
  switch_to(:numbered(progress.first_unfinished()))
  leave_workshop()
  @remark = :bad_link
}

// If that valley is open, the first unfinished one takes its place, even behind the workshop.
pub fn remove(id: Id) {
  if @chosen == :own(id) { switch_to(:numbered(progress.first_unfinished())) }

  shelf.remove(id)
  forget(id)
}

// A valley that another tab has removed is played on unsaved, and is forgotten once it's left.
task follow_shelf {
  restart on shelf.ids, @chosen

  if @chosen is :own(id) and not shelf.ids.has(id) {
    removed = Choice.unsaved(shelf.design_of(id))
    @slates[removed] = @slates[@chosen]
    @chosen = removed
  }

  (shelved, playing) = (shelf.ids.map(it => Choice.own(it)), @chosen)
  @slates.retain((valley, _) => valley == playing or valley is :numbered(_) or shelved.has(valley))
}

fn forget(id: Id) {
  _ = @slates.swap_remove(:own(id))
  progress.forget(id.code())
}

pub fn go_to_workshop() {
  send_home()
  @remark = none
  @is_in_workshop = true
}

pub fn leave_workshop() { @is_in_workshop = false }

pub fn open_next() {
  match @chosen {
    :numbered(number) if number == surprise_number => reshuffle()
    :numbered(number) => open(:numbered(number + 1))
    :own(id) if shelf.after(id) is some(next) => open(:own(next))
    :own(_) | :unsaved(_) => open(:numbered(surprise_number))
  }
}

fn reshuffle() {
  has_carrot = not @won.is_empty()
  send_home()
  @slates[@chosen].replace(surprise.deal(new_seed()), has_carrot)
  @remark = none
  save_route()
}

fn new_seed() -> Int { Random.below(1_000_000_000) }

// A valley's route and carrots are saved under its index, its code and its seed.
fn Choice.index(self) -> Int {
  if self is :numbered(number) { number } else { progress.unnumbered }
}

fn Choice.code(self) -> Text? {
  if self is :own(id) { id.code() } else { none }
}

fn seed_of(valley: Choice) -> Int? {
  opened = @slates.get(valley) else return progress.sketch_in(valley.index()).seed
  opened.traced.stage.seed
}

fn save_route() {
  if @is_unsaved { return }
  stops = @line.roads.map(it => it.to)
  progress.keep(Sketch {
    valley: @chosen.index(),
    code: @chosen.code(),
    seed: seed_of(@chosen),
    stops,
  })
}

fn prize(valley: Choice, carrot: Carrot) -> Prize {
  Prize { valley: valley.index(), code: valley.code(), seed: seed_of(valley), carrot }
}

pub fn has_won(valley: Choice, carrot: Carrot) -> Bool {
  if valley is :unsaved(_) { return @unsaved_carrots.has(carrot) }
  progress.has_won(prize(valley, carrot))
}

fn award(carrots: [Carrot]) {
  for carrot in carrots {
    if @is_unsaved { @unsaved_carrots.add(carrot) } else { progress.award(prize(@chosen, carrot)) }
  }
}

pub fn can_go_to(place: Int) -> Bool { @is_tracing and @land.road(@line.end(), place) is not none }

pub fn go_to(place: Int) {
  if @is_walking or place == @line.end() { return }
  if @is_solved {
    @remark = :enough
    return
  }

  send_home()
  @remark = none
  @slates[@chosen].extend(place) catch snag {
    @remark = match snag {
      :no_road => :no_road(place)
      :too_long => :too_long
      :past_mark => :past_mark
    }

    return
  }

  save_route()
}

pub fn clear() {
  send_home()
  @slates[@chosen].clear()
  @remark = none
  save_route()
}

pub fn undo() {
  send_home()
  @slates[@chosen].undo()
  @remark = none
  save_route()
}

pub fn ask_for_hint() {
  carrot = @stage.carrots().first_where(it => not @won.has(it)) else :delivered
  send_home()
  @remark = :advice(carrot, hint.toward(carrot, @traced))
}

pub fn set_off() {
  if not @line.roads.is_empty() {
    sound.wake()
    @paces = 0
    @remark = none
  }
}

pub fn send_home() { @paces = none }

task walk {
  run while @is_walking

  var last_frame = await Window.next_frame()
  loop {
    frame = await Window.next_frame()

    // A hidden tab gets no frames, so a long gap counts as a short one.
    advance((min(frame - last_frame, 100.0) * paces_per_ms).round().to_int_clamped(1, 100))
    last_frame = frame
  }
}

fn advance(stride: Int) {
  before = @scene else return
  @paces = @paces.map(it => it + stride)
  if @scene is some(after) and cues.between(@plan, before, after) is some(cue) { sound.play(cue) }
  if @has_delivered { award(@stage.carrots_for(@plan)) }
}
