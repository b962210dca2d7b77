// The state of play: which valley is open, the route that has been traced in it, and his walk.
import ./progress { Prize, Sketch }
import ./rules/attempt { Attempt }
import ./rules/cues
import ./rules/hint { Hint }
import ./rules/level { Carrot }
import ./rules/levels
import ./rules/playback
import ./rules/route
import ./rules/slate { Slate }
import ./rules/surprise
import ./sound

const paces_per_ms = 0.7

// The surprise valley comes after the last of the story.
pub const surprise_number: Int = levels.all.size

// Something for the donkey to mention, until the route next changes.
pub type Remark =
  | no_road(to: Int)
  | too_long
  | past_mark
  | enough
  | advice(toward: Carrot, step: Hint)

// Each valley keeps its own route and erasure, so that a look at another one loses nothing. The
// surprise valley joins this list when it's first opened.
var slates = List.filled_by(
  levels.all.size,
  i => Slate(Attempt.through(levels.all[i], progress.sketch_in(i).stops)),
)

pub var number = progress.first_unfinished()
pub var is_in_workshop = false
pub var remark: Remark? = none

// How far he has walked. This is none until he sets off, and again once the route changes.
var paces: Size? = none

live traced = @slates[@number].traced
pub live stage = @traced.stage
pub live line = @traced.line
pub live can_undo = @slates[@number].can_undo()
pub live won = @stage.carrots().filter(it => has_won(@number, it))
pub live land = @stage.land
pub live plan = @traced.preview()
pub live is_solved = @plan.end().has_filled_orders(@land)
pub live has_mark = @plan.refusal() is not none
pub live scene = @paces.map(it => playback.scene_after(@plan, it))
pub live pose = @scene?.pose else :standing
pub live is_walking = @pose == :walking

pub live is_tracing =
  not @is_walking and not @is_solved and not @has_mark and @line.roads.size < route.longest

pub live has_delivered = @is_solved and @scene?.pose == :standing

// The figures on the page follow his walk. Until he sets off, they're for the end of the line.
pub live shown = @scene?.now else @plan.end()

pub fn open(next: Int) {
  leave_workshop()
  if next == @number { return }
  send_home()
  @remark = none
  @number = next
  if next == @slates.size {
    sketch = progress.sketch_in(surprise_number)
    @slates.push(Slate(Attempt.through(surprise.deal(sketch.seed else new_seed()), sketch.stops)))
    save_route()
  }
}

pub fn go_to_workshop() {
  send_home()
  @remark = none
  @is_in_workshop = true
}

pub fn leave_workshop() { @is_in_workshop = false }

pub fn open_next() {
  if @number == surprise_number { reshuffle() } else { open(@number + 1) }
}

fn reshuffle() {
  has_carrot = not @won.is_empty()
  send_home()
  @slates[@number].replace(surprise.deal(new_seed()), has_carrot)
  @remark = none
  save_route()
}

fn new_seed() -> Int { Random.below(1_000_000_000) }

fn seed_of(valley: Int) -> Int? {
  opened = @slates.get(valley) else return progress.sketch_in(valley).seed
  opened.traced.stage.seed
}

fn save_route() {
  stops = @line.roads.map(it => it.to)
  progress.keep(Sketch { valley: @number, seed: seed_of(@number), stops })
}

fn prize(valley: Int, carrot: Carrot) -> Prize { Prize { valley, carrot, seed: seed_of(valley) } }

pub fn has_won(valley: Int, carrot: Carrot) -> Bool { progress.has_won(prize(valley, carrot)) }

fn award(carrots: [Carrot]) {
  for carrot in carrots { progress.award(prize(@number, carrot)) }
}

pub fn can_go_to(place: Int) -> Bool { @is_tracing and @land.road(@line.end(), place) is not none }

pub fn go_to(place: Int) {
  if @is_walking or place == @line.end() { return }
  if @is_solved {
    @remark = :enough
    return
  }

  send_home()
  @remark = none
  @slates[@number].extend(place) catch snag {
    @remark = match snag {
      :no_road => :no_road(place)
      :too_long => :too_long
      :past_mark => :past_mark
    }

    return
  }

  save_route()
}

pub fn clear() {
  send_home()
  @slates[@number].clear()
  @remark = none
  save_route()
}

pub fn undo() {
  send_home()
  @slates[@number].undo()
  @remark = none
  save_route()
}

pub fn ask_for_hint() {
  carrot = @stage.carrots().first_where(it => not @won.has(it)) else :delivered
  send_home()
  @remark = :advice(carrot, hint.toward(carrot, @traced))
}

pub fn set_off() {
  if not @line.roads.is_empty() {
    sound.wake()
    @paces = 0
    @remark = none
  }
}

pub fn send_home() { @paces = none }

task walk {
  run while @is_walking

  var last_frame = await Window.next_frame()
  loop {
    frame = await Window.next_frame()

    // A hidden tab gets no frames, so a long gap counts as a short one.
    advance((min(frame - last_frame, 100.0) * paces_per_ms).round().to_int_clamped(1, 100))
    last_frame = frame
  }
}

fn advance(stride: Int) {
  before = @scene else return
  @paces = @paces.map(it => it + stride)
  if @scene is some(after) and cues.between(@plan, before, after) is some(cue) { sound.play(cue) }
  if @has_delivered { award(@stage.carrots_for(@plan)) }
}
