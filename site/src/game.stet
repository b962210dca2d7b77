// The state of play: which valley is open, the route that has been traced in it, and his walk.
import ./progress
import ./rules/attempt { Attempt }
import ./rules/cues
import ./rules/hint { Hint }
import ./rules/level { Carrot }
import ./rules/levels
import ./rules/playback
import ./rules/surprise
import ./sound

const paces_per_ms = 0.7

// The surprise valley comes after the last of the story.
pub const surprise_number: Int = levels.all.size

// Something for the donkey to mention, until the route next changes.
pub type Remark = no_road(to: Int) | too_long | enough | advice(toward: Carrot, step: Hint)

// Each valley keeps its own route, so that a look at another one loses nothing. The surprise valley
// joins this list when it's first opened. Its carrots go when it does.
var attempts = levels.all.map(it => Attempt(it))
var surprise_carrots = Set<Carrot>()

pub var number = progress.first_unfinished()
pub var remark: Remark? = none

// How far he has walked. This is none until he sets off, and again once the route changes.
var paces: Size? = none

pub live stage = @attempts[@number].stage
pub live line = @attempts[@number].line
pub live won = @stage.carrots().filter(it => has_won(@number, it))
pub live land = @stage.land
pub live plan = @attempts[@number].preview()
pub live is_solved = @plan.end().has_filled_orders(@land)
pub live scene = @paces.map(it => playback.scene_after(@plan, it))
pub live pose = @scene?.pose else :standing
pub live is_walking = @pose == :walking
pub live is_tracing = not @is_walking and not @is_solved
pub live has_delivered = @is_solved and @scene?.pose == :standing

// The figures on the page follow his walk. Until he sets off, they're for the end of the line.
pub live shown = @scene?.now else @plan.end()

pub fn open(next: Int) {
  if next == @number { return }
  send_home()
  @remark = none
  if next == @attempts.size { @attempts.push(deal_surprise()) }
  @number = next
}

pub fn open_next() {
  if @number == surprise_number { reshuffle() } else { open(@number + 1) }
}

fn reshuffle() {
  send_home()
  @remark = none
  @attempts[surprise_number] = deal_surprise()
  @surprise_carrots = Set()
}

fn deal_surprise() -> Attempt { Attempt(surprise.deal(Random.below(1_000_000_000))) }

pub fn has_won(valley: Int, carrot: Carrot) -> Bool {
  if valley == surprise_number { return @surprise_carrots.has(carrot) }
  progress.has_won(valley, carrot)
}

fn award(carrots: [Carrot]) {
  if @number == surprise_number {
    for carrot in carrots { @surprise_carrots.add(carrot) }
  } else {
    progress.award(@number, carrots)
  }
}

pub fn can_go_to(place: Int) -> Bool { @is_tracing and @land.road(@line.end(), place) is not none }

pub fn go_to(place: Int) {
  if @is_walking or place == @line.end() { return }
  if @is_solved {
    @remark = :enough
    return
  }

  send_home()
  @remark = none
  @attempts[@number].extend(place) catch snag {
    @remark = match snag {
      :no_road => :no_road(place)
      :too_long => :too_long
    }
  }
}

pub fn shorten_to(size: Size) {
  send_home()
  @attempts[@number].shorten_to(size)
  @remark = none
}

pub fn undo() { shorten_to(max(@line.roads.size - 1, 0)) }

pub fn ask_for_hint() {
  carrot = @stage.carrots().first_where(it => not @won.has(it)) else :delivered
  send_home()
  @remark = :advice(carrot, hint.toward(carrot, @attempts[@number]))
}

pub fn set_off() {
  if not @line.roads.is_empty() {
    sound.wake()
    @paces = 0
    @remark = none
  }
}

pub fn send_home() { @paces = none }

task walk {
  run while @is_walking

  var last_frame = await Window.next_frame()
  loop {
    frame = await Window.next_frame()

    // A hidden tab gets no frames, so a long gap counts as a short one.
    advance((min(frame - last_frame, 100.0) * paces_per_ms).round().to_int_clamped(1, 100))
    last_frame = frame
  }
}

fn advance(stride: Int) {
  before = @scene else return
  @paces = @paces.map(it => it + stride)
  if @scene is some(after) and cues.between(@plan, before, after) is some(cue) { sound.play(cue) }
  if @has_delivered { award(@stage.carrots_for(@plan)) }
}
