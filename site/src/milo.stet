// Milo himself: his walk along the traced route, and anything that he has to mention.
import ./game
import ./rules/cues
import ./rules/hint { Hint }
import ./rules/level { Carrot }
import ./rules/playback
import ./sound

const paces_per_ms = 0.7

// Something for the donkey to mention, until the route next changes.
pub type Remark =
  | no_road(to: Int)
  | too_long
  | past_mark
  | enough
  | bad_link
  | advice(toward: Carrot, step: Hint)

pub var remark: Remark? = none

// How far he has walked. This is none until he sets off, and again once the route changes.
var paces: Size? = none

pub live scene = @paces.map(it => playback.scene_after(game.plan, it))
pub live pose = @scene?.pose else :standing
pub live is_walking = @pose == :walking
pub live has_delivered = game.is_solved and @scene?.pose == :standing

pub fn say(said: Remark) { @remark = said }

pub fn send_home() { @paces = none }

// His walk and his remark were both about the route as it was, so call this before it changes.
pub fn reset() {
  send_home()
  @remark = none
}

pub fn set_off() {
  if not game.line.roads.is_empty() {
    sound.wake()
    @paces = 0
    @remark = none
  }
}

task walk {
  run while @is_walking

  var last_frame = await Window.next_frame()
  loop {
    frame = await Window.next_frame()

    // A hidden tab gets no frames, so a long gap counts as a short one.
    advance((min(frame - last_frame, 100.0) * paces_per_ms).round().to_int_clamped(1, 100))
    last_frame = frame
  }
}

fn advance(stride: Int) {
  before = @scene else return
  @paces = @paces.map(it => it + stride)
  if @scene is some(after) and cues.between(game.plan, before, after) is some(cue) {
    sound.play(cue)
  }

  if @has_delivered { game.award_carrots() }
}
