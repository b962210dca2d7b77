// The first half of a double tap can close a box or scroll the page, and leave something else under
// the finger. The second half is then a stray, which the map and "All delivered!" each keep a guard
// against.
import browser
import ./rules/point { Point }

const half_second = 500ms
const reach_in_pixels = 24.0

// Where in the window the latest tap ended, and when that was heard.
data Tap { at: Point, ms: F64 }
var first_half: Tap? = none

// Quick taps on places are meant, so one of those isn't a first half.
pub fn hear_release(x: F64, y: F64, was_on_place: Bool) {
  ended = Tap { at: Point(x, y), ms: window.performance.now() }
  @first_half = if was_on_place { none } else { ended }
}

fn is_second_half(press: PointerEvent) -> Bool {
  first = @first_half else return false
  press.time_stamp - first.ms < F64(half_second.ms())
    and Point(press.client_x, press.client_y).distance_to(first.at) < reach_in_pixels
}

// Have it hear each `on.pointerdown`, and do nothing while `is_stray`. That lasts a moment, since a
// button acts only when it's let go.
pub helper guard() {
  pub live is_stray = hold_off.running

  action hold_off() {
    restart if running

    await sleep(half_second)
  }

  pub fn hear(press: PointerEvent) {
    if is_second_half(press) { hold_off() } else { hold_off.stop() }
  }
}
