// Turns taps and drags on the map into a route. Each place has a real button laid over it, so the
// keyboard works too, and a finger anywhere else still scrolls the page.
import browser
import ../double_tap
import ../game
import ../milo
import ../rules/point { Point }
import ../rules/valley { home }
import ../words
import ./geometry { path_through }
import ./layout

// A dragged line catches on a place from this far away.
const reach = 58.0

// The pointers that went down on a place and are still down, by id, with the place that each was
// last on.
var dragging = Map<Int, Int>()

// Where on the map one of them last moved to.
var loose_end: Point? = none

// A road from half of a double tap would make Undo forget what had just been erased.
live guard = double_tap.guard()

pub fn is_dragging(pointer: Int) -> Bool { @dragging.has(pointer) }

fn press(place: Int, event: PointerEvent) {
  @guard.hear(event)
  if event.button != 0 or @guard.is_stray { return }
  @dragging[event.id] = place
  game.go_to(place)
}

fn follow(event: PointerEvent) {
  // The page doesn't hear every release, as when a menu has opened over it.
  if not is_down(event) { let_go(event.id) }
  if not is_dragging(event.id) { return }
  tip = Point(event.x, event.y) * (layout.size.x / event.width)
  @loose_end = tip
  place = layout.land.places.find_where(it => it.at.distance_to(tip) < reach) else return

  // A resting finger trembles, and the line may have moved on since it arrived.
  if place == @dragging[event.id] { return }
  @dragging[event.id] = place
  if game.can_go_to(place) { game.go_to(place) }
}

fn is_down(event: PointerEvent) -> Bool {
  browser.event_of(event.handle)?.as<MouseEvent>()?.buttons != 0
}

pub fn let_go(pointer: Int) {
  if @dragging.swap_remove(pointer) is not none { @loose_end = none }
}

// Another map can put a different place under a finger that hasn't moved.
task end_drags {
  restart on layout.land

  @dragging.clear()
  @loose_end = none
}

// A screen reader gets from this what other people get from the tags and the signs.
fn describe(place: Int) -> Text {
  business = words.business(layout.land.places[place], game.shown.sold[place])
  if game.has_mark { return business }
  road = layout.land.road(game.line.end(), place) else return business
  "{business} One road away, {words.terrain(road.terrain)}."
}

pub view Tracing(children: view()) {
  <div class="tracing" on.pointermove={follow(event)} on.pointercancel={let_go(event.id)}>
    children()
    for i, place in layout.land.places key i {
      <button
        class="plain"
        class.home={i == home}
        aria-label={place.site.title}
        aria-description={describe(i)}
        style.left="{place.at.x / layout.size.x * 100.0}%"
        style.top="{place.at.y / layout.size.y * 100.0}%"
        style.width="{2.0 * reach / layout.size.x * 100.0}%"
        on.pointerdown={press(i, event)}
        // With both handlers, the button follows its pointer even off the map. The moves bubble up
        // to `follow`, so there's nothing to do here.
        on.pointermove={}
        // A pointer has already acted when it went down, so this is for the keyboard.
        on.click={if event.click_count == 0 { game.go_to(i) }}
      ></button>
    }
  </div>
}

// The loose end of the line, between the last place and the pointer.
pub view LooseEnd() {
  if @loose_end is some(tip) and game.is_tracing {
    <path class="loose-end" d={path_through([layout.land.places[game.line.end()].at, tip])}/>
  }
}

// A dark ring round the end of the line, and white ones round the places that it can go to next.
pub view Invitations() {
  live end = layout.land.places[game.line.end()].at

  <ellipse class="line-end" cx={@end.x} cy={@end.y + 4.0} rx="52" ry="34"/>
  for i, place in layout.land.places key i {
    if game.can_go_to(i) {
      <ellipse
        class="invitation"
        class.hinted={milo.remark is some(:advice(_, :go_to(hinted))) and hinted == i}
        cx={place.at.x}
        cy={place.at.y + 4.0}
        rx="55"
        ry="36"
      />
    }
  }
}
