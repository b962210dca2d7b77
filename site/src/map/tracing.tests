import random
import test_tabs { BrowserTab, css, open_tab, role, wait }
import ../rules/levels
import ../rules/valley { Place }
import ../steps/playing { over_the_hill, pick_valley, trace_by_keys, trace_through }
import ../steps/reading { marks_on, place_names, roads_traced, speech, stops_of, tally }

with test_tabs

test "tapping places traces a route, and the buyer's tag says what will arrive" {
  tab = open_tab("/")
  expect tab.count(css(".invitation")) == 1
  trace_through(tab, ["Salt pans"])
  expect tab.count(css(".invitation")) == 3
  trace_through(tab, ["Olive tree"])
  expect speech(tab)
    == "The ford turns my load from 8 to 5. I'll leave the olive tree carrying 5. Where next?"
  trace_through(tab, over_the_hill)
  expect tab.texts(css(".buyer text")) == ["gets", "2/5"]
  expect roads_traced(tab) == 5
}

test "a place with no road to it is explained, and a double click adds one road" {
  tab = open_tab("/")
  trace_through(tab, ["Baker"])
  expect speech(tab).starts_with("No road runs straight from the stable to the baker.")
  tab.double_click(role(:button, "Salt pans"))
  expect speech(tab) == "I'll leave the salt pans carrying 8. Where next?"
  expect roads_traced(tab) == 1
}

test "the line stops once every order is filled" {
  tab = open_tab("/")
  trace_through(tab, ["Salt pans", "Olive tree", "Baker", "Well"])
  expect speech(tab).starts_with("Every order is filled already")
  expect roads_traced(tab) == 3
}

test "the keyboard can trace a route, and each place describes the road to it" {
  tab = open_tab("/")
  trace_by_keys(tab, ["Salt pans"])
  expect roads_traced(tab) == 1
  expect tab.attribute(role(:button, "Olive tree"), "aria-description")
    == "A crossroads. One road away, through a ford that dissolves 3 salt."
}

test "a drag catches on each neighbor that it passes, until it's let go" {
  tab = open_tab("/")
  tab.hover(role(:button, "Stable"))
  tab.pointer_down()
  tab.point_at(css(".map"), 890.0, 300.0)
  expect roads_traced(tab) == 0
  tab.point_at(css(".map"), 360.0, 320.0)
  expect tab.count(css(".loose-end")) == 1
  tab.pointer_up()
  tab.hover(role(:button, "Well"))
  expect roads_traced(tab) == 1 and tab.count(css(".loose-end")) == 0
}

test "a finger can drag a whole route" {
  tab = open_tab("/")
  tab.finger_down(role(:button, "Stable"), 40.0, 40.0)
  tab.finger_move(css(".map"), 350.0, 300.0)
  tab.finger_move(css(".map"), 630.0, 480.0)
  tab.finger_move(css(".map"), 890.0, 300.0)
  tab.finger_up()
  expect speech(tab) == "That fills every order. Let's set off!"
}

test "a second finger that comes and goes doesn't disturb a drag" {
  tab = open_tab("/")
  tab.finger_down(role(:button, "Salt pans"), 40.0, 40.0)
  tab.finger_move(css(".map"), 450.0, 360.0)
  tab.finger_down(css(".map"), 100.0, 550.0, finger: 2)
  tab.finger_up(finger: 2)
  tab.finger_move(css(".map"), 630.0, 480.0)
  tab.finger_up()
  expect roads_traced(tab) == 2 and tab.count(css(".loose-end")) == 0
}

test "a drag draws nothing while he walks" {
  tab = open_tab("/")
  trace_through(tab, ["Salt pans"])
  tab.click("Set off")
  tab.hover(role(:button, "Salt pans"))
  tab.pointer_down()
  tab.point_at(css(".map"), 630.0, 480.0)
  expect roads_traced(tab) == 1 and tab.count(css(".loose-end")) == 0
}

test "he says so when the route is too long for one day" {
  tab = open_tab("/")
  for _ in 0..13 { trace_through(tab, ["Salt pans", "Stable"]) }

  expect roads_traced(tab) == 24 and speech(tab).starts_with("24 roads is all I'll walk")
}

test "a line can be dragged from Milo's nose, as he says" {
  tab = open_tab("/")
  scale = tab.bounding_box(css(".map")).width / 1000.0
  tab.finger_down(css(".tracing"), 180.0 * scale, 310.0 * scale)
  tab.finger_move(css(".map"), 350.0, 300.0)
  tab.finger_up()
  expect roads_traced(tab) == 1
}

test "a second finger on another place doesn't end a drag" {
  tab = open_tab("/")
  tab.finger_down(role(:button, "Salt pans"), 40.0, 40.0)
  tab.finger_down(role(:button, "Baker"), 40.0, 40.0, finger: 2)
  tab.finger_up(finger: 2)
  tab.finger_move(css(".map"), 630.0, 480.0)
  tab.finger_up()
  expect roads_traced(tab) == 2
}

test "a mouse that was let go where the map couldn't hear it draws nothing" {
  tab = open_tab("/")
  pick_valley(tab, 2)
  tab.point_at(role(:button, "Bathhouse"), 40.0, 40.0)
  tab.pointer_down()

  // The first valley has fewer places, so the button that was following the mouse goes.
  tab.press_in(css("[role=tab][aria-selected=true]"), "left")
  tab.point_at(css("h1"), 10.0, 10.0)
  tab.pointer_up()
  tab.hover(role(:button, "Salt pans"))
  expect roads_traced(tab) == 0
}

test "a drag lasts until its own finger lifts, whenever another comes or goes" {
  tab = open_tab("/")
  other_place = role(:button, each("Salt pans", "Baker"))
  is_other_first = each(false, true)
  if is_other_first { tab.finger_down(other_place, 60.0, 60.0, finger: 2) }
  tab.finger_down(role(:button, "Salt pans"), 40.0, 40.0)
  if not is_other_first { tab.finger_down(other_place, 60.0, 60.0, finger: 2) }
  if each(false, true) { tab.finger_up(finger: 2) }
  tab.finger_move(css(".map"), 630.0, 480.0)
  tab.finger_up()
  expect stops_of(tab) == ["Salt pans", "Olive tree"]
  expect tab.count(css(".loose-end")) == 0
}

test "once the mouse is let go it draws nothing, whatever happened while it was down" {
  tab = open_tab("/")
  pick_valley(tab, 2)
  tab.point_at(role(:button, each("Diver", "Bathhouse")), 40.0, 40.0)
  tab.pointer_down()
  tab.press_in(css("[role=tab][aria-selected=true]"), each("enter", "left", "right"))
  tab.point_at(css(each("h1", ".map")), 20.0, 20.0)
  tab.pointer_up()

  traced = roads_traced(tab)
  for name in place_names(tab) {
    tab.hover(role(:button, name))
    expect roads_traced(tab) == traced and tab.count(css(".loose-end")) == 0
  }
}

test "after 24 roads, no place has a white ring and he doesn't ask for another" {
  tab = open_tab("/")
  for _ in 0..12 { trace_through(tab, ["Salt pans", "Stable"]) }

  expect tab.count(css(".invitation")) == 0
  expect speech(tab) == "24 roads is all I'll walk in a day. Undo a few!"
}

test "there are as many white rings as places that a tap can add, at any length of route" {
  set_time_limit(120s)
  tab = open_tab("/")
  shuttle = List.filled_by(24, i => ["Salt pans", "Well"][i % 2])
  for stop in if each(false, true) { shuttle } else { ["Salt pans", "Olive tree", "Baker"] } {
    trace_by_keys(tab, [stop])
    (rings, traced) = (tab.count(css(".invitation")), roads_traced(tab))
    expect rings > 0 or not speech(tab).ends_with("Where next?")

    var accepted = 0
    for name in place_names(tab) {
      trace_by_keys(tab, [name])
      if roads_traced(tab) == traced { continue }
      accepted += 1
      tab.click("Undo")
    }

    expect rings == accepted
  }
}

test "a screen reader hears what a buyer will get, as the tag shows it" {
  tab = open_tab("/")
  trace_through(tab, ["Salt pans", "Olive tree", "Salt pans", "Well", "Baker"])
  expect tab.attribute(role(:button, "Baker"), "aria-description") == "Wants 5 salt. Gets 2 salt."
}

test "the line stops at the mark, and he says that Undo will find another way" {
  tab = open_tab("/")
  pick_valley(tab, 6)
  trace_through(tab, ["Salt mine", "Harbor", "Olive tree"])
  expect marks_on(tab) == ["12 > 7"] and tab.count(css(".invitation")) == 0

  // The baker has a road from the olive tree, the well has none, and the harbor is the way back.
  place = role(:button, each("Baker", "Well", "Harbor"))
  if each(false, true) { tab.click(place) } else { tab.press_in(place, "enter") }
  expect roads_traced(tab) == 3
  expect speech(tab)
    == "I'd sit down at the hill before the olive tree. Undo will let you find another way."
  expect tab.attribute(role(:button, "Baker"), "aria-description") == "Wants 3 salt."

  // The rings are round the salt mine, the baker and the olive tree.
  tab.click("Undo")
  expect tab.count(css(".invitation")) == 3
  for x in [240, 635, 915] { expect tab.count(css(".invitation[cx='{x}']")) == 1 }
}

test "a drag stops at the mark too" {
  tab = open_tab("/")
  tab.finger_down(role(:button, "Salt pans"), 40.0, 40.0)
  tab.finger_move(css(".map"), 610.0, 120.0)
  tab.finger_move(css(".map"), 890.0, 300.0)
  tab.finger_move(css(".map"), 630.0, 480.0)
  expect roads_traced(tab) == 3 and tab.count(css(".loose-end")) == 0
}

fn rest_on(tab: BrowserTab, place: Str, finger: Int) {
  tab.finger_down(role(:button, place), 30.0, 30.0, finger: finger)
}

test "two fingers that pinch or tremble on neighboring places add one road" {
  tab = open_tab("/")
  tab.resize(390, 800)
  pick_valley(tab, 4)
  (first, second) = each(("Baker", "Well"), ("Stable", "Diver"))
  if first == "Baker" { trace_through(tab, ["Salt pans", "Baker"]) }

  before = stops_of(tab)
  rest_on(tab, first, 1)
  rest_on(tab, second, 2)
  is_pinch = each(false, true)
  for step in 1..=3 {
    spread = if is_pinch { 5.0 * F64(step) } else { F64(step % 2) }
    tab.finger_move(role(:button, first), 30.0 - spread, 30.0)
    tab.finger_move(role(:button, second), 30.0 + spread, 30.0, finger: 2)
  }

  expect stops_of(tab) == before + [second]
}

test "a drag goes on past a finger that trembles on the stable" {
  tab = open_tab("/")
  rest_on(tab, "Stable", 1)
  rest_on(tab, "Salt pans", 2)
  for place in ["Salt pans", "Olive tree", "Baker"] {
    tab.finger_move(role(:button, place), 30.0, 30.0, finger: 2)
    for x in [31.0, 30.0] { tab.finger_move(role(:button, "Stable"), x, 30.0) }
  }

  expect stops_of(tab) == ["Salt pans", "Olive tree", "Baker"]
  expect tally(tab) == [8, 0, 5, 3]
}

// In a window of the usual size, the map's 1,000 units take 860 pixels.
fn touch(tab: BrowserTab, place: Place, finger: Int) {
  tab.finger_down(css(".tracing"), place.at.x * 0.86, place.at.y * 0.86, finger: finger)
}

fn tremble(tab: BrowserTab, place: Place, finger: Int) {
  for dx in [1.0, 0.0] {
    tab.finger_move(css(".map"), place.at.x + dx, place.at.y, finger: finger)
  }
}

// The twin has no fingers. It presses Enter on a place whenever one comes down there or reaches it.
test "whatever three fingers do, each adds a road just when it arrives at a place" {
  set_time_limit(120s)
  (tab, twin) = (open_tab("/"), open_tab("/", browser: "twin"))
  land = levels.all[3].land
  for it in [tab, twin] { pick_valley(it, 4) }

  var dice = random.new(each(0..4)), fingers = Map<Int, Int>(), longest = 0
  for _ in 0..20 {
    (finger, step) = (1 + dice.below(3), dice.below(8))
    if step < 2 {
      button = ["Undo", "Clear"][step]
      if twin.is_enabled(button) {
        for it in [tab, twin] { it.press_in(button, "enter") }
      }
    } else if step == 2 and fingers.has(finger) {
      tab.finger_up(finger: finger)
      _ = fingers.swap_remove(finger)
    } else {
      from = fingers.get(finger) else dice.below(3)
      near = [0, 1, 2, 3, 4].filter(it => land.road(from, it) is not none)
      to = near[dice.below(near.size)]
      place = land.places[to]
      if fingers.has(finger) {
        tab.finger_move(css(".map"), place.at.x, place.at.y, finger: finger)
      } else {
        touch(tab, place, finger)
      }

      trace_by_keys(twin, [place.site.title])
      fingers[finger] = to
    }

    for resting, under in fingers { tremble(tab, land.places[under], resting) }

    expect stops_of(tab) == stops_of(twin)
    longest = max(longest, roads_traced(tab))
  }

  expect longest >= 2
}

test "a finger that stays still adds no road in a valley that opens under it" {
  set_time_limit(120s)
  number = each(2, 4, 6)
  tab = open_tab("/")
  for place in levels.all[number - 1].land.places {
    pick_valley(tab, number)
    touch(tab, place, 1)
    tab.press_in(css("[role=tab][aria-selected=true]"), "right")
    tremble(tab, place, 1)
    tab.finger_up()
    expect roads_traced(tab) == 0
  }
}

test "he warns when too much salt has dissolved" {
  tab = open_tab("/")
  trace_through(tab, ["Salt pans", "Olive tree", "Salt pans"])
  expect speech(tab) == "Oh dear. With 6 salt dissolved, there won't be enough to go round."
}

test "turning the phone ends a drag, and a later tap goes on from there" {
  tab = open_tab("/")
  tab.resize(844, 390)
  rest_on(tab, "Salt pans", 1)
  tab.resize(390, 800)
  tab.finger_move(role(:button, "Olive tree"), 30.0, 30.0)
  expect roads_traced(tab) == 1 and tab.count(css(".loose-end")) == 0
  tab.finger_up()
  wait(1s)
  tab.tap(role(:button, "Olive tree"))
  expect roads_traced(tab) == 2 and tally(tab) == [8, 5, 0, 3]
}
