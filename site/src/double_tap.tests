// The second half of a double tap, wherever the first half has left it.
import test_tabs { BrowserTab, css, open_tab, role, wait }
import ./rules/point { Point }
import ./steps/arriving { set_off_in_a, wait_for_arrival }
import ./steps/phones { phones }
import ./steps/playing {
  follow_hints, pick_valley, through_the_ford, trace_by_keys, trace_through, walk,
}
import ./steps/reading { boxes_open, is_celebrating, roads_traced, speech, stops_of, tally, title }
import ./steps/shelving { open_kept, shelve }

with test_tabs

// Presses a point of the window, whatever is there.
fn press_at(tab: BrowserTab, at: Point, by_touch: Bool, held: Duration = 50ms) {
  front = css(if boxes_open(tab) == 0 { "html" } else { "dialog" })
  corner = tab.bounding_box(front)
  if by_touch {
    tab.finger_down(front, at.x - corner.x, at.y - corner.y)
    wait(held)
    tab.finger_up()
  } else {
    tab.point_at(front, at.x - corner.x, at.y - corner.y)
    tab.pointer_down()
    wait(held)
    tab.pointer_up()
  }

  wait(100ms)
}

fn middle_of(tab: BrowserTab, target: Str) -> Point {
  box = tab.bounding_box(target)
  Point(box.x + box.width / 2.0, box.y + box.height / 2.0)
}

test "a double tap outside How to play traces no road, so Undo brings back a cleared route" {
  tab = open_tab("/")
  by_touch = each(false, true)
  if by_touch { tab.resize(1024, 768) }

  pick_valley(tab, 4)
  trace_through(tab, ["Salt pans", "Baker", "Well"])
  tab.click("Clear")
  diver = middle_of(tab, role(:button, "Diver"))
  tab.click("How to play")
  for _ in 0..2 { press_at(tab, diver, by_touch) }

  expect boxes_open(tab) == 0 and roads_traced(tab) == 0
  tab.click("Undo")
  expect roads_traced(tab) == 3 and tally(tab) == [8, 1, 5, 2]
}

test "a double tap on the shelf's Close traces no road to the harbor, and a later tap does" {
  tab = open_tab("/")
  tab.resize(375, 667)
  pick_valley(tab, 6)
  trace_through(tab, ["Salt mine"])
  opener = tab.bounding_box("Our valleys")
  tab.scroll_by(css(".speech"), 0.0, opener.y + opener.height - 667.0)
  wait(1s)
  tab.tap("Our valleys")
  wait(1s)
  close = middle_of(tab, "Close")
  for _ in 0..2 { press_at(tab, close, true) }

  expect boxes_open(tab) == 0 and roads_traced(tab) == 1
  wait(1s)
  press_at(tab, close, true)
  expect stops_of(tab) == ["Salt mine", "Harbor"]
}

test "a double tap on Try another route doesn't trace a road to the place that's under it" {
  tab = phones[2].open()
  pick_valley(tab, 8)
  follow_hints(tab)
  diver = tab.bounding_box(role(:button, "Diver"))
  walk(tab)
  button = tab.bounding_box("Try another route")
  radius = diver.width / 2.0
  finger = Point(button.x + 8.0, button.y + 22.0)
  expect finger.distance_to(Point(diver.x + radius, diver.y + radius)) < radius

  tab.point_at("Try another route", 8.0, 22.0)
  tab.double_click("Try another route")
  tab.click("Undo")
  expect roads_traced(tab) == 10
}

test "a double tap that scrolls a place under the finger traces no road, and so forgets nothing" {
  tab = phones[1].open()
  (ninth, fishmonger) = (css("[role=tab]:nth-child(9)"), role(:button, "Fishmonger"))
  tab.tap(ninth)
  tab.tap(role(:button, "Baker"))
  tab.tap("Clear")
  landing = tab.bounding_box(fishmonger)
  tab.scroll_by(css(".speech"), 0.0, 487.0)
  wait(1s)
  expect tab.bounding_box(ninth).overlaps(landing)

  tab.double_click(ninth)
  expect roads_traced(tab) == 0 and tab.is_enabled("Undo")

  // A tap that's meant still counts.
  wait(600ms)
  tab.tap(fishmonger)
  expect roads_traced(tab) == 1
}

// Every tap that leads from a box back to the map, and a window in which it lies over a place. One
// with no button is outside the box.
table Exit            | opener: Str     | button: Str?        | width: Int | height: Int {
  outside_help        | "How to play"   | none                | 1280       | 800
  lets_play           | "How to play"   | "Let's play"        | 1280       | 400
  outside_shelf       | "Our valleys"   | none                | 1600       | 1000
  close_shelf         | "Our valleys"   | "Close"             | 800        | 900
  kept_valley         | "Our valleys"   | "A"                 | 940        | 800
  outside_link        | "Copy link"     | none                | 1280       | 800
  close_link          | "Copy link"     | "Close"             | 1280       | 800
  outside_celebration | "Set off"       | none                | 1280       | 800
  try_another_route   | "Set off"       | "Try another route" | 590        | 1200
  next_valley         | "Set off"       | "Next valley"       | 940        | 800
  throw_away          | "Make your own" | "Throw away"        | 800        | 900
}

// A point where the exit lies over a place. The twin shows the map, which the workshop doesn't.
fn over_a_place(tab: BrowserTab, twin: BrowserTab, exit: Exit) -> Point? {
  var target = tab.bounding_box(exit.button else css("dialog"))
  if exit.button is none { target.x -= target.width }

  for place in twin.bounding_boxes(css(".tracing > button:not(.home)")) {
    middle = Point(place.x + place.width / 2.0, place.y + place.height / 2.0)
    nearest = Point(
      middle.x.clamp(target.x + 8.0, target.x + target.width - 8.0),
      middle.y.clamp(target.y + 8.0, target.y + target.height - 8.0),
    )
    if nearest.distance_to(middle) < place.width / 2.0 - 8.0 { return nearest }
  }

  none
}

test "no place hears the second half of any tap that closes a box, however slow the first is" {
  exit = each(Exit.all)
  (by_touch, held) = each((true, 50ms), (false, 600ms))
  (tab, twin) = (open_tab("/"), open_tab("/"))
  shelve(tab, ["A", "B"])
  for it in [tab, twin] { open_kept(it, "A") }

  if exit.opener == "Set off" {
    trace_by_keys(tab, through_the_ford)
    walk(tab)
  } else {
    tab.click(exit.opener)
  }

  if exit == :throw_away { tab.click("Throw it away") }

  for it in [tab, twin] { it.resize(exit.width, exit.height) }
  if exit.button is some(button) { tab.focus(button) }

  wait(1s)
  at = over_a_place(tab, twin, exit) else panic("this window has no place under the exit")
  press_at(tab, at, by_touch, held: held)
  expect boxes_open(tab) == 0

  // A place that hears a tap either takes the road, or has Milo say why it can't.
  before = (roads_traced(tab), speech(tab))
  press_at(tab, at + Point(2, 2), by_touch)
  expect (roads_traced(tab), speech(tab)) == before
  wait(1s)
  press_at(tab, at, by_touch)
  expect (roads_traced(tab), speech(tab)) != before
}

test "a double tap that closes the last box doesn't answer the All delivered! that follows" {
  tab = set_off_in_a()
  tab.click("Copy link")
  wait_for_arrival(tab)

  // The second half lands inside All delivered!, outside it, or on one of its buttons.
  at = each(middle_of(tab, "Close"), Point(100, 100), Point(550, 590), Point(730, 590))
  by_touch = each(false, true)
  for _ in 0..2 { press_at(tab, at, by_touch) }

  expect is_celebrating(tab) and title(tab) == "A" and roads_traced(tab) == 3
  wait(1s)
  press_at(tab, Point(100, 100), by_touch)
  expect not is_celebrating(tab)
}

test "a double tap on Rename leaves its box open, and one on Save or Cancel leaves the shelf open" {
  tab = phones[each(0..phones.size)].open()
  shelve(tab, ["A", "B", "C", "D"])
  tab.tap("Our valleys")
  for (name, answer) in [("A", "Save"), ("D", "Cancel")] {
    wait(1s)
    tab.double_click("Rename {name}")
    expect tab.value("New name") == name
    wait(1s)
    tab.double_click(answer)
    expect boxes_open(tab) == 1 and tab.is_visible(css(".shelf"))
  }
}

test "a double click on Set off doesn't stop him again" {
  tab = open_tab("/")
  trace_through(tab, ["Salt pans"])
  tab.double_click("Set off")
  expect tab.is_visible("Stop")
}

test "a double tap inside the last box doesn't keep the keyboard from answering All delivered!" {
  tab = set_off_in_a()
  tab.click("How to play")
  wait_for_arrival(tab)
  fable = middle_of(tab, css(".fable"))
  for _ in 0..2 { press_at(tab, fable, false) }

  tab.press("escape")
  expect is_celebrating(tab)
  tab.press("escape")
  expect boxes_open(tab) == 0
}

test "All delivered! ignores a second half for half a second, and then takes a key" {
  tab = set_off_in_a()
  tab.click("Copy link")
  wait_for_arrival(tab)
  close = middle_of(tab, "Close")
  for _ in 0..2 { press_at(tab, close, false) }

  tab.press_in("Next valley", "enter")
  expect is_celebrating(tab)
  wait(400ms)
  tab.press_in("Next valley", "enter")
  expect title(tab) == "B"
}
