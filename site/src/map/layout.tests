import test_tabs { BoundingBox, BrowserTab, css, open_tab, role, wait }
import ../rules/levels
import ../rules/samples { made_from }
import ../steps/making { make_your_own, verdict_of }
import ../steps/phones { Phone, phones }
import ../steps/playing { pick_valley, trace_through, walk }
import ../steps/reading { place_names, roads_traced }
import ../steps/shelving { shelve }

with test_tabs

test "turning a phone upright keeps the route, and it can be dragged on across the tall map" {
  tab = open_tab("/")
  trace_through(tab, ["Salt pans"])
  tab.resize(390, 900)
  expect tab.attribute(css(".map"), "viewBox") == "0 0 620 1000"
  tab.finger_down(role(:button, "Salt pans"), 30.0, 30.0)
  tab.finger_move(css(".map"), 480.0, 630.0)
  tab.finger_up()
  expect roads_traced(tab) == 2 and tab.texts(css(".map .weight")) == ["8", "5"]
}

test "the page fits phones and tablets" {
  tab = open_tab("/")
  pick_valley(tab, 9)
  trace_through(tab, ["Baker", "Salt mine", "Diver", "Inn", "Salt pans"])
  for width in [320, 390, 768, 1024] {
    tab.resize(width, 800)
    expect not tab.overflows_horizontally(css("html"))
  }
}

fn is_focus_in_sight(tab: BrowserTab) -> Bool {
  focus = tab.bounding_box(css(":focus"))
  focus.y >= 0.0 and not focus.overlaps(tab.bounding_box(css(".controls")))
}

test "in a narrow window, the controls don't cover the baker when Tab reaches him" {
  tab = open_tab("/")
  tab.resize(390, 800)
  tab.press_in(role(:button, "Olive tree"), "tab")
  expect tab.is_focused(role(:button, "Baker")) and is_focus_in_sight(tab)
}

test "every place that Tab reaches is in sight, in any valley and any narrow window" {
  set_time_limit(120s)
  tab = open_tab("/")
  (width, height) = each((320, 568), (390, 664), (580, 900))
  tab.resize(width, height)
  for number in 1..=9 {
    pick_valley(tab, number)
    tab.focus(role(:button, "Stable"))
    for name in place_names(tab)[1..] {
      tab.press("tab")
      expect tab.is_focused(role(:button, name)) and is_focus_in_sight(tab)
    }
  }
}

fn expect_whole_puzzle(tab: BrowserTab, phone: Phone) {
  parts = tab.bounding_boxes(css(".map, .speech, .go, .buttons button"))
  expect parts.size == 6
  for i, part in parts {
    expect phone.shows(part) and not parts[..i].any(it => it.overlaps(part))
    if i > 0 and phone.width > phone.height { expect part.x >= parts[0].x + parts[0].width }
  }

  for other in tab.bounding_boxes(css(".page > header, .story, .goals, .diary, .more")) {
    expect not parts.any(it => it.overlaps(other))
  }

  expect not tab.overflows_horizontally(css("html"))
}

// In any of the page's fonts, a text's box is less than 1.4 times as high as its type.
fn expect_legible(tab: BrowserTab) {
  figures = tab.bounding_boxes(css(".limit, .depth, .buyer .amount"))
  expect figures.size >= 4 and figures.all(it => it.height >= 8.0 * 1.4)
}

test "on a phone, every valley opens with its map, his words and the four buttons in sight" {
  phone = phones[each(0..phones.size)]
  tab = phone.open()
  expect_whole_puzzle(tab, phone)
  for number in 1..=10 {
    pick_valley(tab, number)
    expect_whole_puzzle(tab, phone)
    expect_legible(tab)
  }

  tab.tap("Shuffle again")
  expect_whole_puzzle(tab, phone)
  tab.tap("Mute")
  tab.reload()
  expect_whole_puzzle(tab, phone)
}

test "on a phone, the last valley is played through with the map still and Milo in sight" {
  set_time_limit(120s)
  phone = phones[each(0..phones.size)]
  tab = phone.open()
  pick_valley(tab, 9)
  map = tab.bounding_box(css(".map"))
  stops = [
    "Baker", "Salt mine", "Diver", "Inn", "Salt pans", "Diver", "Temple", "Windmill", "Baker",
    "Stable", "Fishmonger", "Bathhouse",
  ]
  for stop in stops {
    tab.tap(role(:button, stop))
    expect tab.bounding_box(css(".map")) == map
    expect_whole_puzzle(tab, phone)
  }

  expect_legible(tab)
  tab.set_frame_rate(10)
  tab.tap("Set off")
  expect tab.is_visible("Stop")
  while tab.is_visible("Stop") {
    expect tab.bounding_box(css(".map")) == map and phone.shows(tab.bounding_box(css(".milo")))
    wait(300ms)
  }

  expect tab.texts(css("dialog small")) == ["4 of 4", "12 roads", "3 salt"]
  box = tab.bounding_box(css("dialog"))
  for part in tab.bounding_boxes(css("dialog > :is(svg, h2, footer)")) {
    expect phone.shows(part) and box.y <= part.y <= box.y + box.height - part.height
  }
}

test "on a phone, his longest speeches move neither the map nor the buttons" {
  phone = phones[each(0..phones.size)]
  tab = phone.open()
  pick_valley(tab, 7)
  steady = css(".map, .speech, .go, .buttons button")
  before = tab.bounding_boxes(steady)
  for stop in ["Salt mine", "Fishmonger", "Diver", "Well", "Olive tree", "Baker", "Hint"] {
    tab.tap(role(:button, stop))
    expect tab.bounding_boxes(steady) == before
  }

  walk(tab)
  expect tab.bounding_boxes(steady) == before and not tab.overflows_horizontally(css(".speech"))
}

test "at 1280 by 800, the header is above the map, and the story and the controls are beside it" {
  tab = open_tab("/")
  expect tab.bounding_boxes(css(".picker, .story, .map")).map(it => it.y) == [10.0, 66.0, 66.0]
  expect tab.bounding_boxes(css(".story, .map, .controls, .diary")).map(it => (it.x, it.width))
    == [(910.0, 340.0), (30.0, 860.0), (910.0, 340.0), (30.0, 1220.0)]
}

test "on a phone, an arrow leads down to the picker, the help, the story and the goals" {
  phone = phones[each(0..phones.size)]
  tab = phone.open()
  expect phone.shows(tab.bounding_box("Valleys, story and carrots"))
  tab.tap("Valleys, story and carrots")
  parts = tab.bounding_boxes(css(".picker, .extras, .story, .goal-list"))
  expect parts.size == 4 and parts.all(it => phone.shows(it))

  tab.resize(1280, 800)
  expect not tab.is_visible("Valleys, story and carrots")
}

fn expect_whole_workshop(tab: BrowserTab, phone: Phone, map: BoundingBox) {
  _ = verdict_of(tab)
  parts = tab.bounding_boxes(css(".map, .speech, .tools :is(button, select, input)"))
  expect parts.size >= 6 and parts[0] == map
  for i, part in parts {
    expect phone.shows(part) and not parts[..i].any(it => it.overlaps(part))
  }
}

test "on a phone, every road and place can be tapped and changed, with map and verdict in sight" {
  set_time_limit(240s)
  phone = phones[each(0..phones.size)]
  tab = phone.open()
  make_your_own(tab, 9)
  map = tab.bounding_box(css(".map"))
  expect_whole_workshop(tab, phone, map)
  expect tab.bounding_boxes(css(".picking > button")).all(it => it.width >= 44.0)

  ninth = levels.all[8].land
  for road in ninth.roads {
    tab.tap("Road between {ninth.title_of(road.from)} and {ninth.title_of(road.to)}")
    if road.terrain is :lane | :sun { tab.tap("Hill") }

    tab.type(css(".editor select"), "9")
    expect_whole_workshop(tab, phone, map)
  }

  expect tab.texts(css(".limit, .depth")).count(it => it.ends_with("9")) == 14
  for place in 1..ninth.places.size {
    tab.tap(role(:button, ninth.title_of(place)))
    tab.tap("Place")
    tab.tap(role(:option, "Well"))
    expect place_names(tab)[place] == "Well"
    expect_whole_workshop(tab, phone, map)
  }

  // This makes his speech longer.
  tab.type("Name", "")
  expect_whole_workshop(tab, phone, map)

  // The smallest figure's type is 21 of the map's 1,000 units.
  expect max(map.width, map.height) * 21.0 / 1000.0 >= 8.0
  expect not tab.overflows_horizontally(css("html"))
}

test "on a phone, twelve long names fit the shelf, and a kept valley fits as the others do" {
  phone = phones[each(0..phones.size)]
  tab = phone.open()
  names = List.filled_by(12, i => "{i}".pad_start(30, fill: 'W'))
  shelve(tab, names, puzzle: made_from(9, []))
  tab.tap("Our valleys")
  expect tab.texts(css(".kept")) == names
  for button in ["Remove {names[0]}", "Cancel", names[0]] {
    expect not tab.overflows_horizontally(css("html, dialog, .kept b"))
    tab.tap(button)
  }

  expect_whole_puzzle(tab, phone)
  expect_legible(tab)
  tab.tap("Copy link")
  expect phone.shows(tab.bounding_box(css("dialog")))
  expect not tab.overflows_horizontally(css("html, dialog"))
}

test "the header stays on one line in a tablet's window" {
  tab = open_tab("/")
  tab.resize(1024, 768)
  expect tab.bounding_box(css(".map")).y == 66.0
}
