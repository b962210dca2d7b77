// Undo, and the erasures that it brings back: Clear, Try another route and a shuffle.
import test_tabs { open_tab }
import ./steps/making { keep_copy }
import ./steps/playing {
  follow_hints, over_the_hill, pick_valley, through_the_ford, trace_through, walk,
}
import ./steps/reading {
  boxes_open, carrots_won, map_words, marks_on, roads_and_carrots, roads_traced, stops_of, tally,
  title, where_milo_is,
}
import ./steps/shelving { open_kept }

with test_tabs

test "Undo takes back one road, and Clear takes back the rest" {
  tab = open_tab("/")
  trace_through(tab, over_the_hill)
  tab.click("Undo")
  expect roads_traced(tab) == 2
  tab.click("Clear")
  expect roads_traced(tab) == 0 and tab.is_disabled("Clear") and tab.is_enabled("Undo")
}

test "Undo brings back a cleared route in its own valley, saves it, and then takes off roads" {
  tab = open_tab("/")
  pick_valley(tab, 4)
  trace_through(tab, ["Diver", "Salt pans", "Baker"])
  tab.click("Clear")
  pick_valley(tab, 1)
  expect tab.is_disabled("Undo")
  pick_valley(tab, 4)
  tab.click("Undo")
  expect roads_traced(tab) == 3 and tally(tab) == [8, 1, 5, 2]

  tab.reload()
  pick_valley(tab, 4)
  expect stops_of(tab) == ["Diver", "Salt pans", "Baker"]
  for left in [2, 1, 0] {
    tab.click("Undo")
    expect roads_traced(tab) == left
  }

  expect tab.is_disabled("Undo")
}

test "a new road or a reload forgets what was cleared" {
  tab = open_tab("/")
  pick_valley(tab, 4)
  trace_through(tab, ["Diver", "Salt pans", "Baker"])
  tab.click("Clear")
  if each(false, true) {
    tab.reload()
    pick_valley(tab, 4)
  } else {
    trace_through(tab, ["Salt pans"])
    tab.click("Undo")
  }

  expect roads_traced(tab) == 0 and tab.is_disabled("Undo")
}

test "a hint, a tap that adds no road, and an erasure in another valley forget nothing" {
  tab = open_tab("/")
  trace_through(tab, over_the_hill)
  tab.double_click("Clear")
  tab.click("Hint")
  trace_through(tab, ["Stable", "Baker"])
  pick_valley(tab, 2)
  trace_through(tab, ["Diver"])
  tab.click("Clear")

  pick_valley(tab, 1)
  tab.click("Undo")
  expect roads_traced(tab) == 3 and marks_on(tab) == ["8 > 6"]
  pick_valley(tab, 2)
  tab.click("Undo")
  expect stops_of(tab) == ["Diver"]
}

test "Undo after Try another route brings back the route, with Milo at the stable" {
  tab = open_tab("/")
  at_home = where_milo_is(tab)
  trace_through(tab, through_the_ford)
  walk(tab)
  tab.click("Try another route")
  expect roads_traced(tab) == 0
  tab.click("Undo")
  expect roads_traced(tab) == 3 and where_milo_is(tab) == at_home
  expect boxes_open(tab) == 0 and carrots_won(tab, within: ".goals") == 3
}

test "each kept valley has its own erasure, and Next valley goes along the shelf" {
  tab = open_tab("/")
  for name in ["Z", "A"] {
    keep_copy(tab, 1, name)
    expect tab.is_disabled("Undo")
    follow_hints(tab)
    tab.click("Clear")
  }

  open_kept(tab, "Z")
  for next in ["A", "A surprise valley"] {
    tab.click("Undo")
    walk(tab)
    tab.click("Next valley")
    expect title(tab) == next and roads_and_carrots(tab) == (0, 0)
  }
}

test "one Undo brings back a surprise valley that was won, even after two shuffles" {
  set_time_limit(120s)
  tab = open_tab("/")
  pick_valley(tab, 10)
  follow_hints(tab)
  walk(tab)
  (map, stops) = (map_words(tab), stops_of(tab))
  won = carrots_won(tab, within: ".picker")
  tab.click("Next valley")
  tab.click("Shuffle again")
  expect map_words(tab) != map and carrots_won(tab) == 0

  tab.click("Undo")
  if each(false, true) {
    tab.reload()
    pick_valley(tab, 10)
  }

  expect map_words(tab) == map and stops_of(tab) == stops
  expect won >= 2 and carrots_won(tab, within: ".picker") == won and boxes_open(tab) == 0
}

test "a route that was cleared before a shuffle comes back with its own valley" {
  tab = open_tab("/")
  pick_valley(tab, 10)
  tab.click("Shuffle again")
  expect tab.is_disabled("Undo")

  follow_hints(tab)
  (map, stops) = (map_words(tab), stops_of(tab))
  tab.click("Clear")
  tab.click("Shuffle again")
  tab.click("Undo")
  expect map_words(tab) == map and stops_of(tab) == stops
}

test "shuffling a valley that has carrots and no route is its latest erasure" {
  tab = open_tab("/")
  pick_valley(tab, 10)
  map = map_words(tab)
  follow_hints(tab)
  walk(tab)
  won = carrots_won(tab, within: ".picker")
  tab.click("Try another route")
  tab.click("Shuffle again")
  tab.click("Undo")
  expect map_words(tab) == map and carrots_won(tab, within: ".picker") == won
  expect roads_traced(tab) == 0 and tab.is_disabled("Undo")
}
