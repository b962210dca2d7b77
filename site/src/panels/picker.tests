import test_tabs { css, open_tab }
import ../steps/playing { follow_hints, pick_valley, trace_through, walk }
import ../steps/reading {
  boxes_open, carrots_won, map_words, roads_and_carrots, roads_traced, stops_of,
}

with test_tabs

test "a surprise valley lasts until another is dealt, which has a blank line and no carrots" {
  set_time_limit(120s)
  tab = open_tab("/")
  pick_valley(tab, 10)
  signs = tab.texts(css(".sign"))
  follow_hints(tab)
  pick_valley(tab, 1)
  pick_valley(tab, 10)
  expect tab.texts(css(".sign")) == signs

  walk(tab)
  expect carrots_won(tab, within: ".picker") >= 2
  tab.click("Next valley")
  expect tab.texts(css(".sign")) != signs
  expect roads_and_carrots(tab) == (0, 0)

  follow_hints(tab)
  tab.click("Set off")
  tab.click("Shuffle again")
  expect roads_traced(tab) == 0 and tab.is_disabled("Set off")
}

test "each valley shows its own route, and Undo in one leaves the others alone" {
  tab = open_tab("/")
  trace_through(tab, ["Salt pans", "Olive tree"])
  pick_valley(tab, 2)
  trace_through(tab, ["Diver", "Windmill", "Temple"])
  pick_valley(tab, 1)
  expect stops_of(tab) == ["Salt pans", "Olive tree"]
  expect tab.texts(css(".diary .load")) == ["0", "8", "5"]
  tab.click("Undo")
  pick_valley(tab, 10)
  tab.click("Shuffle again")
  pick_valley(tab, 2)
  expect stops_of(tab) == ["Diver", "Windmill", "Temple"]
  expect tab.texts(css(".diary .load")) == ["0", "3", "3"]
  pick_valley(tab, 1)
  expect stops_of(tab) == ["Salt pans"]
}

test "a surprise valley and its carrots are still there after a reload" {
  set_time_limit(120s)
  tab = open_tab("/")
  pick_valley(tab, 10)
  signs = tab.texts(css(".sign"))
  follow_hints(tab)
  walk(tab)
  won = carrots_won(tab, within: ".picker")

  tab.reload()
  expect won >= 2 and carrots_won(tab, within: ".picker") == won
  pick_valley(tab, 10)
  expect tab.texts(css(".sign")) == signs
}

test "one Undo brings back a surprise valley that was won, even after two shuffles" {
  set_time_limit(120s)
  tab = open_tab("/")
  pick_valley(tab, 10)
  follow_hints(tab)
  walk(tab)
  (map, stops) = (map_words(tab), stops_of(tab))
  won = carrots_won(tab, within: ".picker")
  tab.click("Next valley")
  tab.click("Shuffle again")
  expect map_words(tab) != map and carrots_won(tab) == 0

  tab.click("Undo")
  if each(false, true) {
    tab.reload()
    pick_valley(tab, 10)
  }

  expect map_words(tab) == map and stops_of(tab) == stops
  expect won >= 2 and carrots_won(tab, within: ".picker") == won and boxes_open(tab) == 0
}

test "a route that was cleared before a shuffle comes back with its own valley" {
  set_time_limit(120s)
  tab = open_tab("/")
  pick_valley(tab, 10)
  tab.click("Shuffle again")
  expect tab.is_disabled("Undo")

  follow_hints(tab)
  (map, stops) = (map_words(tab), stops_of(tab))
  tab.click("Clear")
  tab.click("Shuffle again")
  tab.click("Undo")
  expect map_words(tab) == map and stops_of(tab) == stops
}

test "shuffling a valley that has carrots and no route is its latest erasure" {
  set_time_limit(120s)
  tab = open_tab("/")
  pick_valley(tab, 10)
  map = map_words(tab)
  follow_hints(tab)
  walk(tab)
  won = carrots_won(tab, within: ".picker")
  tab.click("Try another route")
  tab.click("Shuffle again")
  tab.click("Undo")
  expect map_words(tab) == map and carrots_won(tab, within: ".picker") == won
  expect roads_traced(tab) == 0 and tab.is_disabled("Undo")
}
