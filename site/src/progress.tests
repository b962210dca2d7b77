import test_tabs { css, open_tab, wait }
import ./steps/making { keep_dry_feet }
import ./steps/playing { pick_valley, set_off, through_the_ford, trace_through }
import ./steps/reading { carrots_won, map_words, marks_on, roads_traced, stops_of, tally }
import ./steps/shelving { remove_kept }

with test_tabs

// Saved carrots go by a valley's index, so a new valley has to go at the end.
test "the valleys are in the order that saved carrots expect" {
  expect levels.all[..9].map(it => it.title) == [
    "The lucky slip", "The same trick twice", "Out to dry", "A bit of both",
    "Too much of a good thing", "Market day", "Two rivers", "Round the spring", "The grand round",
  ]
}

test "three tabs that walk at once keep each other's carrots" {
  set_time_limit(120s)
  tabs = [open_tab("/"), open_tab("/"), open_tab("/")]
  trace_through(tabs[0], through_the_ford)
  pick_valley(tabs[1], 2)
  trace_through(tabs[1], ["Diver", "Windmill", "Temple", "Bathhouse"])

  // This one finishes last, and wins less than the first does in the same valley.
  trace_through(tabs[2], ["Salt pans", "Stable", "Salt pans", "Olive tree", "Baker"])
  for tab in tabs { set_off(tab) }

  wait(10s)
  for tab in tabs { expect carrots_won(tab, within: ".picker") == 5 }

  tabs[0].reload()
  expect tabs[0].texts(css(".picker .sr-only"))[..3]
    == ["Valley 1, 3 of 3 carrots", "Valley 2, 2 of 2 carrots", "Valley 3, 0 of 2 carrots"]
}

test "a route is still there after a reload" {
  tab = open_tab("/")
  trace_through(tab, ["Salt pans", "Olive tree"])
  tab.reload()
  expect stops_of(tab) == ["Salt pans", "Olive tree"]
}

test "tabs that trace different valleys keep each other's routes" {
  (one, other) = (open_tab("/"), open_tab("/"))
  pick_valley(other, 2)
  trace_through(one, ["Salt pans"])
  trace_through(other, ["Diver"])
  trace_through(one, ["Well"])
  other.reload()
  expect stops_of(other) == ["Salt pans", "Well"]
  pick_valley(other, 2)
  expect stops_of(other) == ["Diver"]
}

test "a look at the surprise valley doesn't replace another tab's" {
  (one, other) = (open_tab("/"), open_tab("/"))
  pick_valley(one, 10)
  one.click("Shuffle again")
  pick_valley(other, 10)
  expect map_words(other) == map_words(one)
}

test "a saved route is kept as far as it has roads" {
  tab = open_tab("/")
  stray = each(-1, 2, 3, 99)
  tab.store(:local, "routes", `{"sketches":[{"valley":0,"stops":[1,2,` + "{stray},4" + `]}]}`)
  tab.reload()
  expect stops_of(tab) == ["Salt pans", "Well"]
}

test "a carrot that was saved with no seed still counts" {
  tab = open_tab("/")
  tab.store(:local, "progress", `{"prizes":[{"valley":0,"carrot":"delivered"}]}`)
  tab.reload()
  expect tab.is_visible("The same trick twice") and carrots_won(tab, within: ".picker") == 1
}

test "a route can be traced when nothing can be saved" {
  tab = open_tab("/")
  tab.set_storage_full(true)
  trace_through(tab, ["Salt pans", "Well"])
  expect stops_of(tab) == ["Salt pans", "Well"]
  expect tab.has_text(css("body"), "couldn't be saved")
}

test "a route that was saved running past its mark opens cut there" {
  tab = open_tab("/")
  tab.store(:local, "routes", `{"sketches":[{"valley":5,"stops":[2,5,7,6,3]}]}`)
  tab.reload()
  pick_valley(tab, 6)
  expect roads_traced(tab) == 3 and marks_on(tab) == ["12 > 7"]
  expect tally(tab) == [10, 8, 0, 2]
}

test "a surprise valley that was saved with no code keeps its route and carrot" {
  tab = open_tab("/")
  tab.store(:local, "progress", `{"prizes":[{"valley":9,"carrot":"quick","seed":1}]}`)
  tab.store(:local, "routes", `{"sketches":[{"valley":9,"stops":[1],"seed":1}]}`)
  keep_dry_feet(tab)
  remove_kept(tab, "Dry feet")
  tab.reload()
  pick_valley(tab, 10)
  expect stops_of(tab) == ["Inn"] and carrots_won(tab, within: ".goals") == 1
}

test "a damaged save starts afresh" {
  tab = open_tab("/")
  tab.store(:local, "progress", "hee-haw")
  tab.reload()
  expect tab.is_visible("The lucky slip")
}

test "of two tabs' routes in one valley, each tab shows its own, and the later one is saved" {
  (one, other) = (open_tab("/"), open_tab("/"))
  pick_valley(other, 4)
  trace_through(other, ["Salt pans", "Baker", "Well"])
  pick_valley(one, 4)
  expect roads_traced(one) == 0
  trace_through(one, ["Diver"])
  expect roads_traced(other) == 3
  other.reload()
  pick_valley(other, 4)
  expect stops_of(other) == ["Diver"]
}
