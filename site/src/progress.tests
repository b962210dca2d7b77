import test_tabs { css, open_tab, wait }
import ./playing { pick_valley, trace_through }

// Saved carrots go by a valley's index, so a new valley has to go at the end.
test "the valleys are in the order that saved carrots expect" {
  expect levels.all[..9].map(it => it.title) == [
    "The lucky slip", "The same trick twice", "Out to dry", "A bit of both",
    "Too much of a good thing", "Market day", "Two rivers", "Round the spring", "The grand round",
  ]
}

test "three tabs that walk at once keep each other's carrots" with test_tabs {
  set_time_limit(120s)
  tabs = [open_tab("/"), open_tab("/"), open_tab("/")]
  trace_through(tabs[0], ["Salt pans", "Olive tree", "Baker"])
  pick_valley(tabs[1], 2)
  trace_through(tabs[1], ["Diver", "Windmill", "Temple", "Bathhouse"])

  // This one finishes last, and wins less than the first does in the same valley.
  trace_through(tabs[2], ["Salt pans", "Stable", "Salt pans", "Olive tree", "Baker"])
  for tab in tabs {
    tab.set_frame_rate(10)
    tab.click("Set off")
  }

  wait(10s)
  for tab in tabs { expect tab.count(css(".picker .won")) == 5 }

  tabs[0].reload()
  expect tabs[0].texts(css(".picker .sr-only"))[..3]
    == ["Valley 1, 3 of 3 carrots", "Valley 2, 2 of 2 carrots", "Valley 3, 0 of 2 carrots"]
}

test "a route is still there after a reload" with test_tabs {
  tab = open_tab("/")
  trace_through(tab, ["Salt pans", "Olive tree"])
  tab.reload()
  expect tab.texts(css(".diary b")) == ["Salt pans", "Olive tree"]
}
