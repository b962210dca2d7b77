// What Milo says when he's asked for a hint.
import test_tabs { css, open_tab }
import ./steps/making { make_your_own, set_figure, verdict_of }
import ./steps/playing { click_each, follow_hints, pick_valley, trace_through, walk, win_by }
import ./steps/reading { carrots_won, speech, stops_of, tally }

with test_tabs

test "a hint names a place and points at it, until the route changes" {
  tab = open_tab("/")
  trace_through(tab, ["Salt pans"])
  tab.click("Hint")
  expect speech(tab) == "To fill every order, try the olive tree next."
  expect tab.attribute(css(".hinted"), "cx") == "630"
  trace_through(tab, ["Well", "Baker"])
  expect tab.count(css(".hinted")) == 0
  tab.click("Hint")
  expect speech(tab) == "To fill every order, you'll have to undo 1 road."
}

test "a hint aims for a carrot that hasn't been won yet" {
  tab = open_tab("/")
  win_by(tab, ["Salt pans", "Stable", "Salt pans", "Olive tree", "Baker"])
  tab.click("Hint")
  expect speech(tab) == "To do it in just 3 roads, you'll have to undo 4 roads."
}

test "following the hints wins all three carrots in a valley that takes 24 roads" {
  set_time_limit(120s)
  tab = open_tab("/")
  make_your_own(tab, 9)
  set_figure(tab, "Diver", "Sponges", 6)
  set_figure(tab, "Salt pans", "Salt", 11)
  tab.click("Road between Windmill and Temple")
  tab.click("Hill")
  tab.type("Limit", "4")
  expect verdict_of(tab).ends_with(" 24 roads, and my thriftiest has 8 salt dissolved.")
  tab.click("Keep it")
  follow_hints(tab)
  walk(tab)
  expect carrots_won(tab, within: ".goals") == 3
}

test "after the quickest way, the hints lead along the thriftiest" {
  tab = open_tab("/")
  pick_valley(tab, 5)
  trace_through(tab, [
    "Salt mine", "Windmill", "Temple", "Baker", "Olive tree", "Salt pans", "Fishmonger",
  ])
  walk(tab)
  click_each(tab, ["Try another route", "Hint"])
  expect speech(tab) == "To do it with just 3 salt dissolved, try the salt pans next."
  follow_hints(tab)
  expect stops_of(tab)
    == ["Salt pans", "Fishmonger", "Salt mine", "Stable", "Salt pans", "Olive tree", "Baker"]
  expect tally(tab) == [12, 3, 6, 3]
}
