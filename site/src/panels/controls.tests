import test_tabs { css, open_tab }
import ../steps/playing { over_the_hill, pick_valley, trace_through, win_by }
import ../steps/reading { marks_on, roads_traced, speech, stops_of, tally }

with test_tabs

test "a hint names a place and points at it, until the route changes" {
  tab = open_tab("/")
  trace_through(tab, ["Salt pans"])
  tab.click("Hint")
  expect speech(tab) == "To fill every order, try the olive tree next."
  expect tab.attribute(css(".hinted"), "cx") == "630"
  trace_through(tab, ["Well", "Baker"])
  expect tab.count(css(".hinted")) == 0
  tab.click("Hint")
  expect speech(tab) == "To fill every order, you'll have to undo 1 road."
}

test "a hint aims for a carrot that hasn't been won yet" {
  tab = open_tab("/")
  win_by(tab, ["Salt pans", "Stable", "Salt pans", "Olive tree", "Baker"])
  tab.click("Hint")
  expect speech(tab) == "To do it in just 3 roads, you'll have to undo 4 roads."
}

test "he warns when too much salt has dissolved" {
  tab = open_tab("/")
  trace_through(tab, ["Salt pans", "Olive tree", "Salt pans"])
  expect speech(tab) == "Oh dear. With 6 salt dissolved, there won't be enough to go round."
}

test "a double click on Set off doesn't stop him again" {
  tab = open_tab("/")
  trace_through(tab, ["Salt pans"])
  tab.double_click("Set off")
  expect tab.is_visible("Stop")
}

test "Undo brings back a cleared route in its own valley, saves it, and then takes off roads" {
  tab = open_tab("/")
  pick_valley(tab, 4)
  trace_through(tab, ["Diver", "Salt pans", "Baker"])
  tab.click("Clear")
  pick_valley(tab, 1)
  expect tab.is_disabled("Undo")
  pick_valley(tab, 4)
  tab.click("Undo")
  expect roads_traced(tab) == 3 and tally(tab) == [8, 1, 5, 2]

  tab.reload()
  pick_valley(tab, 4)
  expect stops_of(tab) == ["Diver", "Salt pans", "Baker"]
  for left in [2, 1, 0] {
    tab.click("Undo")
    expect roads_traced(tab) == left
  }

  expect tab.is_disabled("Undo")
}

test "a new road or a reload forgets what was cleared" {
  tab = open_tab("/")
  pick_valley(tab, 4)
  trace_through(tab, ["Diver", "Salt pans", "Baker"])
  tab.click("Clear")
  if each(false, true) {
    tab.reload()
    pick_valley(tab, 4)
  } else {
    trace_through(tab, ["Salt pans"])
    tab.click("Undo")
  }

  expect roads_traced(tab) == 0 and tab.is_disabled("Undo")
}

test "a hint, a tap that adds no road, and an erasure in another valley forget nothing" {
  tab = open_tab("/")
  trace_through(tab, over_the_hill)
  tab.double_click("Clear")
  tab.click("Hint")
  trace_through(tab, ["Stable", "Baker"])
  pick_valley(tab, 2)
  trace_through(tab, ["Diver"])
  tab.click("Clear")

  pick_valley(tab, 1)
  tab.click("Undo")
  expect roads_traced(tab) == 3 and marks_on(tab) == ["8 > 6"]
  pick_valley(tab, 2)
  tab.click("Undo")
  expect stops_of(tab) == ["Diver"]
}
