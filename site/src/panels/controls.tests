import test_tabs { css, open_tab }
import ../playing { speech, trace_through, walk }

with test_tabs

test "a hint names a place and points at it, until the route changes" {
  tab = open_tab("/")
  trace_through(tab, ["Salt pans"])
  tab.click("Hint")
  expect speech(tab) == "To fill every order, try the olive tree next."
  expect tab.attribute(css(".hinted"), "cx") == "630"
  trace_through(tab, ["Well", "Baker"])
  expect tab.count(css(".hinted")) == 0
  tab.click("Hint")
  expect speech(tab) == "To fill every order, you'll have to undo 1 road."
}

test "a hint aims for a carrot that hasn't been won yet" {
  tab = open_tab("/")
  trace_through(tab, ["Salt pans", "Stable", "Salt pans", "Olive tree", "Baker"])
  walk(tab)
  tab.press("escape")
  tab.click("Hint")
  expect speech(tab) == "To do it in just 3 roads, you'll have to undo 4 roads."
}

test "he warns when too much salt has dissolved" {
  tab = open_tab("/")
  trace_through(tab, ["Salt pans", "Olive tree", "Salt pans"])
  expect speech(tab) == "Oh dear. With 6 salt dissolved, there won't be enough to go round."
}

test "a double click on Set off doesn't stop him again" {
  tab = open_tab("/")
  trace_through(tab, ["Salt pans"])
  tab.double_click("Set off")
  expect tab.is_visible("Stop")
}
