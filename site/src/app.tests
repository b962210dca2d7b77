import test_tabs { css, open_tab }
import ./steps/playing { click_each, trace_through, walk }
import ./steps/reading { carrots_won, is_celebrating, marks_on, place_names, speech, tally, title }

with test_tabs

test "the map posts each hill's limit and each ford's depth" {
  tab = open_tab("/")
  expect tab.texts(css(".sign .limit")) == ["6", "5"]
  expect tab.texts(css(".sign .depth")) == ["−3"]
}

test "each place is named, and says what it loads or wants" {
  tab = open_tab("/")
  expect place_names(tab) == ["Stable", "Salt pans", "Well", "Olive tree", "Baker"]
  expect tab.texts(css(".seller text")) == ["loads", "8"]
  expect tab.texts(css(".buyer text")) == ["wants", "5"]
}

test "muting is remembered" {
  tab = open_tab("/")
  tab.click("Mute")
  tab.reload()
  expect tab.attribute("Mute", "aria-pressed") == "true"
}

test "a toddler can't break it" {
  set_time_limit(120s)
  tab = open_tab("/")
  tab.set_frame_rate(4)
  tab.run_random_steps(150)
}

test "the example in README.md goes as it says" {
  tab = open_tab("/")
  trace_through(tab, ["Salt pans", "Well", "Baker"])
  expect title(tab) == "The lucky slip" and marks_on(tab) == ["8 > 6"]
  click_each(tab, ["Undo", "Undo"])
  trace_through(tab, ["Olive tree"])
  expect speech(tab).starts_with("The ford turns my load from 8 to 5.")
  trace_through(tab, ["Baker"])
  expect speech(tab) == "That fills every order. Let's set off!" and tally(tab) == [8, 0, 5, 3]
  walk(tab)
  expect is_celebrating(tab) and carrots_won(tab, within: "dialog") == 3
}
