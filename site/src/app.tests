import test_tabs { css, open_tab }
import ./steps/reading { place_names }

with test_tabs

test "the map posts each hill's limit and each ford's depth" {
  tab = open_tab("/")
  expect tab.texts(css(".sign .limit")) == ["6", "5"]
  expect tab.texts(css(".sign .depth")) == ["−3"]
}

test "each place is named, and says what it loads or wants" {
  tab = open_tab("/")
  expect place_names(tab) == ["Stable", "Salt pans", "Well", "Olive tree", "Baker"]
  expect tab.texts(css(".seller text")) == ["loads", "8"]
  expect tab.texts(css(".buyer text")) == ["wants", "5"]
}

test "muting is remembered" {
  tab = open_tab("/")
  tab.click("Mute")
  tab.reload()
  expect tab.attribute("Mute", "aria-pressed") == "true"
}

test "a toddler can't break it" {
  set_time_limit(120s)
  tab = open_tab("/")
  tab.set_frame_rate(4)
  tab.run_random_steps(150)
}
