import test_tabs { BrowserTab, css, open_tab, role }
import ../playing { pick_valley, roads_traced, trace_through }

with test_tabs

test "turning a phone upright keeps the route, and it can be dragged on across the tall map" {
  tab = open_tab("/")
  trace_through(tab, ["Salt pans"])
  tab.resize(390, 900)
  expect tab.attribute(css(".map"), "viewBox") == "0 0 620 1000"
  tab.finger_down(role(:button, "Salt pans"), 30.0, 30.0)
  tab.finger_move(css(".map"), 480.0, 630.0)
  tab.finger_up()
  expect roads_traced(tab) == 2 and tab.texts(css(".map .weight")) == ["8", "5"]
}

test "the page fits phones and tablets" {
  tab = open_tab("/")
  pick_valley(tab, 9)
  trace_through(tab, ["Baker", "Salt mine", "Diver", "Inn", "Salt pans"])
  for width in [320, 390, 768, 1024] {
    tab.resize(width, 800)
    expect not tab.overflows_horizontally(css("html"))
  }
}

fn is_focus_in_sight(tab: BrowserTab) -> Bool {
  focus = tab.bounding_box(css(":focus"))
  focus.y >= 0.0 and not focus.overlaps(tab.bounding_box(css(".controls")))
}

test "in a narrow window, tabbing to the baker brings him out from under the controls" {
  tab = open_tab("/")
  tab.resize(390, 800)
  tab.press_in(role(:button, "Olive tree"), "tab")
  expect tab.is_focused(role(:button, "Baker")) and is_focus_in_sight(tab)
}

test "every place that Tab reaches is in sight, in any valley and any narrow window" {
  set_time_limit(120s)
  tab = open_tab("/")
  (width, height) = each((320, 568), (390, 664), (580, 900))
  tab.resize(width, height)
  for number in 1..=9 {
    pick_valley(tab, number)
    tab.focus(role(:button, "Stable"))
    for name in tab.texts(css(".map .name"))[1..] {
      tab.press("tab")
      expect tab.is_focused(role(:button, name)) and is_focus_in_sight(tab)
    }
  }
}
