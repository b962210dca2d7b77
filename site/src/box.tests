// What holds for every box: the help, the shelf, a link, "All delivered!" and the questions.
import test_tabs { BrowserTab, css, open_tab, role, wait }
import ./playing { pick_valley, roads_traced, trace_through }
import ./rules/point { Point }

with test_tabs

// Presses a point of the window, whatever is there.
fn press_at(tab: BrowserTab, at: Point, by_touch: Bool, held: Duration = 50ms) {
  front = css(if tab.count(css("dialog")) == 0 { "html" } else { "dialog" })
  corner = tab.bounding_box(front)
  if by_touch {
    tab.finger_down(front, at.x - corner.x, at.y - corner.y)
    wait(held)
    tab.finger_up()
  } else {
    tab.point_at(front, at.x - corner.x, at.y - corner.y)
    tab.pointer_down()
    wait(held)
    tab.pointer_up()
  }

  wait(100ms)
}

fn middle_of(tab: BrowserTab, target: Str) -> Point {
  box = tab.bounding_box(target)
  Point(box.x + box.width / 2.0, box.y + box.height / 2.0)
}

test "a double tap outside How to play traces no road, so Undo brings back a cleared route" {
  set_time_limit(120s)
  tab = open_tab("/")
  by_touch = each(false, true)
  if by_touch { tab.resize(1024, 768) }

  pick_valley(tab, 4)
  trace_through(tab, ["Salt pans", "Baker", "Well"])
  tab.click("Clear")
  diver = middle_of(tab, role(:button, "Diver"))
  tab.click("How to play")
  for _ in 0..2 { press_at(tab, diver, by_touch) }

  expect tab.count(css("dialog")) == 0 and roads_traced(tab) == 0
  tab.click("Undo")
  expect roads_traced(tab) == 3 and tab.texts(css(".tally b")) == ["8", "1", "5", "2"]
}

test "a double tap on the shelf's Close traces no road to the harbor, and a later tap does" {
  set_time_limit(120s)
  tab = open_tab("/")
  tab.resize(375, 667)
  pick_valley(tab, 6)
  trace_through(tab, ["Salt mine"])
  opener = tab.bounding_box("Our valleys")
  tab.scroll_by(css(".speech"), 0.0, opener.y + opener.height - 667.0)
  wait(1s)
  tab.tap("Our valleys")
  wait(1s)
  close = middle_of(tab, "Close")
  for _ in 0..2 { press_at(tab, close, true) }

  expect tab.count(css("dialog")) == 0 and roads_traced(tab) == 1
  wait(1s)
  press_at(tab, close, true)
  expect tab.texts(css(".diary b")) == ["Salt mine", "Harbor"]
}
