// The two questions, "Throw away this draft?" and "Remove …?", when they're left open in one tab
// while work goes on in another.
import test_tabs { BrowserTab, css, open_tab }
import ./playing {
  keep_as, make_your_own, remove_kept, rename_kept, set_figure, trace_through, walk,
}

with test_tabs

fn is_asking(tab: BrowserTab) -> Bool { tab.count(css("dialog.confirm")) == 1 }

test "the question about a draft closes when another tab keeps or changes it" {
  set_time_limit(120s)
  (one, other) = (open_tab("/"), open_tab("/"))
  one.click("Make your own")
  one.click("Throw it away")
  other.click("Back to the workshop")
  expect is_asking(one)
  keep_as(other, "My valley")
  expect not is_asking(one)

  make_your_own(other, 6)
  other.type("Name", "New one")
  one.click("Back to the workshop")
  one.click("Throw it away")
  expect is_asking(one)
  set_figure(other, "Road between Inn and Well", "Limit", 19)
  expect not is_asking(one)
  for tab in [one, other] {
    expect tab.value("Name") == "New one" and tab.texts(css(".map .limit"))[0] == "19"
  }

  one.click("Throw it away")
  one.click("Throw away")
  for tab in [one, other] { expect tab.is_visible("Make your own") }
}

test "a forgotten question doesn't remove a newer valley that began with the same name" {
  set_time_limit(120s)
  (one, other) = (open_tab("/"), open_tab("/"))
  make_your_own(one, 1)
  keep_as(one, "My valley")
  one.click("Our valleys")
  one.click("Remove My valley")
  expect is_asking(one)

  remove_kept(other, "My valley")
  make_your_own(other, 1)
  keep_as(other, "My valley")
  trace_through(other, ["Salt pans", "Olive tree", "Baker"])
  walk(other)
  other.press("escape")
  rename_kept(other, 1, "Best one")
  expect not is_asking(one)
  for tab in [one, other] {
    tab.reload()
    tab.click("Our valleys")
    expect tab.texts(css(".kept")) == ["Best one"] and tab.count(css(".kept .won")) == 3
  }
}
