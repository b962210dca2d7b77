import test_tabs { BrowserTab, css, open_tab }
import ../playing { pick_valley, roads_traced, speech, trace_through, walk }

with test_tabs

fn follow_hints(tab: BrowserTab) {
  names = tab.texts(css(".map .name"))
  loop {
    tab.click("Hint")
    advice = speech(tab)
    name = names.first_where(it => advice.contains("try the {it.lower_ascii()} next")) else return
    trace_through(tab, [name])
  }
}

test "a surprise valley lasts until another is dealt, which has a blank line and no carrots" {
  set_time_limit(120s)
  tab = open_tab("/")
  pick_valley(tab, 10)
  signs = tab.texts(css(".sign"))
  follow_hints(tab)
  pick_valley(tab, 1)
  pick_valley(tab, 10)
  expect tab.texts(css(".sign")) == signs

  walk(tab)
  expect tab.count(css(".picker .won")) >= 2
  tab.click("Next valley")
  expect tab.texts(css(".sign")) != signs
  expect roads_traced(tab) == 0 and tab.count(css(".won")) == 0

  follow_hints(tab)
  tab.click("Set off")
  tab.click("Shuffle again")
  expect roads_traced(tab) == 0 and tab.is_disabled("Set off")
}
