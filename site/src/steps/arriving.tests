// Steps for doing something else while Milo is on his way to "All delivered!".
import test_tabs { BrowserTab, becomes_true, open_tab }
import ./playing { set_off, through_the_ford, trace_through }
import ./reading { carrots_won }
import ./shelving { open_kept, shelve }

// Keeps A and B, and sets off on a route that wins A's three carrots.
pub fn set_off_in_a() -> BrowserTab {
  tab = open_tab("/")
  shelve(tab, ["A", "B"])
  open_kept(tab, "A")
  trace_through(tab, through_the_ford)
  set_off(tab)
  tab
}

pub fn wait_for_arrival(tab: BrowserTab) {
  expect carrots_won(tab, within: ".goals") == 0
  expect becomes_true(1m, () => carrots_won(tab, within: ".goals") == 3)
}
