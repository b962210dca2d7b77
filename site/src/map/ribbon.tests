import test_tabs { css, open_tab }
import ../playing { trace_through }

with test_tabs

test "the ribbon gives the weight on each side of a ford, for the latest crossing each way" {
  tab = open_tab("/")
  trace_through(tab, ["Salt pans", "Olive tree"])
  expect tab.texts(css(".map .weight")) == ["8", "5"]
  expect tab.count(css(".map .band-salt")) == 1 and tab.count(css(".map .band")) == 1
  trace_through(tab, ["Salt pans", "Olive tree"])
  expect tab.texts(css(".map .weight")) == ["2", "0", "5", "2"]
}
