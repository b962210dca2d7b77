import test_tabs { css, open_tab }

with test_tabs

test "the map posts each hill's limit and each ford's depth" {
  tab = open_tab("/")
  expect tab.texts(css(".sign .limit")) == ["6", "5"]
  expect tab.texts(css(".sign .depth")) == ["−3"]
}
