import test_tabs { css, open_tab }

test "the help gives each weight, and closes again" with test_tabs {
  tab = open_tab("/")
  tab.click("How to play")
  expect tab.texts(css(".scales li")) == [
    "Salt weighs 1",
    "A dry sponge weighs 1",
    "A damp sponge weighs 2",
    "A soaked sponge weighs 3",
  ]
  tab.click("Let's play")
  expect tab.count(css("dialog")) == 0
}
