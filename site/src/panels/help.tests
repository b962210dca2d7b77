import test_tabs { css, open_tab }
import ../steps/reading { boxes_open }

test "the help gives each weight, and closes again" with test_tabs {
  tab = open_tab("/")
  tab.click("How to play")
  expect tab.texts(css(".scales li")) == [
    "Salt weighs 1",
    "A dry sponge weighs 1",
    "A damp sponge weighs 2",
    "A soaked sponge weighs 3",
  ]
  tab.click("Let's play")
  expect boxes_open(tab) == 0
}

test "the help explains the workshop by the names of its buttons" with test_tabs {
  tab = open_tab("/")
  tab.click("How to play")
  expect tab.texts(css(".help p b"))
    == ["Make your own", "Keep it", "Our valleys", "Copy link", "Rename"]
}
