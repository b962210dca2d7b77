import test_tabs { css, open_tab }
import ../steps/playing { pick_valley, through_the_ford, trace_through, walk }
import ../steps/reading { boxes_open, carrots_won, roads_traced, speech }

with test_tabs

test "carrots are won by walking, and are still there after a reload" {
  tab = open_tab("/")
  trace_through(tab, through_the_ford)
  expect carrots_won(tab, within: ".picker") == 0
  walk(tab)
  expect tab.is_visible("Moral: A ducking can lighten a load.")
  expect carrots_won(tab, within: "dialog") == 3
  tab.click("Next valley")
  expect tab.is_visible("The same trick twice") and roads_traced(tab) == 0
  expect tab.texts(css(".goal")) == ["Fill every order", "Do it in just 4 roads"]
  tab.reload()
  expect tab.is_visible("The same trick twice") and carrots_won(tab, within: ".picker") == 3
}

test "carrots from different routes add up" {
  tab = open_tab("/")
  pick_valley(tab, 5)
  trace_through(tab, ["Salt mine", "Windmill", "Temple", "Baker"])
  expect tab.texts(css(".goal-list small")) == ["1 of 2", "4 roads", "3 salt"]
  trace_through(tab, ["Olive tree", "Salt pans", "Fishmonger"])
  walk(tab)
  expect tab.texts(css("dialog small")) == ["2 of 2", "7 roads", "5 salt"]
  expect tab.is_visible("A different route would win another carrot.")
  tab.click("Try another route")

  trace_through(tab, [
    "Salt pans", "Fishmonger", "Salt mine", "Stable", "Salt pans", "Olive tree", "Baker",
  ])
  walk(tab)
  expect not tab.is_visible("A different route would win another carrot.")
  tab.press("escape")
  expect carrots_won(tab, within: ".goals") == 3 and boxes_open(tab) == 0
}

test "a walk that leaves an order short wins nothing" {
  tab = open_tab("/")
  trace_through(tab, ["Salt pans", "Olive tree", "Salt pans", "Well", "Baker"])
  walk(tab)
  expect speech(tab) == "That's the end of the line, but the baker still wants 3 salt."
  expect carrots_won(tab) == 0
}
