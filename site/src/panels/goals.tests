import test_tabs { css, open_tab, wait }
import ../steps/playing { pick_valley, through_the_ford, trace_through, walk }
import ../steps/reading {
  boxes_open, carrots_won, roads_and_carrots, roads_traced, speech, where_milo_is,
}

with test_tabs

test "carrots are won by walking, and are still there after a reload" {
  tab = open_tab("/")
  trace_through(tab, through_the_ford)
  expect carrots_won(tab, within: ".picker") == 0
  walk(tab)
  expect tab.is_visible("Moral: A ducking can lighten a load.")
  expect carrots_won(tab, within: "dialog") == 3
  tab.click("Next valley")
  expect tab.is_visible("The same trick twice") and roads_traced(tab) == 0
  expect tab.texts(css(".goal")) == ["Fill every order", "Do it in just 4 roads"]
  tab.reload()
  expect tab.is_visible("The same trick twice") and carrots_won(tab, within: ".picker") == 3
}

test "carrots from different routes add up" {
  tab = open_tab("/")
  pick_valley(tab, 5)
  trace_through(tab, ["Salt mine", "Windmill", "Temple", "Baker"])
  expect tab.texts(css(".goal-list small")) == ["1 of 2", "4 roads", "3 salt"]
  trace_through(tab, ["Olive tree", "Salt pans", "Fishmonger"])
  walk(tab)
  expect tab.texts(css("dialog small")) == ["2 of 2", "7 roads", "5 salt"]
  expect tab.is_visible("A different route would win another carrot.")
  tab.click("Try another route")

  trace_through(tab, [
    "Salt pans", "Fishmonger", "Salt mine", "Stable", "Salt pans", "Olive tree", "Baker",
  ])
  walk(tab)
  expect not tab.is_visible("A different route would win another carrot.")
  tab.press("escape")
  expect carrots_won(tab, within: ".goals") == 3 and boxes_open(tab) == 0
}

test "a walk that leaves an order short wins nothing" {
  tab = open_tab("/")
  trace_through(tab, ["Salt pans", "Olive tree", "Salt pans", "Well", "Baker"])
  walk(tab)
  expect speech(tab) == "That's the end of the line, but the baker still wants 3 salt."
  expect carrots_won(tab) == 0
}

test "leaving a valley in the middle of a walk keeps its route, and wins nothing" {
  tab = open_tab("/")
  trace_through(tab, through_the_ford)
  tab.click("Set off")
  wait(3s)
  pick_valley(tab, 9)
  wait(5s)
  expect roads_and_carrots(tab) == (0, 0)
  trace_through(tab, ["Fishmonger", "Bathhouse", "Olive tree"])
  pick_valley(tab, 1)
  expect speech(tab) == "That fills every order. Let's set off!"
}

test "a damaged save starts afresh" {
  tab = open_tab("/")
  tab.store(:local, "progress", "hee-haw")
  tab.reload()
  expect tab.is_visible("The lucky slip")
}

test "Undo after Try another route brings back the route, with Milo at the stable" {
  tab = open_tab("/")
  at_home = where_milo_is(tab)
  trace_through(tab, through_the_ford)
  walk(tab)
  tab.click("Try another route")
  expect roads_traced(tab) == 0
  tab.click("Undo")
  expect roads_traced(tab) == 3 and where_milo_is(tab) == at_home
  expect boxes_open(tab) == 0 and carrots_won(tab, within: ".goals") == 3
}
