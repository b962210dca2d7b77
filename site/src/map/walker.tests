import test_tabs { css, open_tab, wait }
import ../steps/playing { over_the_hill, pick_valley, through_the_ford, trace_through, walk }
import ../steps/reading { marks_on, roads_traced, speech, where_milo_is }

with test_tabs

test "he sits on the very spot that was marked before he set off" {
  tab = open_tab("/")
  trace_through(tab, ["Salt pans", "Well"])
  expect tab.count(css(".sitting-mark")) == 0
  trace_through(tab, ["Baker", "Olive tree"])
  expect marks_on(tab) == ["8 > 6"]
  expect tab.count(css(".unwalked")) == 1
  expect tab.texts(css(".buyer text")) == ["wants", "5"]

  // This is 27% of the way from the well to the baker, where the road bends 7 to the right.
  mark = tab.attribute(css(".sitting-mark"), "transform")
  expect mark == "translate(681.8 174.4)"
  expect tab.attribute(css(".sitting-ring"), "transform") == mark

  walk(tab)
  expect where_milo_is(tab) == mark and tab.count(css(".milo .donkey-sitting")) == 1
  expect speech(tab).starts_with("Hee-haw! I'm carrying 8, and the sign says 6.")
}

test "he climbs a hill whose limit equals his load, and the buyer gets it only when he arrives" {
  tab = open_tab("/")
  trace_through(tab, through_the_ford)
  expect tab.count(css(".sitting-mark")) == 0
  tab.click("Set off")
  wait(4s)
  expect tab.texts(css(".buyer text")) == ["wants", "5"]
  wait(2s)
  expect tab.texts(css(".buyer.filled text")) == ["gets", "5/5"]
}

test "the route can't be changed under his feet, and Stop sends him home with it intact" {
  tab = open_tab("/")
  expect tab.is_disabled("Set off")
  at_home = where_milo_is(tab)
  trace_through(tab, ["Salt pans", "Well"])
  tab.click("Set off")
  wait(1s)
  trace_through(tab, ["Baker"])
  expect where_milo_is(tab) != at_home and tab.is_disabled("Undo")
  tab.click("Stop")
  wait(1s)
  expect where_milo_is(tab) == at_home and roads_traced(tab) == 2
}

test "after a walk he can go again, and changing the route sends him home" {
  tab = open_tab("/")
  at_home = where_milo_is(tab)
  trace_through(tab, over_the_hill)
  walk(tab)
  walk(tab)
  expect tab.count(css(".milo .donkey-sitting")) == 1
  tab.click(each("Undo", "Clear"))
  expect where_milo_is(tab) == at_home and tab.count(css(".sitting-mark")) == 0
}

test "he splashes only in a ford" {
  tab = open_tab("/")
  trace_through(tab, ["Salt pans", "Olive tree"])
  tab.click("Set off")
  wait(700ms)
  expect tab.count(css(".splash")) == 0
  wait(1400ms)
  expect tab.count(css(".splash")) == 1
}

test "the sponges on his back are the ones that he has at that moment" {
  tab = open_tab("/")
  pick_valley(tab, 3)
  trace_through(tab, ["Harbor", "Olive tree", "Windmill"])
  expect tab.count(css(".milo .sponge-damp")) == 0
  tab.click("Set off")
  wait(1600ms)
  expect tab.count(css(".milo .sponge-dry")) == 3
  wait(1s)
  expect tab.count(css(".milo .sponge-soaked")) == 3
  wait(1400ms)
  expect tab.count(css(".milo .sponge-damp")) == 3
}

test "a tap or a hint sends him home from his hill, and his remark lasts until the valley changes" {
  tab = open_tab("/")
  at_home = where_milo_is(tab)
  trace_through(tab, over_the_hill)
  walk(tab)
  seated = (where_milo_is(tab), speech(tab), 3)
  trace_through(tab, ["Baker"])
  expect seated.0 != at_home and (where_milo_is(tab), speech(tab), roads_traced(tab)) == seated

  trace_through(tab, ["Olive tree"])
  expect where_milo_is(tab) == at_home and roads_traced(tab) == 3
  expect speech(tab)
    == "I'd sit down at the hill before the baker. Undo will let you find another way."

  walk(tab)
  tab.click("Hint")
  hint = "To fill every order, you'll have to undo 1 road."
  expect where_milo_is(tab) == at_home and speech(tab) == hint and roads_traced(tab) == 3
  pick_valley(tab, 1)
  expect speech(tab) == hint
  for number in [2, 1] { pick_valley(tab, number) }

  expect roads_traced(tab) == 3
  expect speech(tab)
    == "I'd be carrying 8 at the hill before the baker, and its sign says 6. I'll sit down there!"
}
