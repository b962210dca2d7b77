// Going from one valley to another, and the surprise valley.
import test_tabs { css, open_tab, wait }
import ./steps/playing {
  finish_valleys, follow_hints, pick_valley, through_the_ford, trace_through, walk,
}
import ./steps/reading { carrots_won, roads_and_carrots, roads_traced, speech, stops_of, title }

with test_tabs

test "a surprise valley lasts until another is dealt, which has a blank line and no carrots" {
  tab = open_tab("/")
  pick_valley(tab, 10)
  signs = tab.texts(css(".sign"))
  follow_hints(tab)
  pick_valley(tab, 1)
  pick_valley(tab, 10)
  expect tab.texts(css(".sign")) == signs

  walk(tab)
  expect carrots_won(tab, within: ".picker") >= 2
  tab.click("Next valley")
  expect tab.texts(css(".sign")) != signs
  expect roads_and_carrots(tab) == (0, 0)

  follow_hints(tab)
  tab.click("Set off")
  tab.click("Shuffle again")
  expect roads_traced(tab) == 0 and tab.is_disabled("Set off")
}

test "each valley shows its own route, and Undo in one leaves the others alone" {
  tab = open_tab("/")
  trace_through(tab, ["Salt pans", "Olive tree"])
  pick_valley(tab, 2)
  trace_through(tab, ["Diver", "Windmill", "Temple"])
  pick_valley(tab, 1)
  expect stops_of(tab) == ["Salt pans", "Olive tree"]
  expect tab.texts(css(".diary .load")) == ["0", "8", "5"]
  tab.click("Undo")
  pick_valley(tab, 10)
  tab.click("Shuffle again")
  pick_valley(tab, 2)
  expect stops_of(tab) == ["Diver", "Windmill", "Temple"]
  expect tab.texts(css(".diary .load")) == ["0", "3", "3"]
  pick_valley(tab, 1)
  expect stops_of(tab) == ["Salt pans"]
}

test "a surprise valley and its carrots are still there after a reload" {
  tab = open_tab("/")
  pick_valley(tab, 10)
  signs = tab.texts(css(".sign"))
  follow_hints(tab)
  walk(tab)
  won = carrots_won(tab, within: ".picker")

  tab.reload()
  expect won >= 2 and carrots_won(tab, within: ".picker") == won
  pick_valley(tab, 10)
  expect tab.texts(css(".sign")) == signs
}

test "leaving a valley in the middle of a walk keeps its route, and wins nothing" {
  tab = open_tab("/")
  trace_through(tab, through_the_ford)
  tab.click("Set off")
  wait(3s)
  pick_valley(tab, 9)
  wait(5s)
  expect roads_and_carrots(tab) == (0, 0)
  trace_through(tab, ["Fishmonger", "Bathhouse", "Olive tree"])
  pick_valley(tab, 1)
  expect speech(tab) == "That fills every order. Let's set off!"
}

test "the last valley leads to the surprise one, and a finished story opens at its first valley" {
  set_time_limit(120s)
  tab = open_tab("/")
  finish_valleys(tab, 8)
  expect title(tab) == "The grand round"
  follow_hints(tab)
  walk(tab)
  tab.click("Next valley")
  expect title(tab) == "A surprise valley"
  tab.reload()
  expect title(tab) == "The lucky slip"
}
