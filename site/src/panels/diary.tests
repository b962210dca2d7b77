import test_tabs { css, open_tab }
import ../steps/playing { pick_valley, trace_through }
import ../steps/reading { marks_on, stops_of }

with test_tabs

test "the strip follows a mixed load over a hill, through a ford and into the sun" {
  tab = open_tab("/")
  pick_valley(tab, 4)
  expect tab.is_visible("Trace a route, and its weight ribbon will unroll here.")
  trace_through(tab, ["Diver", "Salt pans", "Baker", "Well", "Windmill", "Bathhouse"])

  // In the ford, 8 salt and 4 dry sponges become 6 salt and 4 soaked ones, which weigh 18.
  expect tab.texts(css(".diary .load")) == ["0", "4", "12", "18", "13", "13", "9", "9"]
  expect stops_of(tab) == ["Diver", "Salt pans", "Baker", "Well", "Windmill", "Bathhouse"]
  expect tab.texts(css(".diary small"))
    == ["loads 4 sponges", "loads 8 salt", "gets 5 salt", "gets 4 sponges"]
  expect tab.count(css(".diary .band-water")) == 4

  // The limit of 9 is drawn half as high as the load of 18.
  expect tab.attribute(css("li:last-child .gate"), "d") == "M 34 66 v -24 h 32 V 66"
}

test "the strip ends where he sits, and a buyer's two orders are kept apart" {
  tab = open_tab("/")
  pick_valley(tab, 6)
  trace_through(tab, ["Salt mine", "Stable", "Inn", "Potter", "Baker"])
  expect stops_of(tab) == ["Salt mine", "Stable", "Inn", "Sits down!"]
  expect marks_on(tab) == ["7 > 6"]
  expect tab.texts(css(".buyer text")) == ["gets", "3/3", "0/1", "wants", "3", "wants", "3"]
  expect tab.count(css(".filled")) == 0
}
