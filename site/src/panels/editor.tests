import test_tabs { BrowserTab, css, open_tab, role }
import ../steps/making { make_your_own, set_figure, throw_draft_away, turn_into, verdict_of }
import ../steps/playing { pick_valley, press_each }
import ../steps/reading { place_names }

with test_tabs

const ford = "Road between Salt pans and Olive tree"
const no_route = "No route of 24 roads or fewer fills every order."

fn objection(tab: BrowserTab) -> Text {
  expect tab.is_disabled("Keep it")
  said = verdict_of(tab)
  expect tab.is_disabled("Keep it")
  said
}

test "Milo checks each change, and the draft survives a look elsewhere and a reload" {
  tab = open_tab("/")
  make_your_own(tab, 1)
  set_figure(tab, "Baker", "Salt", 9)
  set_figure(tab, "Baker", "Sponges", 1)
  expect objection(tab) == "Too little salt is on offer. Buyers want 9, and sellers load 8."
  set_figure(tab, "Baker", "Salt", 6)
  expect objection(tab) == "Too few sponges are on offer. Buyers want 1, and sellers load 0."
  set_figure(tab, "Baker", "Sponges", 0)
  expect objection(tab) == no_route
  set_figure(tab, ford, "Salt that this ford dissolves", 2)
  expect objection(tab) == no_route
  set_figure(tab, ford, "Salt that this ford dissolves", 1)
  expect verdict_of(tab).ends_with(" 5 roads, and my thriftiest has 2 salt dissolved.")
  tab.click("Undo")
  expect tab.value("Salt that this ford dissolves") == "2" and objection(tab) == no_route

  pick_valley(tab, 3)
  tab.reload()
  expect tab.texts(css(".depth, .buyer .amount")) == ["−3", "5"]
  tab.click("Back to the workshop")
  expect tab.texts(css(".depth, .buyer .amount")) == ["−2", "6"] and objection(tab) == no_route
}

test "the baker and the bathhouse swap, with their orders" {
  tab = open_tab("/")
  make_your_own(tab, 4)
  turn_into(tab, "Baker", "Bathhouse")
  expect place_names(tab)[3..6] == ["Bathhouse", "Well", "Baker"]
  expect tab.attribute(role(:button, "Baker"), "aria-description") == "Wants 5 salt."
  expect (tab.value("Salt"), tab.value("Sponges")) == ("0", "4")
  expect verdict_of(tab).ends_with(" 4 roads, and my thriftiest has 2 salt dissolved.")
}

test "with the baker gone, nobody is buying" {
  tab = open_tab("/")
  make_your_own(tab, 1)
  turn_into(tab, "Baker", "Temple")
  expect objection(tab) == "Nobody is buying, so I've nothing to deliver."
}

test "the last valley has no room for another seller or buyer" {
  tab = open_tab("/")
  make_your_own(tab, 9)
  turn_into(tab, "Windmill", "Well")
  expect place_names(tab)[1] == "Well"
  tab.click("Place")
  expect tab.count(role(:option)) == 13
  expect tab.texts(css("[role=option]:disabled"))
    == ["Harbor (three sellers at most)", "Potter (four buyers at most)"]
}

test "each figure offers its whole range and no more, and the stable can't be picked" {
  tab = open_tab("/")
  make_your_own(tab, 4)
  (part, figures) = each(
    ("Salt pans", "1 2 3 4 5 6 7 8 9 10 11 12"),
    ("Diver", "1 2 3 4 5 6"),
    ("Baker", "1 2 3 4 5 6 7 8 9 0 1 2 3 4 5 6"),
    ("Bathhouse", "0 1 2 3 4 5 6 7 8 9 1 2 3 4 5 6"),
    ("Road between Diver and Well", "1 2 3 4 5 6 7 8 9"),
    ("Road between Baker and Bathhouse", "1 2 3 4 5 6 7 8 9 10 11 12 13 14 15 16 17 18 19 20"),
  )
  tab.click(role(:button, part))
  expect tab.texts(css("option")).join(" ") == figures
  expect tab.count(role(:button, "Stable")) == 0
}

test "Undo takes back the map's changes one by one, and leaves the name" {
  tab = open_tab("/")
  make_your_own(tab, 1)
  tab.click("Road between Stable and Salt pans")
  for kind in ["Sunny", "Sunny", "Hill"] { tab.click(kind) }

  tab.type("Limit", "20")
  tab.click("Hill")
  tab.type("Name", "Steep")
  pick_valley(tab, 2)
  tab.click("Back to the workshop")
  expect tab.texts(css(".limit")) == ["20", "6", "5"]
  for kind in ["Hill", "Sunny", "Lane"] {
    tab.click("Undo")
    expect tab.texts(css(".kinds [aria-pressed=true]")) == [kind]
  }

  expect tab.is_disabled("Undo") and tab.value("Name") == "Steep"
}

test "the keyboard goes from a road to its controls, and back" {
  tab = open_tab("/")
  make_your_own(tab, 1)
  tab.press_in(role(:button, "Baker"), "tab")
  press_each(tab, ["enter", "tab", "tab", "enter", "escape"])
  expect tab.texts(css(".limit")) == ["6", "6", "5"]
  expect tab.is_focused("Road between Stable and Salt pans")
  press_each(tab, ["shift+tab", "enter", "enter", "down", "enter"])
  expect place_names(tab).last() == "Fishmonger"
}

test "two tabs share the draft, and neither's Undo erases the other's work" {
  (one, other) = (open_tab("/"), open_tab("/"))
  make_your_own(one, 9)
  set_figure(one, "Fishmonger", "Salt", 1)
  other.click("Back to the workshop")
  set_figure(other, "Baker", "Salt", 3)
  expect one.texts(css(".buyer .amount")) == ["3", "2", "3", "1", "2"] and one.is_disabled("Undo")

  throw_draft_away(other)
  other.click("Make your own")
  expect one.is_visible("The grand round")
  one.click("Back to the workshop")
  expect one.is_visible("Tap a road or a place to change it.")
}

test "a finger can pick a long road away from its middle, and a place by its tag" {
  tab = open_tab("/")
  make_your_own(tab, 6)
  (x, y, part) = each((380.0, 104.0, "Road between Inn and Potter"), (200.0, 34.0, "Inn"))
  tab.finger_down(css(".map"), x, y)
  tab.finger_up()
  expect tab.name_of(css(".picking > [aria-pressed=true]")) == part
}
