import test_tabs { css, open_tab }
import ./rules/samples { sent_code }
import ./steps/making { keep_as, keep_copy, keep_dry_feet, make_your_own, set_figure, verdict_of }
import ./steps/playing {
  click_each, follow_hints, over_the_hill, through_the_ford, trace_through, walk, win_by,
}
import ./steps/reading {
  carrots_won, roads_and_carrots, roads_traced, speech, stops_of, tally, title,
}
import ./steps/shelving { dozen, names_on_shelf, open_kept, open_old_shelf, remove_kept }

with test_tabs

test "a kept valley has its own route and carrots, and the original is as it was" {
  tab = open_tab("/")
  trace_through(tab, ["Salt pans"])
  keep_dry_feet(tab)
  expect title(tab) == "Dry feet" and roads_and_carrots(tab) == (0, 0)
  expect tab.is_visible("Make your own")
  trace_through(tab, through_the_ford)
  walk(tab)
  expect carrots_won(tab, within: ".goals") == 2
  tab.click("Try another route")
  trace_through(tab, over_the_hill)
  walk(tab)
  expect carrots_won(tab, within: ".goals") == 3 and tally(tab) == [8, 3, 5, 0]

  tab.reload()
  expect tab.texts(css(".map .limit")) == ["6", "5"]
  expect roads_and_carrots(tab) == (1, 0)
  tab.click("Our valleys")
  expect carrots_won(tab, within: ".kept") == 3
  tab.click("Dry feet")
  expect tab.texts(css(".map .limit")) == ["8", "5"]
  expect stops_of(tab) == ["Salt pans", "Well", "Baker"]
}

test "a kept valley with no salt offers two carrots" {
  tab = open_tab("/")
  make_your_own(tab, 2)
  set_figure(tab, "Road between Well and Bathhouse", "Limit", 9)
  expect verdict_of(tab) == "It can be done! My quickest way takes 3 roads."
  tab.click("Keep it")
  expect tab.texts(css(".goal")) == ["Fill every order", "Do it in just 3 roads"]
  tab.click("Our valleys")
  expect tab.count(css(".kept .carrot")) == 2
}

test "the same name and puzzle open the kept valley, and another name or puzzle starts afresh" {
  tab = open_tab("/")
  keep_dry_feet(tab)
  win_by(tab, over_the_hill)
  tab.click("Make your own")
  keep_as(tab, "Dry feet")
  expect roads_and_carrots(tab) == (3, 3)

  tab.click("Make your own")
  keep_as(tab, "Dry hooves")
  expect roads_and_carrots(tab) == (0, 0)
  keep_copy(tab, 1, "Dry feet")
  expect roads_and_carrots(tab) == (0, 0)
  expect names_on_shelf(tab) == ["Dry feet", "Dry hooves", "Dry feet"]
}

test "valleys that are kept and traced in two tabs are both kept, each with its route" {
  (one, other) = (open_tab("/"), open_tab("/"))
  keep_dry_feet(one)
  keep_copy(other, 2, "Soggy")
  trace_through(one, ["Salt pans"])
  trace_through(other, ["Diver", "Well"])
  expect names_on_shelf(one) == ["Dry feet", "Soggy"]
  one.reload()
  for i, name in ["Dry feet", "Soggy"] {
    open_kept(one, name)
    expect roads_traced(one) == i + 1
  }
}

test "removing asks first, and takes the route and carrots of that valley alone" {
  tab = open_tab("/")
  for name in ["Other", "Dry feet"] {
    keep_dry_feet(tab, name: name)
    win_by(tab, over_the_hill)
  }

  click_each(tab, ["Our valleys", "Remove Dry feet", "Cancel", "Close"])
  expect title(tab) == "Dry feet" and carrots_won(tab) == 3
  remove_kept(tab, "Dry feet")
  expect title(tab) == "The lucky slip" and names_on_shelf(tab) == ["Other"]
  if each(false, true) { tab.reload() }

  keep_dry_feet(tab)
  expect roads_and_carrots(tab) == (0, 0) and tab.is_disabled("Undo")
  open_kept(tab, "Other")
  expect roads_and_carrots(tab) == (3, 3)
}

test "a thirteenth valley waits in the workshop until one is removed" {
  set_time_limit(120s)
  tab = open_tab("/")
  names = dozen + ["M"]
  for name in names { keep_copy(tab, 1, name) }

  expect speech(tab) == "The shelf is full. Please remove one from Our valleys. This one will wait!"
  expect names_on_shelf(tab) == dozen
  open_kept(tab, "B")
  follow_hints(tab)
  walk(tab)
  tab.press("escape")

  remove_kept(tab, "A")
  tab.click("Back to the workshop")
  expect verdict_of(tab).starts_with("It can be done!")
  tab.click("Keep it")
  for _ in 0..2 {
    expect names_on_shelf(tab) == names[1..]
    for name in names[1..] {
      open_kept(tab, name)
      expect roads_and_carrots(tab) == (if name == "B" { (3, 3) } else { (0, 0) })
    }

    tab.reload()
  }
}

test "a valley that was kept before there was renaming opens with its route and carrot" {
  tab = open_old_shelf()
  if each(false, true) { tab.visit("/#{sent_code}") } else { open_kept(tab, "Dry feet") }

  expect stops_of(tab) == ["Salt pans", "Well"] and carrots_won(tab) == 1
  expect title(tab) == "Dry feet" and names_on_shelf(tab) == ["Dry feet"]
}
