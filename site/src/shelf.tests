import test_tabs { css, open_tab }
import ./rules/samples { sent_code }
import ./steps/making { keep_as, keep_copy, keep_dry_feet, make_your_own, set_figure, verdict_of }
import ./steps/playing {
  click_each, follow_hints, over_the_hill, through_the_ford, trace_through, walk, win_by,
}
import ./steps/reading {
  all_stored, carrots_won, roads_and_carrots, roads_traced, speech, stops_of, tally, title,
}
import ./steps/shelving {
  dozen, names_on_shelf, open_kept, open_old_shelf, remove_kept, rename_kept, shelve,
  start_renaming,
}

with test_tabs

test "a kept valley has its own route and carrots, and the original is as it was" {
  set_time_limit(120s)
  tab = open_tab("/")
  trace_through(tab, ["Salt pans"])
  keep_dry_feet(tab)
  expect title(tab) == "Dry feet" and roads_and_carrots(tab) == (0, 0)
  expect tab.is_visible("Make your own")
  trace_through(tab, through_the_ford)
  walk(tab)
  expect carrots_won(tab, within: ".goals") == 2
  tab.click("Try another route")
  trace_through(tab, over_the_hill)
  walk(tab)
  expect carrots_won(tab, within: ".goals") == 3 and tally(tab) == [8, 3, 5, 0]

  tab.reload()
  expect tab.texts(css(".map .limit")) == ["6", "5"]
  expect roads_and_carrots(tab) == (1, 0)
  tab.click("Our valleys")
  expect carrots_won(tab, within: ".kept") == 3
  tab.click("Dry feet")
  expect tab.texts(css(".map .limit")) == ["8", "5"]
  expect stops_of(tab) == ["Salt pans", "Well", "Baker"]
}

test "a kept valley with no salt offers two carrots" {
  tab = open_tab("/")
  make_your_own(tab, 2)
  set_figure(tab, "Road between Well and Bathhouse", "Limit", 9)
  expect verdict_of(tab) == "It can be done! My quickest way takes 3 roads."
  tab.click("Keep it")
  expect tab.texts(css(".goal")) == ["Fill every order", "Do it in just 3 roads"]
  tab.click("Our valleys")
  expect tab.count(css(".kept .carrot")) == 2
}

test "following the hints wins all three carrots in a valley that takes 24 roads" {
  set_time_limit(120s)
  tab = open_tab("/")
  make_your_own(tab, 9)
  set_figure(tab, "Diver", "Sponges", 6)
  set_figure(tab, "Salt pans", "Salt", 11)
  tab.click("Road between Windmill and Temple")
  tab.click("Hill")
  tab.type("Limit", "4")
  expect verdict_of(tab).ends_with(" 24 roads, and my thriftiest has 8 salt dissolved.")
  tab.click("Keep it")
  follow_hints(tab)
  walk(tab)
  expect carrots_won(tab, within: ".goals") == 3
}

test "a name that's blank or too long can't be kept, and Milo says so" {
  tab = open_tab("/")
  make_your_own(tab, 2)
  tab.type("Name", each("", "  ", "1234567890123456789012345678901"))
  expect verdict_of(tab).ends_with("4 roads. Its name needs 1 to 30 characters.")
  expect tab.is_disabled("Keep it")
}

test "the same name and puzzle open the kept valley, and another name or puzzle starts afresh" {
  set_time_limit(120s)
  tab = open_tab("/")
  keep_dry_feet(tab)
  win_by(tab, over_the_hill)
  tab.click("Make your own")
  keep_as(tab, "Dry feet")
  expect roads_and_carrots(tab) == (3, 3)

  tab.click("Make your own")
  keep_as(tab, "Dry hooves")
  expect roads_and_carrots(tab) == (0, 0)
  keep_copy(tab, 1, "Dry feet")
  expect roads_and_carrots(tab) == (0, 0)
  expect names_on_shelf(tab) == ["Dry feet", "Dry hooves", "Dry feet"]
}

test "each kept valley has its own erasure, and Next valley goes along the shelf" {
  set_time_limit(120s)
  tab = open_tab("/")
  for name in ["Z", "A"] {
    keep_copy(tab, 1, name)
    expect tab.is_disabled("Undo")
    follow_hints(tab)
    tab.click("Clear")
  }

  open_kept(tab, "Z")
  for next in ["A", "A surprise valley"] {
    tab.click("Undo")
    walk(tab)
    tab.click("Next valley")
    expect title(tab) == next and roads_and_carrots(tab) == (0, 0)
  }
}

test "valleys that are kept and traced in two tabs are both kept, each with its route" {
  set_time_limit(120s)
  (one, other) = (open_tab("/"), open_tab("/"))
  keep_dry_feet(one)
  keep_copy(other, 2, "Soggy")
  trace_through(one, ["Salt pans"])
  trace_through(other, ["Diver", "Well"])
  expect names_on_shelf(one) == ["Dry feet", "Soggy"]
  one.reload()
  for i, name in ["Dry feet", "Soggy"] {
    open_kept(one, name)
    expect roads_traced(one) == i + 1
  }
}

test "a valley that the browser won't save opens unsaved, and its draft stays" {
  tab = open_tab("/")
  make_your_own(tab, 2)
  _ = verdict_of(tab)
  tab.set_storage_full(true)
  tab.click("Keep it")
  expect title(tab) == "My valley"
    and speech(tab) == "This valley isn't saved, but we can still play it."
  expect tab.is_visible("Back to the workshop") and names_on_shelf(tab) == []
}

test "removing asks first, and takes the route and carrots of that valley alone" {
  set_time_limit(120s)
  tab = open_tab("/")
  for name in ["Other", "Dry feet"] {
    keep_dry_feet(tab, name: name)
    win_by(tab, over_the_hill)
  }

  click_each(tab, ["Our valleys", "Remove Dry feet", "Cancel", "Close"])
  expect title(tab) == "Dry feet" and carrots_won(tab) == 3
  remove_kept(tab, "Dry feet")
  expect title(tab) == "The lucky slip" and names_on_shelf(tab) == ["Other"]
  if each(false, true) { tab.reload() }

  keep_dry_feet(tab)
  expect roads_and_carrots(tab) == (0, 0) and tab.is_disabled("Undo")
  open_kept(tab, "Other")
  expect roads_and_carrots(tab) == (3, 3)
}

test "a tab that's still playing a removed valley saves nothing of it" {
  set_time_limit(120s)
  (one, other) = (open_tab("/"), open_tab("/"))
  keep_dry_feet(one)
  trace_through(one, ["Salt pans"])
  remove_kept(other, "Dry feet")
  trace_through(one, ["Well", "Baker"])
  walk(one)
  one.click("Next valley")
  for slot in ["routes", "progress"] { expect one.stored(:local, slot)?.contains("code") != true }

  keep_dry_feet(other)
  open_kept(one, "Dry feet")
  expect roads_and_carrots(one) == (0, 0)
}

test "a thirteenth valley waits in the workshop until one is removed" {
  set_time_limit(120s)
  tab = open_tab("/")
  names = dozen + ["M"]
  for name in names { keep_copy(tab, 1, name) }

  expect speech(tab) == "The shelf is full. Please remove one from Our valleys. This one will wait!"
  expect names_on_shelf(tab) == dozen
  open_kept(tab, "B")
  follow_hints(tab)
  walk(tab)
  tab.press("escape")

  remove_kept(tab, "A")
  tab.click("Back to the workshop")
  expect verdict_of(tab).starts_with("It can be done!")
  tab.click("Keep it")
  for _ in 0..2 {
    expect names_on_shelf(tab) == names[1..]
    for name in names[1..] {
      open_kept(tab, name)
      expect roads_and_carrots(tab) == (if name == "B" { (3, 3) } else { (0, 0) })
    }

    tab.reload()
  }
}

test "a valley that was kept before there was renaming opens with its route and carrot" {
  tab = open_old_shelf()
  if each(false, true) { tab.visit("/#{sent_code}") } else { open_kept(tab, "Dry feet") }

  expect stops_of(tab) == ["Salt pans", "Well"] and carrots_won(tab) == 1
  expect title(tab) == "Dry feet" and names_on_shelf(tab) == ["Dry feet"]
}

test "it keeps them when it's renamed, which leaves all else that's saved as it was" {
  tab = open_old_shelf()
  make_your_own(tab, 2)
  before = all_stored(tab)
  rename_kept(tab, 1, "Dry hooves")
  expect before.size == 4 and before.all(((key, text)) => tab.stored(:local, key) == text)
  tab.reload()
  open_kept(tab, "Dry hooves")
  expect stops_of(tab) == ["Salt pans", "Well"] and carrots_won(tab) == 1
}

test "a renamed valley is found by its new name, and its old name makes another valley" {
  set_time_limit(120s)
  tab = open_old_shelf()
  rename_kept(tab, 1, "Dry hooves")
  keep_dry_feet(tab)
  expect title(tab) == "Dry feet" and roads_and_carrots(tab) == (0, 0)
  trace_through(tab, ["Salt pans"])
  keep_dry_feet(tab, name: "Dry hooves")
  expect roads_and_carrots(tab) == (2, 1)
  tab.reload()
  expect names_on_shelf(tab) == ["Dry hooves", "Dry feet"]
  open_kept(tab, "Dry feet")
  expect roads_and_carrots(tab) == (1, 0)
}

test "two valleys with the same name and puzzle each keep their own route and carrots" {
  set_time_limit(120s)
  tab = open_old_shelf()
  keep_dry_feet(tab, name: "Twin")
  trace_through(tab, ["Salt pans"])
  rename_kept(tab, 2, "Dry feet")
  tab.reload()
  tab.visit("/#{sent_code}")
  expect names_on_shelf(tab) == ["Dry feet", "Dry feet"]
  expect roads_and_carrots(tab) == (2, 1)

  click_each(tab, ["Our valleys", css("li:first-child > .icon"), "Remove", css(".kept")])
  expect title(tab) == "Dry feet" and roads_and_carrots(tab) == (1, 0)
}

test "a renamed valley that's removed in another tab keeps its name, and its route to itself" {
  set_time_limit(120s)
  (one, other) = (open_old_shelf(), open_tab("/"))
  open_kept(one, "Dry feet")
  rename_kept(other, 1, "Gone")
  start_renaming(one, 1)
  remove_kept(other, "Gone")
  expect one.count(css(".renaming")) == 0
  one.click("Close")
  expect not other.stored_keys(:local).any(it => it.contains(sent_code))

  other.reload()
  keep_dry_feet(other)
  trace_through(one, ["Baker"])
  expect title(one) == "Gone" and one.is_visible("It isn't saved.") and roads_traced(one) == 3
  open_kept(one, "Dry feet")
  expect title(one) == "Dry feet" and roads_traced(one) == 0
}

test "a rename doesn't bring back a valley whose removal this tab missed" {
  tab = open_old_shelf()
  start_renaming(tab, 1)
  tab.type("New name", "Ghost")
  tab.store(:local, "kept/{sent_code}", none, is_heard: false)
  tab.click("Save")
  expect tab.texts(css(".shelf small")) == ["0 of 12"] and tab.count(css(".renaming")) == 0
  expect not tab.stored_keys(:local).any(it => it.contains(sent_code))
}

test "a name that was saved in the instant of a removal isn't given to a new valley" {
  tab = open_tab("/")
  tab.store(:local, "name/{sent_code}", "Ghost")
  tab.visit("/#{sent_code}")
  expect title(tab) == "Dry feet" and names_on_shelf(tab) == ["Dry feet"]
}

test "tabs that rename at once keep each other's names, and the later name of one valley stands" {
  tabs = [open_tab("/"), open_tab("/"), open_tab("/")]
  shelve(tabs[0], ["A", "B"])
  for i, tab in tabs {
    start_renaming(tab, 1 + i % 2)
    tab.type("New name", "By {i}")
  }

  for tab in tabs { tab.click("Save") }
  for tab in tabs { expect tab.texts(css(".kept")) == ["By 2", "By 1"] }
}
