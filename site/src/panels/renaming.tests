import test_tabs { BrowserTab, css, open_tab }
import ../rules/samples { busiest, made_from, sent_code }
import ../steps/making { keep_as, keep_copy, keep_dry_feet, make_your_own }
import ../steps/phones { phones }
import ../steps/playing {
  click_each, over_the_hill, pick_valley, press_each, through_the_ford, trace_through, walk, win_by,
}
import ../steps/reading {
  all_stored, boxes_open, carrots_won, map_words, place_names, roads_and_carrots, roads_traced,
  speech, stops_of, tally, title,
}
import ../steps/shelving {
  copy_link, dozen, link_to_gift, names_on_shelf, open_kept, open_old_shelf, open_row, remove_kept,
  rename_kept, shelve, start_renaming,
}

with test_tabs

fn notice(tab: BrowserTab) -> Text { tab.texts(css(".renaming [role=status]")).join("") }

fn is_back_at_shelf(tab: BrowserTab) -> Bool {
  boxes_open(tab) == 1 and tab.is_visible(css(".shelf"))
}

test "a renamed valley keeps its place, its route and its carrots, and the open one stays open" {
  set_time_limit(120s)
  tab = open_tab("/")
  for number in 1..=3 { keep_copy(tab, number, "My valley") }

  open_row(tab, 1)
  win_by(tab, through_the_ford)
  pick_valley(tab, 2)
  second_map = map_words(tab)
  pick_valley(tab, 4)
  rename_kept(tab, 1, "First try")
  expect title(tab) == "A bit of both"
  for _ in 0..2 {
    tab.click("Our valleys")
    expect tab.texts(css(".kept")) == ["First try", "My valley", "My valley"]
    expect carrots_won(tab, within: "li:first-child > .kept") == 3
      and carrots_won(tab, within: ".kept") == 3
    tab.reload()
  }

  open_kept(tab, "First try")
  expect title(tab) == "First try" and roads_and_carrots(tab) == (3, 3)
  walk(tab)
  tab.click("Next valley")
  expect title(tab) == "My valley" and map_words(tab) == second_map
}

test "the open valley takes its new title at once, and Undo still brings back what was erased" {
  tab = open_tab("/")
  shelve(tab, ["My valley"])
  trace_through(tab, ["Salt pans", "Olive tree"])
  tab.click("Clear")
  rename_kept(tab, 1, "Splash")
  expect title(tab) == "Splash" and roads_traced(tab) == 0
  tab.click("Undo")
  expect title(tab) == "Splash" and roads_traced(tab) == 2
  expect tally(tab) == [8, 5, 0, 3]
}

test "a name that won't do can't be saved, and the box says why" {
  tab = open_tab("/")
  shelve(tab, ["Splash"])
  start_renaming(tab, 1)
  expect tab.value("New name") == "Splash" and notice(tab) == ""
  faults: List<(Text, Text)> = [
    ("", "It needs a name, of 1 to 30 characters."),
    ("   ", "It needs a name, of 1 to 30 characters."),
    ("x".repeat(31), "That's too long. A name has 1 to 30 characters."),
    ("e" + "\u{308}".repeat(1000), "That name is too big to save. Try plainer characters."),
  ]
  for (typed, why) in faults {
    tab.type("New name", "")
    if not typed.is_empty() { tab.paste("New name", typed) }

    tab.press("enter")
    expect tab.is_disabled("Save") and notice(tab) == why
  }

  tab.type("New name", "Other")
  expect tab.is_enabled("Save") and notice(tab) == ""
  if each(false, true) { tab.click("Cancel") } else { tab.press("escape") }

  expect is_back_at_shelf(tab) and tab.texts(css(".kept")) == ["Splash"]
  tab.click("Rename Splash")
  expect tab.value("New name") == "Splash"
}

test "the same name, a long one and an unusual one are all taken, and cost the valley nothing" {
  set_time_limit(120s)
  tab = open_tab("/")
  shelve(tab, ["Splash"])
  win_by(tab, through_the_ford)
  names: List<(Text, Text)> = [
    ("Splash", "Splash"),
    ("x".repeat(30), "x".repeat(30)),
    ("  Zoë's #1 🐴  ", "Zoë's #1 🐴"),
    ("Splash", "Splash"),
  ]
  for (typed, name) in names {
    rename_kept(tab, 1, typed)
    expect title(tab) == name
    tab.reload()
    tab.click("Our valleys")
    expect tab.attribute(css(".kept"), "aria-label") == name
    tab.click(css(".kept"))
    expect roads_and_carrots(tab) == (3, 3)
  }
}

test "the keyboard alone types over the name, and comes back to the same Rename button" {
  tab = open_tab("/")
  shelve(tab, ["Splash"])
  tab.press_in("Our valleys", "enter")
  press_each(tab, ["tab", "tab", "enter", "o", "k"])
  expect tab.value("New name") == "ok"
  (key, name) = each(("enter", "ok"), ("escape", "Splash"))
  tab.press(key)
  expect is_back_at_shelf(tab) and tab.is_focused("Rename {name}") and title(tab) == name
}

test "a full shelf can be renamed, even to a name that's there, and the draft is left alone" {
  tab = open_tab("/")
  for i, name in dozen {
    shelve(tab, [name], puzzle: made_from(1, [:terrain(3, :hill(i + 1))]))
  }

  make_your_own(tab, 1)
  tab.type("Name", "M")
  rename_kept(tab, 3, "B")
  expect names_on_shelf(tab) == dozen.map(it => it.replace("C", "B"))
  expect title(tab) == "The workshop" and tab.value("Name") == "M"
  for row in [2, 3] {
    open_row(tab, row)
    expect title(tab) == "B" and tab.texts(css(".map .limit")) == ["{row}", "5"]
  }

  tab.click("Back to the workshop")
  expect tab.value("Name") == "M"
}

test "another tab takes the new name, and goes on saving its play" {
  (one, other) = (open_tab("/"), open_tab("/"))
  shelve(one, ["My valley"])
  open_kept(other, "My valley")
  trace_through(other, ["Salt pans"])
  rename_kept(one, 1, "Ours")
  expect title(other) == "Ours" and roads_traced(other) == 1
  expect not other.has_text(css("body"), "isn't saved")
  trace_through(other, ["Olive tree", "Baker"])
  walk(other)
  for tab in [one, other] {
    tab.reload()
    expect names_on_shelf(tab) == ["Ours"]
    open_kept(tab, "Ours")
    expect roads_and_carrots(tab) == (3, 3)
  }
}

test "if the browser won't save the name, the valley stays as it was, and the box says so" {
  tab = open_tab("/")
  shelve(tab, ["Splash"])
  trace_through(tab, ["Salt pans"])
  start_renaming(tab, 1)
  tab.type("New name", "Other")
  tab.set_storage_full(true)
  tab.click("Save")
  expect notice(tab) == "This browser wouldn't save the new name, so the valley keeps its old one."
  expect title(tab) == "Splash" and tab.texts(css(".kept")) == ["Splash"] and roads_traced(tab) == 1
  expect names_on_shelf(open_tab("/")) == ["Splash"]

  tab.set_storage_full(false)
  tab.click("Save")
  expect is_back_at_shelf(tab) and title(tab) == "Other"
}

test "the busiest valley takes the largest name, on a shelf that's full of such names" {
  set_time_limit(240s)
  largest = List.filled_by(13, i => "{i.zero_pad(2)}" + "\u{308}".repeat(999))
  tab = open_tab("/")
  shelve(tab, largest[..12], puzzle: busiest())
  tab.reload()
  start_renaming(tab, 12)
  tab.type("New name", "")
  tab.paste("New name", largest[12])
  tab.press("enter")
  tab.reload()
  expect largest[12].size == 2000 and names_on_shelf(tab) == largest[..11] + [largest[12]]
}

test "renaming a valley from before there was renaming leaves all else that's saved as it was" {
  tab = open_old_shelf()
  make_your_own(tab, 2)
  before = all_stored(tab)
  rename_kept(tab, 1, "Dry hooves")
  expect before.size == 4 and before.all(((key, text)) => tab.stored(:local, key) == text)
  tab.reload()
  open_kept(tab, "Dry hooves")
  expect stops_of(tab) == ["Salt pans", "Well"] and carrots_won(tab) == 1
}

test "a renamed valley is found by its new name, and its old name makes another valley" {
  tab = open_old_shelf()
  rename_kept(tab, 1, "Dry hooves")
  keep_dry_feet(tab)
  expect title(tab) == "Dry feet" and roads_and_carrots(tab) == (0, 0)
  trace_through(tab, ["Salt pans"])
  keep_dry_feet(tab, name: "Dry hooves")
  expect roads_and_carrots(tab) == (2, 1)
  tab.reload()
  expect names_on_shelf(tab) == ["Dry hooves", "Dry feet"]
  open_kept(tab, "Dry feet")
  expect roads_and_carrots(tab) == (1, 0)
}

test "two valleys with the same name and puzzle each keep their own route and carrots" {
  tab = open_old_shelf()
  keep_dry_feet(tab, name: "Twin")
  trace_through(tab, ["Salt pans"])
  rename_kept(tab, 2, "Dry feet")
  tab.reload()
  tab.visit("/#{sent_code}")
  expect names_on_shelf(tab) == ["Dry feet", "Dry feet"]
  expect roads_and_carrots(tab) == (2, 1)

  click_each(tab, ["Our valleys", css("li:first-child > .icon"), "Remove", css(".kept")])
  expect title(tab) == "Dry feet" and roads_and_carrots(tab) == (1, 0)
}

test "a renamed valley that's removed in another tab keeps its name, and its route to itself" {
  (one, other) = (open_old_shelf(), open_tab("/"))
  open_kept(one, "Dry feet")
  rename_kept(other, 1, "Gone")
  start_renaming(one, 1)
  remove_kept(other, "Gone")
  expect one.count(css(".renaming")) == 0
  one.click("Close")
  expect not other.stored_keys(:local).any(it => it.contains(sent_code))

  other.reload()
  keep_dry_feet(other)
  trace_through(one, ["Baker"])
  expect title(one) == "Gone" and one.is_visible("It isn't saved.") and roads_traced(one) == 3
  open_kept(one, "Dry feet")
  expect title(one) == "Dry feet" and roads_traced(one) == 0
}

test "a rename doesn't bring back a valley whose removal this tab missed" {
  tab = open_old_shelf()
  start_renaming(tab, 1)
  tab.type("New name", "Ghost")
  tab.store(:local, "kept/{sent_code}", none, is_heard: false)
  tab.click("Save")
  expect tab.texts(css(".shelf small")) == ["0 of 12"] and tab.count(css(".renaming")) == 0
  expect not tab.stored_keys(:local).any(it => it.contains(sent_code))
}

test "a name that was saved in the instant of a removal isn't given to a new valley" {
  tab = open_tab("/")
  tab.store(:local, "name/{sent_code}", "Ghost")
  tab.visit("/#{sent_code}")
  expect title(tab) == "Dry feet" and names_on_shelf(tab) == ["Dry feet"]
}

test "tabs that rename at once keep each other's names, and the later name of one valley stands" {
  tabs = [open_tab("/"), open_tab("/"), open_tab("/")]
  shelve(tabs[0], ["A", "B"])
  for i, tab in tabs {
    start_renaming(tab, 1 + i % 2)
    tab.type("New name", "By {i}")
  }

  for tab in tabs { tab.click("Save") }
  for tab in tabs { expect tab.texts(css(".kept")) == ["By 2", "By 1"] }
}

test "a link has the name that its valley had when it was copied, and can be renamed on arrival" {
  sender = open_tab("/")
  make_your_own(sender, 4)
  shown = css(".map text, .sign, .goal")
  keep_as(sender, "My valley")
  map = sender.texts(shown)
  earlier = copy_link(sender)
  rename_kept(sender, 1, "Rainy day")
  trace_through(sender, [place_names(sender)[1]])
  expect roads_traced(sender) == 1
  for (sent, name) in [(earlier, "My valley"), (copy_link(sender), "Rainy day")] {
    tab = open_tab(sent, browser: name)
    expect title(tab) == name and tab.texts(shown) == map
    expect roads_and_carrots(tab) == (0, 0)
    rename_kept(tab, 1, "Mine")
    expect title(tab) == "Mine" and names_on_shelf(tab) == ["Mine"]
  }
}

test "on a full shelf, a renamed valley's old link plays unsaved, and takes nothing from it" {
  tab = open_tab(link_to_gift(name: "Dry feet"))
  trace_through(tab, ["Salt pans"])
  shelve(tab, dozen[1..])
  rename_kept(tab, 1, "Dry hooves")
  tab.visit(link_to_gift(name: "Dry feet"))
  expect title(tab) == "Dry feet" and roads_traced(tab) == 0
  expect speech(tab).starts_with("The shelf is full")
  win_by(tab, over_the_hill)

  // Its new name needs no room, since that's the valley on the shelf.
  tab.click("Make your own")
  keep_as(tab, "Dry hooves")
  expect title(tab) == "Dry hooves" and roads_and_carrots(tab) == (1, 0)
}

test "on a phone, the last of twelve long names is renamed by taps, with the whole box in sight" {
  phone = phones[each(0..phones.size)]
  tab = phone.open()
  names = List.filled_by(12, i => "{i}".pad_start(30, fill: 'W'))
  shelve(tab, names)
  tab.tap("Our valleys")
  expect tab.bounding_boxes(css(".rename")).all(it => min(it.width, it.height) >= 44.0)
  tab.tap("Rename {names[11]}")
  controls = css(".renaming :is(input, button)")
  parts = tab.bounding_boxes(controls)
  expect parts.size == 3
  for i, part in parts {
    // The keyboard takes the bottom half of the screen.
    expect phone.shows(part) and part.y + part.height <= F64(phone.height) / 2.0
    expect part.height >= 44.0 and not parts[..i].any(it => it.overlaps(part))
  }

  tab.type("New name", "M".repeat(31))
  expect tab.bounding_boxes(controls) == parts and phone.shows(tab.bounding_box(css(".renaming p")))
  expect not tab.overflows_horizontally(css("html, dialog"))
  tab.type("New name", "M".repeat(30))
  tab.tap("Save")
  expect tab.texts(css(".kept")) == names[..11] + ["M".repeat(30)]
  expect not tab.overflows_horizontally(css("html, dialog, .kept b"))
}
