import test_tabs { css, open_tab }
import ./rules/pack { Goods }
import ./rules/samples { forged_code, made_from }
import ./steps/making { keep_as, keep_copy, keep_dry_feet, make_your_own }
import ./steps/playing { over_the_hill, trace_through, walk, win_by }
import ./steps/reading {
  carrots_won, map_words, place_names, roads_and_carrots, roads_traced, speech, title,
}
import ./steps/shelving {
  copy_link, dozen, link_to, link_to_gift, names_on_shelf, remove_kept, rename_kept, shelve,
}

with test_tabs

test "a link brings a valley to another browser once, and a reload doesn't bring it back" {
  set_time_limit(120s)
  name = "Zoë & Dad's #1? 100% 🐴"
  sender = open_tab("/")
  keep_dry_feet(sender, name: name)
  map = map_words(sender)
  win_by(sender, over_the_hill)
  sent = copy_link(sender)

  tab = open_tab(sent, browser: "another")
  expect title(tab) == name and map_words(tab) == map
  expect roads_and_carrots(tab) == (0, 0)
  trace_through(tab, ["Salt pans"])
  tab.visit(sent)
  expect names_on_shelf(tab) == [name] and roads_traced(tab) == 1
  expect roads_traced(open_tab(sent, browser: "another")) == 1

  remove_kept(tab, name)
  tab.reload()
  expect names_on_shelf(tab) == [] and tab.address() == "/"
}

test "a valley that was made from a surprise one arrives just as it was kept" {
  sender = open_tab("/")
  keep_copy(sender, 10, "Shuffled")
  tab = open_tab(copy_link(sender), browser: "another")
  shown = css(".story h2, .map text, .sign, .goal")
  expect tab.texts(shown) == sender.texts(shown)
}

test "a link that can't be used changes nothing, and the first unfinished valley opens" {
  set_time_limit(120s)
  whole = link_to_gift(name: "Dry feet")
  bad_links = [
    "{whole[..whole.size - 5]}",
    "/#{forged_code(21)}",
    link_to("Greedy", made_from(1, [:goods(4, Goods { salt: 6 })])),
    "/#%E0%A4%A",
  ]
  tab = open_tab(link_to_gift(name: "Mine"))
  tab.store(:local, "progress", `{"prizes":[{"valley":0,"carrot":"delivered"}]}`)
  make_your_own(tab, 3)
  tab.type("Name", "Half made")
  for bad in bad_links {
    tab.visit(bad)
    for it in [tab, open_tab(bad)] {
      expect title(it) == "The same trick twice"
      expect speech(it).starts_with("I couldn't use that link.") and names_on_shelf(it) == ["Mine"]
      it.click("Back to the workshop")
      expect it.value("Name") == "Half made" and it.texts(css(".limit")) == ["7", "8", "6"]
    }
  }
}

test "with a full shelf, a link can be played but isn't saved, unless it's there already" {
  set_time_limit(120s)
  tab = open_tab("/")
  shelve(tab, dozen)
  tab.visit(link_to_gift(name: "Dry feet"))
  expect title(tab) == "Dry feet"
  expect speech(tab) == "The shelf is full, so this valley isn't saved. We can still play it."
  trace_through(tab, over_the_hill)
  walk(tab)
  expect carrots_won(tab, within: ".goals") == 3 and carrots_won(tab, within: ".picker") == 0

  tab.visit(link_to_gift(name: "Dry hooves"))
  expect title(tab) == "Dry hooves" and roads_and_carrots(tab) == (0, 0)
  shelve(tab, ["B"])
  expect title(tab) == "B" and speech(tab).starts_with("I'm Milo!")
  keep_copy(tab, 1, "C")
  expect title(tab) == "C" and tab.is_visible("Make your own")

  tab.reload()
  tab.click("Our valleys")
  expect tab.texts(css(".kept")) == dozen and carrots_won(tab) == 0
}

test "a link has the name that its valley had when it was copied, and can be renamed on arrival" {
  set_time_limit(120s)
  sender = open_tab("/")
  make_your_own(sender, 4)
  shown = css(".map text, .sign, .goal")
  keep_as(sender, "My valley")
  map = sender.texts(shown)
  earlier = copy_link(sender)
  rename_kept(sender, 1, "Rainy day")
  trace_through(sender, [place_names(sender)[1]])
  expect roads_traced(sender) == 1
  for (sent, name) in [(earlier, "My valley"), (copy_link(sender), "Rainy day")] {
    tab = open_tab(sent, browser: name)
    expect title(tab) == name and tab.texts(shown) == map
    expect roads_and_carrots(tab) == (0, 0)
    rename_kept(tab, 1, "Mine")
    expect title(tab) == "Mine" and names_on_shelf(tab) == ["Mine"]
  }
}

test "on a full shelf, a renamed valley's old link plays unsaved, and takes nothing from it" {
  set_time_limit(120s)
  tab = open_tab(link_to_gift(name: "Dry feet"))
  trace_through(tab, ["Salt pans"])
  shelve(tab, dozen[1..])
  rename_kept(tab, 1, "Dry hooves")
  tab.visit(link_to_gift(name: "Dry feet"))
  expect title(tab) == "Dry feet" and roads_traced(tab) == 0
  expect speech(tab).starts_with("The shelf is full")
  win_by(tab, over_the_hill)

  // Its new name needs no room, since that's the valley on the shelf.
  tab.click("Make your own")
  keep_as(tab, "Dry hooves")
  expect title(tab) == "Dry hooves" and roads_and_carrots(tab) == (1, 0)
}
