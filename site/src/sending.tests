import test_tabs { css, open_tab }
import ./rules/pack { Goods }
import ./rules/samples { forged_code, made_from }
import ./steps/making { keep_copy, keep_dry_feet, make_your_own }
import ./steps/playing { finish_valleys, over_the_hill, trace_through, win_by }
import ./steps/reading { map_words, roads_and_carrots, roads_traced, speech, title }
import ./steps/shelving { copy_link, link_to, link_to_gift, names_on_shelf, remove_kept }

with test_tabs

test "a link brings a valley to another browser once, and a reload doesn't bring it back" {
  name = "Zoë & Dad's #1? 100% 🐴"
  sender = open_tab("/")
  keep_dry_feet(sender, name: name)
  map = map_words(sender)
  win_by(sender, over_the_hill)
  sent = copy_link(sender)

  tab = open_tab(sent, browser: "another")
  expect title(tab) == name and map_words(tab) == map
  expect roads_and_carrots(tab) == (0, 0)
  trace_through(tab, ["Salt pans"])
  tab.visit(sent)
  expect names_on_shelf(tab) == [name] and roads_traced(tab) == 1
  expect roads_traced(open_tab(sent, browser: "another")) == 1

  remove_kept(tab, name)
  tab.reload()
  expect names_on_shelf(tab) == [] and tab.address() == "/"
}

test "a valley that was made from a surprise one arrives just as it was kept" {
  sender = open_tab("/")
  keep_copy(sender, 10, "Shuffled")
  tab = open_tab(copy_link(sender), browser: "another")
  shown = css(".story h2, .map text, .sign, .goal")
  expect tab.texts(shown) == sender.texts(shown)
}

test "a link that can't be used changes nothing, and the first unfinished valley opens" {
  set_time_limit(120s)
  whole = link_to_gift(name: "Dry feet")
  bad_links = [
    "{whole[..whole.size - 5]}",
    "/#{forged_code(21)}",
    link_to("Greedy", made_from(1, [:goods(4, Goods { salt: 6 })])),
    "/#%E0%A4%A",
  ]
  tab = open_tab(link_to_gift(name: "Mine"))
  tab.store(:local, "progress", `{"prizes":[{"valley":0,"carrot":"delivered"}]}`)
  make_your_own(tab, 3)
  tab.type("Name", "Half made")
  for bad in bad_links {
    tab.visit(bad)
    for it in [tab, open_tab(bad)] {
      expect title(it) == "The same trick twice"
      expect speech(it).starts_with("I couldn't use that link.") and names_on_shelf(it) == ["Mine"]
      it.click("Back to the workshop")
      expect it.value("Name") == "Half made" and it.texts(css(".limit")) == ["7", "8", "6"]
    }
  }
}

test "a link with anything added to its end is refused" {
  tab = open_tab("/")
  finish_valleys(tab, 9)
  tab.visit(link_to_gift() + each(".", "%20"))
  expect title(tab) == "The lucky slip" and speech(tab).starts_with("I couldn't use that link.")
  expect names_on_shelf(tab) == []
}
