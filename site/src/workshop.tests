import test_tabs { css, open_tab, wait }
import ./rules/model { Records }
import ./rules/samples { busiest }
import ./steps/making { keep_dry_feet, make_your_own, throw_draft_away, verdict_of }
import ./steps/other_tabs { in_another_tab }
import ./steps/playing { pick_valley, through_the_ford, trace_through }
import ./steps/reading { map_words, roads_traced, speech, title }
import ./steps/shelving { link_to, remove_kept }

with test_tabs

test "the workshop opens with a copy of the valley, and Milo gives its targets but no route" {
  tab = open_tab("/")
  map = map_words(tab)
  trace_through(tab, ["Salt pans"])
  tab.click("Make your own")
  expect map_words(tab) == map and roads_traced(tab) == 0
  expect tab.value("Name") == "My valley"
  expect verdict_of(tab)
    == "It can be done! My quickest way takes 3 roads, and my thriftiest has 3 salt dissolved."
  pick_valley(tab, 1)
  expect roads_traced(tab) == 1
}

test "there's one draft, which lasts until it's thrown away" {
  tab = open_tab("/")
  make_your_own(tab, 2)
  tab.type("Name", "Soggy")
  pick_valley(tab, 3)
  tab.reload()
  expect not tab.is_visible("Make your own")
  tab.click("Back to the workshop")
  tab.click("Throw it away")
  tab.click("Cancel")
  expect tab.value("Name") == "Soggy"
  expect verdict_of(tab) == "It can be done! My quickest way takes 4 roads."

  throw_draft_away(tab)
  expect tab.is_visible("The lucky slip")
  tab.reload()
  tab.click("Make your own")
  expect tab.value("Name") == "My valley" and tab.texts(css(".sign .limit")) == ["6", "5"]
}

test "going to the workshop stops his walk, which wins nothing" {
  tab = open_tab("/")
  trace_through(tab, through_the_ford)
  tab.click("Set off")
  tab.click("Make your own")
  wait(10s)
  expect tab.count(css(".won, dialog")) == 0
}

test "the keyboard can get from the workshop to another valley" {
  tab = open_tab("/")
  tab.click("Make your own")
  tab.press_in("Our valleys", "shift+tab")
  tab.press("right")
  expect tab.is_visible("The same trick twice")
}

test "the busiest valley opens, gives a hint after a wasted day, and is checked" {
  set_time_limit(120s)
  expect model.records(busiest().land()) == Records { fewest_roads: 23, least_dissolved: 8 }
  tab = open_tab(link_to("Ours", busiest()))
  for _ in 0..12 { trace_through(tab, ["Well", "Stable"]) }

  tab.click("Hint")
  expect speech(tab).ends_with("undo 24 roads.")
  tab.click("Make your own")
  expect verdict_of(tab).ends_with(" 23 roads, and my thriftiest has 8 salt dissolved.")
}

test "a toddler can't break the workshop" {
  set_time_limit(120s)
  tab = open_tab("/")
  keep_dry_feet(tab)
  make_your_own(tab, each(1, 4, 9))
  tab.set_frame_rate(4)
  tab.run_random_steps(60)
}

test "a name that's blank or too long can't be kept, and Milo says so" {
  tab = open_tab("/")
  make_your_own(tab, 2)
  tab.type("Name", each("", "  ", "1234567890123456789012345678901"))
  expect verdict_of(tab).ends_with("4 roads. Its name needs 1 to 30 characters.")
  expect tab.is_disabled("Keep it")
}

test "Keep it doesn't take away a newer draft that its tab hasn't heard of" {
  tab = open_tab("/")
  tab.click("Make your own")
  _ = verdict_of(tab)
  in_another_tab(tab, :not_at_all, other => {
    other.click("Back to the workshop")
    other.type("Name", "Newer")
  })

  tab.click("Keep it")
  tab.reload()
  tab.click("Back to the workshop")
  expect tab.value("Name") == "Newer"
}

test "a draft can be thrown away when storage is full, even with a change that wasn't saved" {
  tab = open_tab("/")
  tab.click("Make your own")
  tab.set_storage_full(true)
  tab.type("Name", "Unsaved")
  throw_draft_away(tab)
  expect tab.is_visible("The lucky slip") and tab.is_visible("Make your own")
}

test "a draft that was saved before drafts had ids opens, and can be thrown away" {
  tab = open_tab("/")
  tab.click("Make your own")
  saved = tab.stored(:local, "draft") else panic("no draft was saved")
  expect saved.contains(`,"id":`)
  tab.store(:local, "draft", saved.cut_text(`,"id":`).0 + "}}")
  tab.reload()
  tab.click("Back to the workshop")
  throw_draft_away(tab)
  expect tab.is_visible("Make your own")
}

test "removing the valley that's behind the workshop leaves the workshop open" {
  tab = open_tab("/")
  keep_dry_feet(tab, name: "Gift")
  trace_through(tab, ["Salt pans"])
  tab.click("Make your own")
  tab.type("Name", "Half made")
  remove_kept(tab, "Gift")
  expect title(tab) == "The workshop" and tab.value("Name") == "Half made"
  expect tab.texts(css(".map .limit")) == ["8", "5"]
  throw_draft_away(tab)
  expect title(tab) == "The lucky slip" and roads_traced(tab) == 0
}
