// Play in a valley that isn't on the shelf, and what happens when one just like it is put there.
import test_tabs { BrowserTab, css, open_tab }
import ./steps/making { keep_copy, keep_dry_feet, make_your_own, verdict_of }
import ./steps/other_tabs { Hearing, in_another_tab }
import ./steps/playing { over_the_hill, through_the_ford, trace_through, walk, win_by }
import ./steps/reading { all_stored, carrots_won, roads_and_carrots, roads_traced, speech, title }
import ./steps/shelving { dozen, link_to_gift, names_on_shelf, open_kept, remove_kept, shelve }

with test_tabs

// The open valley's roads and carrots, and whether it says that it isn't saved.
fn play_in(tab: BrowserTab) -> (Int, Int, Bool) {
  (
    roads_traced(tab),
    carrots_won(tab, within: ".goals"),
    tab.has_text(css(".story"), "It isn't saved."),
  )
}

fn carrots_on_shelf(tab: BrowserTab) -> Text? {
  tab.click("Our valleys")
  listed = tab.attribute(css(".kept", text: "Gift"), "aria-description")
  tab.click("Close")
  listed
}

test "carrots that were won unsaved don't show on the shelf when another tab puts the valley there" {
  set_time_limit(120s)
  (one, other) = (open_tab("/"), open_tab("/"))
  if each(false, true) {
    shelve(one, ["Long gone"])
    remove_kept(one, "Long gone")
  }

  shelve(one, dozen)
  one.visit(link_to_gift())
  win_by(one, over_the_hill)
  remove_kept(one, "A")
  other.visit(link_to_gift())
  expect play_in(one) == (3, 3, true)
  for tab in [one, other] { expect carrots_on_shelf(tab) == "0 of 3 carrots" }

  open_kept(one, "Gift")
  expect play_in(one) == (0, 0, false)
  win_by(one, over_the_hill)
  one.reload()
  open_kept(one, "Gift")
  expect play_in(one) == (3, 3, false)
}

test "a removed route isn't saved into the valley when another tab keeps it again" {
  (one, other) = (open_tab("/"), open_tab("/"))
  one.visit(link_to_gift())
  trace_through(one, over_the_hill)
  remove_kept(other, "Gift")
  other.visit(link_to_gift())
  expect play_in(one) == (3, 0, true)
  one.click("Undo")
  expect play_in(one) == (2, 0, true)
  for tab in [other, one] {
    tab.reload()
    open_kept(tab, "Gift")
    expect play_in(tab) == (0, 0, false)
  }
}

// Every way that a valley comes to be played off the shelf.
type Cause = full_shelf | full_storage | removed | removed_with_storage_full | site_data_cleared

test "however play came to be unsaved, none of it passes to the shelf's valley" {
  set_time_limit(120s)
  (cause, hearing): (Cause, Hearing) = each(
    (:full_shelf, :at_once),
    (:full_shelf, :late),
    (:full_storage, :at_once),
    (:removed, :at_once),
    (:removed, :late),
    (:removed, :not_at_all),
    (:removed_with_storage_full, :at_once),
    (:site_data_cleared, :at_once),
  )
  tab = open_tab("/")
  if cause == :full_shelf { shelve(tab, dozen) }

  tab.set_storage_full(cause == :full_storage)
  tab.visit(link_to_gift())
  tab.set_storage_full(false)
  trace_through(tab, ["Salt pans"])
  in_another_tab(tab, hearing, other => {
    other.set_storage_full(cause == :removed_with_storage_full)
    match cause {
      :full_shelf => remove_kept(other, "A")
      :full_storage => {}
      :removed | :removed_with_storage_full => remove_kept(other, "Gift")
      :site_data_cleared => for key in tab.stored_keys(:local) { tab.store(:local, key, none) }
    }

    other.set_storage_full(false)
    other.visit(link_to_gift())
  })

  before = all_stored(tab)
  win_by(tab, ["Well", "Baker"])
  if hearing != :not_at_all {
    expect play_in(tab) == (3, 3, true) and all_stored(tab) == before
    expect carrots_on_shelf(tab) == "0 of 3 carrots"
    if each(false, true) { open_kept(tab, "Gift") } else { tab.visit(link_to_gift()) }

    expect play_in(tab) == (0, 0, false) and tab.is_disabled("Undo")
  }

  tab.reload()
  open_kept(tab, "Gift")
  expect play_in(tab) == (0, 0, false)
}

test "the tab that's playing unsaved opens the shelf's valley with what another tab saved there" {
  set_time_limit(120s)
  (one, other) = (open_tab("/"), open_tab("/"))
  one.set_storage_full(true)
  one.visit(link_to_gift())
  one.set_storage_full(false)
  win_by(one, over_the_hill)
  other.visit(link_to_gift())
  win_by(other, through_the_ford)
  other.click("Undo")
  expect play_in(one) == (3, 3, true) and carrots_on_shelf(one) == "2 of 3 carrots"
  open_kept(one, "Gift")
  expect play_in(one) == (2, 2, false)
}

test "a phone stays where it was scrolled to when another tab removes its valley" {
  (one, other) = (open_tab("/"), open_tab("/"))
  one.resize(390, 800)
  one.visit(link_to_gift())
  one.click("Valleys, story and carrots")
  top = one.bounding_box(css(".map")).y
  remove_kept(other, "Gift")
  expect play_in(one) == (0, 0, true) and top < 0.0 and one.bounding_box(css(".map")).y == top
}

test "with a full shelf, a link can be played but isn't saved, unless it's there already" {
  tab = open_tab("/")
  shelve(tab, dozen)
  tab.visit(link_to_gift(name: "Dry feet"))
  expect title(tab) == "Dry feet"
  expect speech(tab) == "The shelf is full, so this valley isn't saved. We can still play it."
  trace_through(tab, over_the_hill)
  walk(tab)
  expect carrots_won(tab, within: ".goals") == 3 and carrots_won(tab, within: ".picker") == 0

  tab.visit(link_to_gift(name: "Dry hooves"))
  expect title(tab) == "Dry hooves" and roads_and_carrots(tab) == (0, 0)
  shelve(tab, ["B"])
  expect title(tab) == "B" and speech(tab).starts_with("I'm Milo!")
  keep_copy(tab, 1, "C")
  expect title(tab) == "C" and tab.is_visible("Make your own")

  tab.reload()
  tab.click("Our valleys")
  expect tab.texts(css(".kept")) == dozen and carrots_won(tab) == 0
}

test "a valley that the browser won't save opens unsaved, and its draft stays" {
  tab = open_tab("/")
  make_your_own(tab, 2)
  _ = verdict_of(tab)
  tab.set_storage_full(true)
  tab.click("Keep it")
  expect title(tab) == "My valley"
    and speech(tab) == "This valley isn't saved, but we can still play it."
  expect tab.is_visible("Back to the workshop") and names_on_shelf(tab) == []
}

test "a tab that's still playing a removed valley saves nothing of it" {
  (one, other) = (open_tab("/"), open_tab("/"))
  keep_dry_feet(one)
  trace_through(one, ["Salt pans"])
  remove_kept(other, "Dry feet")
  trace_through(one, ["Well", "Baker"])
  walk(one)
  one.click("Next valley")
  for slot in ["routes", "progress"] { expect one.stored(:local, slot)?.contains("code") != true }

  keep_dry_feet(other)
  open_kept(one, "Dry feet")
  expect roads_and_carrots(one) == (0, 0)
}

test "unsaved play outlasts its own link and making room, and then the link starts it afresh" {
  tab = open_tab("/")
  shelve(tab, dozen)
  tab.visit(link_to_gift())
  win_by(tab, over_the_hill)
  tab.visit(link_to_gift())
  expect play_in(tab) == (3, 3, true)
  remove_kept(tab, "A")
  expect play_in(tab) == (3, 3, true) and names_on_shelf(tab) == dozen[1..]
  tab.visit(link_to_gift())
  expect play_in(tab) == (0, 0, false) and names_on_shelf(tab) == dozen[1..] + ["Gift"]
}

test "Next valley goes from an unsaved valley to the surprise one, and its play is forgotten" {
  tab = open_tab("/")
  shelve(tab, dozen)
  tab.visit(link_to_gift())
  trace_through(tab, over_the_hill)
  walk(tab)
  tab.click("Next valley")
  expect title(tab) == "A surprise valley"
  tab.visit(link_to_gift())
  expect title(tab) == "Gift" and play_in(tab) == (0, 0, true)
}
