// Play in a valley that isn't on the shelf, and what happens when one just like it is put there.
import test_tabs { BrowserTab, css, open_tab }
import ./playing {
  Hearing, in_another_tab, keep_by_link, open_kept, remove_kept, trace_through, walk,
}
import ./rules/design { Design }
import ./rules/link
import ./rules/samples { dry_feet, made_from }
import ./steps/reading { all_stored, carrots_won, roads_traced }

with test_tabs

fn follow_gift(tab: BrowserTab) { keep_by_link(tab, "Gift", dry_feet().puzzle) }

// The valleys are called 1 to 12.
fn fill_shelf(tab: BrowserTab) {
  for i in 1..=12 {
    tab.store(
      :local,
      "kept/{link.code_of(Design { name: "{i}", puzzle: made_from(1, []) })}",
      "{i}",
    )
  }
}

fn win(tab: BrowserTab) {
  trace_through(tab, ["Salt pans", "Well", "Baker"])
  walk(tab)
  tab.press("escape")
}

// The open valley's roads and carrots, and whether it says that it isn't saved.
fn play_in(tab: BrowserTab) -> (Int, Int, Bool) {
  (
    roads_traced(tab),
    carrots_won(tab, within: ".goals"),
    tab.has_text(css(".story"), "It isn't saved."),
  )
}

fn carrots_on_shelf(tab: BrowserTab) -> Text? {
  tab.click("Our valleys")
  listed = tab.attribute(css(".kept", text: "Gift"), "aria-description")
  tab.click("Close")
  listed
}

test "carrots that were won unsaved don't show on the shelf when another tab puts the valley there" {
  set_time_limit(120s)
  (one, other) = (open_tab("/"), open_tab("/"))
  if each(false, true) {
    keep_by_link(one, "Long gone", made_from(1, []))
    remove_kept(one, "Long gone")
  }

  fill_shelf(one)
  follow_gift(one)
  win(one)
  remove_kept(one, "1")
  follow_gift(other)
  expect play_in(one) == (3, 3, true)
  for tab in [one, other] { expect carrots_on_shelf(tab) == "0 of 3 carrots" }

  open_kept(one, "Gift")
  expect play_in(one) == (0, 0, false)
  win(one)
  one.reload()
  open_kept(one, "Gift")
  expect play_in(one) == (3, 3, false)
}

test "a removed route isn't saved into the valley when another tab keeps it again" {
  set_time_limit(120s)
  (one, other) = (open_tab("/"), open_tab("/"))
  follow_gift(one)
  trace_through(one, ["Salt pans", "Well", "Baker"])
  remove_kept(other, "Gift")
  follow_gift(other)
  expect play_in(one) == (3, 0, true)
  one.click("Undo")
  expect play_in(one) == (2, 0, true)
  for tab in [other, one] {
    tab.reload()
    open_kept(tab, "Gift")
    expect play_in(tab) == (0, 0, false)
  }
}

// Every way that a valley comes to be played off the shelf.
type Cause = full_shelf | full_storage | removed | removed_with_storage_full | site_data_cleared

test "however play came to be unsaved, none of it passes to the shelf's valley" {
  set_time_limit(120s)
  (cause, hearing): (Cause, Hearing) = each(
    (:full_shelf, :at_once),
    (:full_shelf, :late),
    (:full_storage, :at_once),
    (:removed, :at_once),
    (:removed, :late),
    (:removed, :not_at_all),
    (:removed_with_storage_full, :at_once),
    (:site_data_cleared, :at_once),
  )
  tab = open_tab("/")
  if cause == :full_shelf { fill_shelf(tab) }

  tab.set_storage_full(cause == :full_storage)
  follow_gift(tab)
  tab.set_storage_full(false)
  trace_through(tab, ["Salt pans"])
  in_another_tab(tab, hearing, other => {
    other.set_storage_full(cause == :removed_with_storage_full)
    match cause {
      :full_shelf => remove_kept(other, "1")
      :full_storage => {}
      :removed | :removed_with_storage_full => remove_kept(other, "Gift")
      :site_data_cleared => for key in tab.stored_keys(:local) { tab.store(:local, key, none) }
    }

    other.set_storage_full(false)
    follow_gift(other)
  })

  before = all_stored(tab)
  trace_through(tab, ["Well", "Baker"])
  walk(tab)
  tab.press("escape")
  if hearing != :not_at_all {
    expect play_in(tab) == (3, 3, true) and all_stored(tab) == before
    expect carrots_on_shelf(tab) == "0 of 3 carrots"
    if each(false, true) { open_kept(tab, "Gift") } else { follow_gift(tab) }

    expect play_in(tab) == (0, 0, false) and tab.is_disabled("Undo")
  }

  tab.reload()
  open_kept(tab, "Gift")
  expect play_in(tab) == (0, 0, false)
}

test "the tab that's playing unsaved opens the shelf's valley with what another tab saved there" {
  set_time_limit(120s)
  (one, other) = (open_tab("/"), open_tab("/"))
  one.set_storage_full(true)
  follow_gift(one)
  one.set_storage_full(false)
  win(one)
  follow_gift(other)
  trace_through(other, ["Salt pans", "Olive tree", "Baker"])
  walk(other)
  other.press("escape")
  other.click("Undo")
  expect play_in(one) == (3, 3, true) and carrots_on_shelf(one) == "2 of 3 carrots"
  open_kept(one, "Gift")
  expect play_in(one) == (2, 2, false)
}

test "a phone stays where it was scrolled to when another tab removes its valley" {
  set_time_limit(120s)
  (one, other) = (open_tab("/"), open_tab("/"))
  one.resize(390, 800)
  follow_gift(one)
  one.click("Valleys, story and carrots")
  top = one.bounding_box(css(".map")).y
  remove_kept(other, "Gift")
  expect play_in(one) == (0, 0, true) and top < 0.0 and one.bounding_box(css(".map")).y == top
}
