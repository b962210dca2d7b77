// The two questions, "Throw away this draft?" and "Remove …?", when they're left open in one tab
// while work goes on in another.
import test_tabs { BrowserTab, css, open_tab }
import ./rules/samples { made_from }
import ./steps/making { keep_as, keep_copy, make_your_own, set_figure, throw_draft_away }
import ./steps/other_tabs { Hearing, in_another_tab }
import ./steps/playing { through_the_ford, trace_through, win_by }
import ./steps/reading { all_stored, carrots_won }
import ./steps/shelving { names_on_shelf, open_kept, remove_kept, rename_kept, shelve }

with test_tabs

fn is_asking(tab: BrowserTab) -> Bool { tab.count(css("dialog.confirm")) == 1 }

test "the question about a draft closes when another tab keeps or changes it" {
  (one, other) = (open_tab("/"), open_tab("/"))
  one.click("Make your own")
  one.click("Throw it away")
  other.click("Back to the workshop")
  expect is_asking(one)
  keep_as(other, "My valley")
  expect not is_asking(one)

  make_your_own(other, 6)
  other.type("Name", "New one")
  one.click("Back to the workshop")
  one.click("Throw it away")
  expect is_asking(one)
  set_figure(other, "Road between Inn and Well", "Limit", 19)
  expect not is_asking(one)
  for tab in [one, other] {
    expect tab.value("Name") == "New one" and tab.texts(css(".map .limit"))[0] == "19"
  }

  throw_draft_away(one)
  for tab in [one, other] { expect tab.is_visible("Make your own") }
}

test "a forgotten question doesn't remove a newer valley that began with the same name" {
  (one, other) = (open_tab("/"), open_tab("/"))
  keep_copy(one, 1, "My valley")
  one.click("Our valleys")
  one.click("Remove My valley")
  expect is_asking(one)

  remove_kept(other, "My valley")
  keep_copy(other, 1, "My valley")
  win_by(other, through_the_ford)
  rename_kept(other, 1, "Best one")
  expect not is_asking(one)
  for tab in [one, other] {
    tab.reload()
    tab.click("Our valleys")
    expect tab.texts(css(".kept")) == ["Best one"] and carrots_won(tab, within: ".kept") == 3
  }
}

// A question that's out of date has closed, unless its tab hasn't heard, and then a yes does
// nothing.
fn expect_withdrawn(tab: BrowserTab, hearing: Hearing, yes: Str) {
  before = all_stored(tab)
  if hearing == :not_at_all and is_asking(tab) { tab.click(yes) }

  expect not is_asking(tab) and all_stored(tab) == before
}

type DraftWork = look | change | rename | keep | throw_away | replace_with_twin

fn do_to_draft(tab: BrowserTab, work: DraftWork) {
  tab.click("Back to the workshop")
  match work {
    :look => shelve(tab, ["Other"], puzzle: made_from(2, []))
    :change => set_figure(tab, "Salt pans", "Salt", 9)
    :rename => tab.type("Name", "Newer")
    :keep => keep_as(tab, "My valley")
    :throw_away => throw_draft_away(tab)
    :replace_with_twin => {
      throw_draft_away(tab)
      tab.click("Make your own")
    }
  }
}

test "whatever another tab does, a yes throws away only the draft that was asked about" {
  (work, hearing) = (each(DraftWork.all), each(Hearing.all))
  tab = open_tab("/")
  tab.click("Make your own")
  tab.click("Throw it away")
  in_another_tab(tab, hearing, other => do_to_draft(other, work))
  if work == :look {
    tab.click("Throw away")
    tab.reload()
    expect tab.is_visible("Make your own") and names_on_shelf(tab) == ["Other"]
  } else {
    expect_withdrawn(tab, hearing, "Throw away")
  }
}

type ShelfWork = play | change_others | rename | remove | replace_with_twin

fn do_to_shelf(tab: BrowserTab, work: ShelfWork) {
  match work {
    :play => {
      open_kept(tab, "A")
      trace_through(tab, ["Salt pans"])
    }
    :change_others => {
      rename_kept(tab, 2, "C")
      remove_kept(tab, "C")
      shelve(tab, ["B"])
    }
    :rename => rename_kept(tab, 1, "Newer")
    :remove => remove_kept(tab, "A")
    :replace_with_twin => {
      for name in ["A", "B"] { remove_kept(tab, name) }
      shelve(tab, ["A", "B"])
    }
  }
}

test "whatever another tab does, a yes removes only the valley that was asked about" {
  (work, hearing) = (each(ShelfWork.all), each(Hearing.all))
  tab = open_tab("/")
  shelve(tab, ["A", "B"])
  tab.click("Our valleys")
  tab.click("Remove A")
  in_another_tab(tab, hearing, other => do_to_shelf(other, work))
  if work is :play | :change_others {
    tab.click("Remove")
    expect tab.texts(css(".kept")) == ["B"]
  } else {
    expect_withdrawn(tab, hearing, "Remove")
  }
}
