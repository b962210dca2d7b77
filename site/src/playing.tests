// Steps that the page tests share.
import test_tabs { BrowserTab, css }
import ./rules/design { Design }
import ./rules/link
import ./rules/puzzle { Puzzle }
import ./steps/reading { place_names, speech }

pub fn trace_through(tab: BrowserTab, places: [Str]) {
  for place in places { tab.click(test_tabs.role(:button, place)) }
}

pub fn walk(tab: BrowserTab) {
  tab.set_frame_rate(10)
  tab.click("Set off")
  expect tab.is_visible("Stop")
  expect test_tabs.becomes_true(1m, () => not tab.is_visible("Stop"))
}

// Valleys are numbered from 1 here, as they are on the page.
pub fn pick_valley(tab: BrowserTab, number: Int) {
  tab.click(css("[role=tab]:nth-child({number})"))
}

pub fn follow_hints(tab: BrowserTab) {
  names = place_names(tab)
  loop {
    tab.click("Hint")
    advice = speech(tab)
    name = names.first_where(it => advice.contains("try the {it.lower_ascii()} next")) else return
    trace_through(tab, [name])
  }
}

pub fn make_your_own(tab: BrowserTab, number: Int) {
  pick_valley(tab, number)
  tab.click("Make your own")
}

pub fn verdict_of(tab: BrowserTab) -> Text {
  expect test_tabs.becomes_true(1s, () => speech(tab) != "Let me think…")
  speech(tab)
}

pub fn set_figure(tab: BrowserTab, part: Str, figure: Str, count: Int) {
  tab.click(test_tabs.role(:button, part))
  tab.type(figure, "{count}")
}

pub fn turn_into(tab: BrowserTab, place: Str, site: Str) {
  tab.click(test_tabs.role(:button, place))
  tab.click("Place")
  tab.click(test_tabs.role(:option, site))
}

pub fn keep_as(tab: BrowserTab, name: Str) {
  tab.type("Name", name)
  expect verdict_of(tab).starts_with("It can be done!")
  tab.click("Keep it")
}

// Keeps the first valley, with a hill that he can climb without wetting the salt.
pub fn keep_dry_feet(tab: BrowserTab, name: Str = "Dry feet") {
  make_your_own(tab, 1)
  set_figure(tab, "Road between Well and Baker", "Limit", 8)
  expect verdict_of(tab).ends_with(" 3 roads, and my thriftiest has no salt dissolved.")
  keep_as(tab, name)
}

pub fn open_kept(tab: BrowserTab, name: Str) {
  tab.click("Our valleys")
  tab.click(css(".kept", text: name))
}

pub fn names_on_shelf(tab: BrowserTab) -> List<Text> {
  tab.click("Our valleys")
  names = tab.texts(css(".kept"))
  tab.click("Close")
  names
}

pub fn remove_kept(tab: BrowserTab, name: Str) {
  for button in ["Our valleys", "Remove {name}", "Remove", "Close"] { tab.click(button) }
}

// Rows are numbered from 1.
pub fn start_renaming(tab: BrowserTab, row: Int) {
  tab.click("Our valleys")
  tab.click(css("li:nth-child({row}) > .rename"))
}

pub fn rename_kept(tab: BrowserTab, row: Int, name: Str) {
  start_renaming(tab, row)
  tab.type("New name", name)
  tab.click("Save")
  tab.click("Close")
}

pub fn keep_by_link(tab: BrowserTab, name: Str, puzzle: Puzzle) {
  tab.visit("/#{link.code_of(Design.named(name, puzzle) else panic("that name won't do"))}")
}

// Opens a new tab by a link to this puzzle.
pub fn open_puzzle(puzzle: Puzzle) -> BrowserTab {
  test_tabs.open_tab("/#{link.code_of(Design { name: "Ours", puzzle })}")
}

// How a tab learns of another's work. One that was frozen hears of it all at once, or not at all.
pub type Hearing = at_once | late | not_at_all

pub fn in_another_tab(tab: BrowserTab, hearing: Hearing, work: fn(BrowserTab)) {
  if hearing == :at_once {
    work(test_tabs.open_tab("/"))
    return
  }

  other = test_tabs.open_blank_tab(browser: "unheard")
  copy_storage(tab, other, false)
  other.visit("/")
  work(other)
  copy_storage(other, tab, hearing == :late)
}

fn copy_storage(from: BrowserTab, to: BrowserTab, is_heard: Bool) {
  for key in from.stored_keys(:local) + to.stored_keys(:local) {
    text = from.stored(:local, key)
    if to.stored(:local, key) != text { to.store(:local, key, text, is_heard: is_heard) }
  }
}
