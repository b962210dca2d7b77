// The steps by which the page tests open links and use the shelf.
import test_tabs { BrowserTab, css, open_blank_tab }
import ../rules/design { Design }
import ../rules/link
import ../rules/puzzle { Puzzle }
import ../rules/samples { dry_feet, made_from, sent_code }
import ./playing { click_each }

// Names enough to fill the shelf.
pub const dozen: List<Text> = ["A", "B", "C", "D", "E", "F", "G", "H", "I", "J", "K", "L"]

pub fn link_to(name: Str, puzzle: Puzzle) -> Text {
  "/#{link.code_of(Design.named(name, puzzle) else panic("that name won't do"))}"
}

// Gift is valley 1 with a hill of 8 between Well and Baker, so `over_the_hill` wins it.
pub fn link_to_gift(name: Str = "Gift") -> Text { link_to(name, dry_feet().puzzle) }

// Follows a link to the puzzle under each name, which leaves the last one open.
pub fn shelve(tab: BrowserTab, names: [Text], puzzle: Puzzle = made_from(1, [])) {
  for name in names { tab.visit(link_to(name, puzzle)) }
}

// The link's path and fragment.
pub fn copy_link(tab: BrowserTab) -> Text {
  tab.click("Copy link")
  shown = tab.value("This valley's link")
  expect tab.copied() == shown and shown.starts_with("http")
  tab.click("Close")
  "/{shown.cut_last('/').1 else panic("it has no path")}"
}

pub fn names_on_shelf(tab: BrowserTab) -> List<Text> {
  tab.click("Our valleys")
  names = tab.texts(css(".kept"))
  tab.click("Close")
  names
}

pub fn open_kept(tab: BrowserTab, name: Str) {
  tab.click("Our valleys")
  tab.click(css(".kept", text: name))
}

// Rows are numbered from 1.
pub fn open_row(tab: BrowserTab, row: Int) {
  click_each(tab, ["Our valleys", css("li:nth-child({row}) > .kept")])
}

pub fn remove_kept(tab: BrowserTab, name: Str) {
  click_each(tab, ["Our valleys", "Remove {name}", "Remove", "Close"])
}

pub fn start_renaming(tab: BrowserTab, row: Int) {
  tab.click("Our valleys")
  tab.click(css("li:nth-child({row}) > .rename"))
}

pub fn rename_kept(tab: BrowserTab, row: Int, name: Str) {
  start_renaming(tab, row)
  tab.type("New name", name)
  tab.click("Save")
  tab.click("Close")
}

// A browser in which "Dry feet" was kept, traced and won before valleys could be renamed.
pub fn open_old_shelf() -> BrowserTab {
  tab = open_blank_tab()
  valley = `"valley":-1,"code":"` + sent_code + `"`
  tab.store(:local, "kept/{sent_code}", "1")
  tab.store(:local, "routes", `{"sketches":[{` + valley + `,"stops":[1,2]}]}`)
  tab.store(:local, "progress", `{"prizes":[{` + valley + `,"carrot":"quick"}]}`)
  tab.visit("/")
  tab
}
