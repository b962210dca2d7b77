// The steps by which the page tests make a valley in the workshop.
import test_tabs { BrowserTab, becomes_true, role }
import ./playing { click_each, pick_valley }
import ./reading { speech }

pub fn make_your_own(tab: BrowserTab, number: Int) {
  pick_valley(tab, number)
  tab.click("Make your own")
}

pub fn verdict_of(tab: BrowserTab) -> Text {
  expect becomes_true(1s, () => speech(tab) != "Let me think…")
  speech(tab)
}

pub fn set_figure(tab: BrowserTab, part: Str, figure: Str, count: Int) {
  tab.click(role(:button, part))
  tab.type(figure, "{count}")
}

pub fn turn_into(tab: BrowserTab, place: Str, site: Str) {
  tab.click(role(:button, place))
  tab.click("Place")
  tab.click(role(:option, site))
}

pub fn keep_as(tab: BrowserTab, name: Str) {
  tab.type("Name", name)
  expect verdict_of(tab).starts_with("It can be done!")
  tab.click("Keep it")
}

pub fn keep_copy(tab: BrowserTab, number: Int, name: Str) {
  make_your_own(tab, number)
  keep_as(tab, name)
}

// Keeps the first valley, with a hill that he can climb without wetting the salt.
pub fn keep_dry_feet(tab: BrowserTab, name: Str = "Dry feet") {
  make_your_own(tab, 1)
  set_figure(tab, "Road between Well and Baker", "Limit", 8)
  expect verdict_of(tab).ends_with(" 3 roads, and my thriftiest has no salt dissolved.")
  keep_as(tab, name)
}

pub fn throw_draft_away(tab: BrowserTab) { click_each(tab, ["Throw it away", "Throw away"]) }
