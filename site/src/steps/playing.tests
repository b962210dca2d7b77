// The steps by which the page tests play a valley.
import test_tabs { BrowserTab, becomes_true, css, role }
import ./reading { place_names, speech }

// The two short ways across valley 1. He sits down at the hill, unless its limit has been raised.
pub const through_the_ford = ["Salt pans", "Olive tree", "Baker"]
pub const over_the_hill = ["Salt pans", "Well", "Baker"]

pub fn click_each(tab: BrowserTab, buttons: [Str]) {
  for button in buttons { tab.click(button) }
}

pub fn press_each(tab: BrowserTab, keys: [Str]) {
  for key in keys { tab.press(key) }
}

// Valleys are numbered from 1 here, as they are on the page.
pub fn pick_valley(tab: BrowserTab, number: Int) {
  tab.click(css("[role=tab]:nth-child({number})"))
}

pub fn trace_through(tab: BrowserTab, places: [Str]) {
  for place in places { tab.click(role(:button, place)) }
}

pub fn trace_by_keys(tab: BrowserTab, places: [Str]) {
  for place in places { tab.press_in(role(:button, place), "enter") }
}

pub fn follow_hints(tab: BrowserTab) {
  names = place_names(tab)
  loop {
    tab.click("Hint")
    advice = speech(tab)
    name = names.first_where(it => advice.contains("try the {it.lower_ascii()} next")) else return
    trace_through(tab, [name])
  }
}

// Every frame has to run, so a low rate keeps a test quick.
pub fn set_off(tab: BrowserTab) {
  tab.set_frame_rate(10)
  tab.click("Set off")
}

pub fn walk(tab: BrowserTab) {
  set_off(tab)
  expect tab.is_visible("Stop")
  expect becomes_true(1m, () => not tab.is_visible("Stop"))
}

// Traces a route, walks it, and closes "All delivered!".
pub fn win_by(tab: BrowserTab, places: [Str]) {
  trace_through(tab, places)
  walk(tab)
  tab.press("escape")
}

// Saves a carrot for filling every order in the first few valleys, and reloads.
pub fn finish_valleys(tab: BrowserTab, count: Int) {
  prizes = List.filled_by(count, i => `{"valley":` + "{i}" + `,"carrot":"delivered"}`)
  tab.store(:local, "progress", `{"prizes":[` + prizes.join(",") + "]}")
  tab.reload()
}
