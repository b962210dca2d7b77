// Steps and questions that the page tests share.
import test_tabs { BrowserTab, css }

pub fn trace_through(tab: BrowserTab, places: [Str]) {
  for place in places { tab.click(test_tabs.role(:button, place)) }
}

pub fn speech(tab: BrowserTab) -> Text { tab.texts(css(".speech")).join("") }

pub fn roads_traced(tab: BrowserTab) -> Int { tab.count(css(".walked, .unwalked")) }
