// What the page tests read from the page.
import test_tabs { BrowserTab, css }

pub fn title(tab: BrowserTab) -> Text { tab.texts(css(".story h2")).join("") }

pub fn speech(tab: BrowserTab) -> Text { tab.texts(css(".speech")).join("") }

pub fn roads_traced(tab: BrowserTab) -> Int { tab.count(css(".traced")) }

// The places that the route goes to, as the strip under the map names them.
pub fn stops_of(tab: BrowserTab) -> List<Text> { tab.texts(css(".diary b")) }

// The salt that's loaded, carried, sold and dissolved.
pub fn tally(tab: BrowserTab) -> List<Int> {
  tab.texts(css(".tally b")).map(it => it.to_int() else panic("the tally has {it} for a figure"))
}

// The page shows a carrot in several places, so `within` is a selector for the part to look at.
pub fn carrots_won(tab: BrowserTab, within: Str = "body") -> Int { tab.count(css("{within} .won")) }

pub fn roads_and_carrots(tab: BrowserTab) -> (Int, Int) { (roads_traced(tab), carrots_won(tab)) }

pub fn place_names(tab: BrowserTab) -> List<Text> { tab.texts(css(".map .name")) }

pub fn map_words(tab: BrowserTab) -> List<Text> { tab.texts(css(".map text")) }

// The label of the mark where he'll sit down, if there is one.
pub fn marks_on(tab: BrowserTab) -> List<Text> { tab.texts(css(".sitting-mark")) }

pub fn where_milo_is(tab: BrowserTab) -> Text? { tab.attribute(css(".milo"), "transform") }

pub fn boxes_open(tab: BrowserTab) -> Int { tab.count(css("dialog")) }

pub fn all_stored(tab: BrowserTab) -> List<(Text, Text?)> {
  tab.stored_keys(:local).map(key => (key, tab.stored(:local, key)))
}

pub fn is_celebrating(tab: BrowserTab) -> Bool { tab.count(css(".celebration")) == 1 }
