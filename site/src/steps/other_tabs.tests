// Work that goes on in another tab.
import test_tabs { BrowserTab, open_blank_tab, open_tab }

// How a tab learns of another's work. One that was frozen hears of it all at once, or not at all.
pub type Hearing = at_once | late | not_at_all

pub fn in_another_tab(tab: BrowserTab, hearing: Hearing, work: fn(BrowserTab)) {
  if hearing == :at_once {
    work(open_tab("/"))
    return
  }

  other = open_blank_tab(browser: "unheard")
  copy_storage(tab, other, false)
  other.visit("/")
  work(other)
  copy_storage(other, tab, hearing == :late)
}

fn copy_storage(from: BrowserTab, to: BrowserTab, is_heard: Bool) {
  for key in from.stored_keys(:local) + to.stored_keys(:local) {
    text = from.stored(:local, key)
    if to.stored(:local, key) != text { to.store(:local, key, text, is_heard: is_heard) }
  }
}
