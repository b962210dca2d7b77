// The four phone sizes that the page has to fit.
import test_tabs { BoundingBox, BrowserTab, open_blank_tab }

pub data Phone { width: Int, height: Int }

pub const phones = [
  Phone { width: 390, height: 800 },
  Phone { width: 375, height: 667 },
  Phone { width: 844, height: 390 },
  Phone { width: 667, height: 375 },
]

pub fn Phone.open(self) -> BrowserTab {
  tab = open_blank_tab()
  tab.add_touch_screen()
  tab.resize(@width, @height)
  tab.visit("/")
  tab
}

pub fn Phone.shows(self, box: BoundingBox) -> Bool {
  0.0 <= box.x <= F64(@width) - box.width and 0.0 <= box.y <= F64(@height) - box.height
}
