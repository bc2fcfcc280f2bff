// Helpers for the page tests.
import json
import test_tabs { BrowserTab, css, open_tab }
import ./design { Design }

// Opens the page with this design already saved.
pub fn open_with(design: Design) -> BrowserTab {
  tab = open_tab("/")
  tab.store(:local, "design", json.encode(design))
  tab.reload()
  tab
}

pub fn verdict(tab: BrowserTab) -> Text { tab.texts(css(".verdict strong")).join("") }

pub fn saved_design(tab: BrowserTab) -> Design {
  json.try_decode<Design>(tab.stored(:local, "design") else "") else panic("nothing is saved")
}
