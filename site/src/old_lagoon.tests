// The Lagoon as the page saved it when birds could still grow up caught. No. 8 is, by nos. 5 and 6.
import test_tabs { BrowserTab, open_blank_tab }

pub const old_lagoon: Str = embed "old_lagoon.json"

pub fn open_saved(text: Str) -> BrowserTab {
  tab = open_blank_tab()
  tab.store(:local, "guide", text)
  tab.visit("/")
  tab
}
