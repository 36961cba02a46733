// Works the page's controls as a person would, for the steps that several tests share.
import test_tabs { BrowserTab, open_blank_tab }

// Opens the page with this text as what the browser has saved.
pub fn open_saved(text: Str) -> BrowserTab {
  tab = open_blank_tab()
  tab.store(:local, "guide", text)
  tab.visit("/")
  tab
}
