// Reads and writes the saved text, behind the page's back.
import test_tabs { BrowserTab, open_blank_tab }

// Opens the page in a browser that has this text as its saved progress.
pub fn open_saved(text: Str) -> BrowserTab {
  tab = open_blank_tab()
  tab.store(:local, "progress", text)
  tab.visit("/")
  tab
}

pub fn stored_save(tab: BrowserTab) -> Text? { tab.stored(:local, "progress") }

pub fn saved_text(tab: BrowserTab) -> Text { stored_save(tab) else panic("nothing was saved") }
