// Steps that the page tests share.
import test_tabs { BrowserTab, css, open_blank_tab }

// Opens the page with nothing animated, so that there's nothing to wait for.
pub fn open_still() -> BrowserTab {
  tab = open_blank_tab()
  tab.set_reduced_motion(true)
  tab.resize(1280, 800)
  tab.visit("/")
  tab
}

pub fn open_with(text: Str) -> BrowserTab {
  tab = open_still()
  paste_chapter(tab, text)
  tab
}

pub fn paste_chapter(tab: BrowserTab, text: Str) {
  tab.click("Paste a chapter")
  tab.type("Your chapter", text)
  tab.click("Grow it")
}

pub fn chapter(tab: BrowserTab) -> Text {
  tab.click("Copy the text")
  tab.copied() else panic("nothing was copied")
}

pub fn description(tab: BrowserTab) -> Text { tab.name_of(css("#cave")) }
