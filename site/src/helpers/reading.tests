// Reading back what the page says. Each of these may click to get there.
import test_tabs { BrowserTab, css }

import ./actions { open_changes }

pub fn chapter(tab: BrowserTab) -> Text {
  tab.click("Copy the text")
  tab.copied() else panic("nothing was copied")
}

// The words, the sentences, the average and the glow.
pub fn figures(tab: BrowserTab) -> List<Text> { tab.texts(css(".figures dd")) }

// The name that the canvas has.
pub fn description(tab: BrowserTab) -> Text { tab.name_of(css("#cave")) }

// The dialog's list of earlier chapters, each as its opening words and its word count.
pub fn earlier_rows(tab: BrowserTab) -> List<Text> {
  tab.click("Paste a chapter")
  rows = tab.texts(css(".earlier li"))
  tab.press("escape")
  rows
}

// Each change's old and new text, with a ">" between them.
pub fn listed_changes(tab: BrowserTab) -> List<Text> {
  open_changes(tab)
  (was, now) = (tab.texts(css(".was")), tab.texts(css(".now")))
  expect tab.texts(css(".count")) == ["{was.size}"]
    and tab.is_visible("No changes.") == was.is_empty()
  List.filled_by(was.size, i => "{was[i]}>{now[i]}")
}

// The editor's heading and its verdict, or nothing if it's closed.
pub fn editor_says(tab: BrowserTab) -> List<Text> {
  tab.texts(css(".editor h2")) + tab.texts(css(".editor p"))
}
