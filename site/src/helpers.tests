// What the page tests share.
import test_tabs { BrowserTab, TestColor, css, open_blank_tab, role }

// Five paragraphs, of which the first four are a run.
pub const dialogue = """
  “You came.”
  “You asked.”
  “I did.”
  “I know.”
  He pushed the menu across the table and she left it where it was.

  """

// Opens the page with nothing animated, so that there's nothing to wait for.
pub fn open_still() -> BrowserTab {
  tab = open_blank_tab()
  tab.set_reduced_motion(true)
  tab.resize(1280, 800)
  tab.visit("/")
  tab
}

pub fn open_with(text: Str) -> BrowserTab {
  tab = open_still()
  paste_chapter(tab, text)
  tab
}

pub fn paste_chapter(tab: BrowserTab, text: Str) {
  tab.click("Paste a chapter")
  tab.paste("Your chapter", text)
  tab.click("Grow it")
}

pub const late = "It was late. Nobody came. We left."

// Presses each of the keys in turn, as in "ctrl+a backspace".
pub fn press_keys(tab: BrowserTab, keys: Str) {
  for key in keys.words() { tab.press(key) }
}

pub const lamp =
  "She took the lamp. She found the stairs. She climbed them slowly. She shut the door."

// Turns "Skip dialogue" on, or off again.
pub fn flip_switch(tab: BrowserTab) {
  tab.click(role(:tab, "Runs"))
  tab.click("Skip dialogue")
}

pub fn rewrite_first(tab: BrowserTab, draft: Str) {
  tab.press_in(css("#cave"), "enter")
  tab.type("Sentence", draft)
}

// The dialog's list of earlier chapters, each as its opening words and its word count.
pub fn earlier_rows(tab: BrowserTab) -> List<Text> {
  tab.click("Paste a chapter")
  rows = tab.texts(css(".earlier li"))
  tab.press("escape")
  rows
}

pub fn choose_earlier(tab: BrowserTab, opening: Str) {
  tab.click("Paste a chapter")
  tab.click(css(".earlier .opening", text: opening))
}

pub fn chapter(tab: BrowserTab) -> Text {
  tab.click("Copy the text")
  tab.copied() else panic("nothing was copied")
}

pub fn description(tab: BrowserTab) -> Text { tab.name_of(css("#cave")) }

// What the cave says is at this point of the canvas: a length and a sentence, or nothing.
pub fn label_at(tab: BrowserTab, x: F64, y: F64) -> List<Text> {
  tab.point_at(css("#cave"), x, y)
  tab.texts(css(".label b")) + tab.texts(css(".label p"))
}

pub fn is_amber(color: TestColor) -> Bool {
  color.r > 220 and color.r > color.g + 15 and color.g > color.b
}

pub fn is_chalk(color: TestColor) -> Bool { color.r >= 250 and color.g >= 250 and color.b >= 250 }

pub const door = """
  The door was shut. She took the lamp. She found the stairs. She climbed them slowly.
  Nobody came. It was very late by then, and the wind had dropped.
  """

// Rewrites the one sentence that says `was`, and chooses Done.
pub fn rewrite(tab: BrowserTab, was: Str, now: Str) {
  tab.click(role(:tab, "Text"))
  tab.click(css(".sentence", text: was))
  tab.type("Sentence", now)
  tab.click("Done")
}

pub fn open_changes(tab: BrowserTab) { tab.click(css("[role=tab]:has(.count)")) }

// Each change's old and new text, with a ">" between them.
pub fn listed_changes(tab: BrowserTab) -> List<Text> {
  open_changes(tab)
  (was, now) = (tab.texts(css(".was")), tab.texts(css(".now")))
  expect tab.texts(css(".count")) == ["{was.size}"]
    and tab.is_visible("No changes.") == was.is_empty()
  List.filled_by(was.size, i => "{was[i]}>{now[i]}")
}
