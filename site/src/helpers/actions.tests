// What a writer does on the page, from opening it to rewriting a sentence.
import test_tabs { BrowserTab, css, open_blank_tab, role }

// Opens the page with nothing animated, so that there's nothing to wait for.
pub fn open_still() -> BrowserTab {
  tab = open_blank_tab()
  tab.set_reduced_motion(true)
  tab.resize(1280, 800)
  tab.visit("/")
  tab
}

pub fn open_with(text: Str) -> BrowserTab {
  tab = open_still()
  paste_chapter(tab, text)
  tab
}

pub fn paste_chapter(tab: BrowserTab, text: Str) {
  tab.click("Paste a chapter")
  tab.paste("Your chapter", text)
  tab.click("Grow it")
}

pub type Way = dialog | paste | dropped_file | opened_file

pub fn bring(tab: BrowserTab, way: Way, text: Str) {
  if way is :dropped_file | :opened_file { tab.add_file("chapter.txt", "text/plain", text.bytes) }
  match way {
    :dialog => paste_chapter(tab, text)
    :paste => tab.paste(css("#cave"), text)
    :dropped_file => tab.drop_files(css("#cave"), ["chapter.txt"])
    :opened_file => {
      tab.click("Paste a chapter")
      tab.type(css("input[type=file]"), "chapter.txt")
    }
  }
}

pub fn choose_earlier(tab: BrowserTab, opening: Str) {
  tab.click("Paste a chapter")
  tab.click(css(".earlier .opening", text: opening))
}

// Opens the dialog on a copy of the chapter.
pub fn open_a_copy(tab: BrowserTab) {
  tab.click("Paste a chapter")
  tab.click("Edit the current text")
}

pub fn change_a_copy(tab: BrowserTab, added: Str) {
  open_a_copy(tab)
  tab.paste("Your chapter", added)
}

// Opens the editor on the first sentence in view.
pub fn open_first(tab: BrowserTab) { tab.press_in(css("#cave"), "enter") }

pub fn open_sentence(tab: BrowserTab, text: Str) {
  tab.click(role(:tab, "Text"))
  tab.click(css(".sentence", text: text))
}

// `index` counts from 0.
pub fn open_sentence_at(tab: BrowserTab, index: Int) {
  tab.click(role(:tab, "Text"))
  tab.click(css("#sentence-{index}"))
}

// This leaves the editor open.
pub fn rewrite_first(tab: BrowserTab, draft: Str) {
  open_first(tab)
  tab.type("Sentence", draft)
}

// Rewrites the one sentence that says `was`, and chooses Done.
pub fn rewrite(tab: BrowserTab, was: Str, now: Str) {
  open_sentence(tab, was)
  tab.type("Sentence", now)
  tab.click("Done")
}

pub fn open_changes(tab: BrowserTab) { tab.click(css("[role=tab]:has(.count)")) }

// Turns "Skip dialogue" on, or off again.
pub fn flip_switch(tab: BrowserTab) {
  tab.click(role(:tab, "Runs"))
  tab.click("Skip dialogue")
}

// Presses each of the keys in turn, as in "ctrl+a backspace".
pub fn press_keys(tab: BrowserTab, keys: Str) {
  for key in keys.words() { tab.press(key) }
}
