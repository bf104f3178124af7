import test_tabs { BrowserTab, css, role }

import ./helpers { chapter, open_still, open_with, paste_chapter }

with test_tabs

const drone = "We went down. We got wet. We saw déjà. We came up.\n\n* * *\n\nIt was over at last, and we slept."

fn open_sentence(tab: BrowserTab, text: Str) {
  tab.click(role(:tab, "Text"))
  tab.click(css(".sentence", text: text))
}

fn said(tab: BrowserTab) -> List<Text> {
  tab.texts(css(".editor h2")) + tab.texts(css(".editor p"))
}

test "the text shows every sentence, and lights those in a run" {
  tab = open_with(drone)
  tab.click(role(:tab, "Text"))
  glowing: List<Text> = ["We went down.", "We got wet.", "We saw déjà.", "We came up."]
  expect tab.texts(css(".sentence")) == glowing + ["It was over at last, and we slept."]
  expect tab.texts(css(".sentence.glowing")) == glowing
  expect tab.texts(css(".paragraph-number")) == ["1", "2"]
}

test "rewriting a sentence of a run puts the run out, and changes nothing else" {
  tab = open_with(drone)
  tab.click(css(".run .words", text: "We came up."))
  expect tab.is_focused("Sentence") and tab.value("Sentence") == "We came up."
  expect said(tab) == ["Sentence 4 of 5", "3 words, glowing in run 1"]
  tab.type("Sentence", "Then, cold and blind, we came up.")
  expect said(tab) == ["Sentence 4 of 5", "7 words"] and tab.is_visible("Nothing glows.")
  tab.press("enter")
  expect said(tab) == []
  expect chapter(tab) == drone.replace("We came", "Then, cold and blind, we came")
}

test "a sentence can be split, left unfinished, removed and put back" {
  tab = open_with(drone)
  open_sentence(tab, "We got wet.")
  tab.type("Sentence", "Rain. It came through the roof all night.")
  expect said(tab) == ["Sentences 2–3 of 6", "1 + 7 words"]
  expect tab.texts(css(".chosen")) == ["Rain.", "It came through the roof all night."]
  tab.type("Sentence", "Rain")
  expect said(tab)
    == ["Sentence 2 of 5", "With no ending, this will run on into the next sentence."]
  tab.type("Sentence", "")
  expect said(tab) == ["Sentence removed", "No words"]
  expect chapter(tab) == drone.replace("We got wet. ", "")
  tab.click("Revert")
  expect chapter(tab) == drone and tab.value("Sentence") == "We got wet."
}

test "a sentence that's left without an ending joins the next" {
  tab = open_with("One. Two. Three.")
  open_sentence(tab, "One.")
  tab.type("Sentence", "Half,")
  expect tab.texts(css(".sentence")) == ["Half,", "Two.", "Three."]
  tab.click("Done")
  expect tab.texts(css(".sentence")) == ["Half, Two.", "Three."]
  expect chapter(tab) == "Half, Two. Three."
}

test "moving to another sentence keeps the edit, and each sentence is one step to undo" {
  tab = open_with("One. Two.")
  open_sentence(tab, "One.")
  expect tab.is_disabled("Previous sentence")
  tab.type("Sentence", "Half.")
  tab.type("Sentence", "Half. Whole.")
  tab.click("Next sentence")
  expect tab.value("Sentence") == "Two." and tab.is_disabled("Next sentence")
  tab.type("Sentence", "Deux.")
  tab.click("Undo")
  expect chapter(tab) == "Half. Whole. Two." and said(tab) == []
  tab.click("Undo")
  expect chapter(tab) == "One. Two."
  tab.click("Redo")
  open_sentence(tab, "Two.")
  tab.click("Previous sentence")
  tab.type("Sentence", "All.")
  expect chapter(tab) == "Half. All. Two." and tab.is_disabled("Redo")
}

test "an edit outlasts Escape and a reload" {
  tab = open_with("One. Two.")
  open_sentence(tab, "One.")
  tab.type("Sentence", "Uno.")
  tab.press("escape")
  open_sentence(tab, "Two.")
  tab.type("Sentence", "Do")
  tab.reload()
  expect chapter(tab) == "Uno. Do"
}

test "a new chapter closes the editor, and so does an edit in another tab" {
  tab = open_with("One. Two.")
  open_sentence(tab, "Two.")
  tab.type("Sentence", "Dos.")
  paste_chapter(tab, "Three.")
  expect said(tab) == []
  tab.click("Undo")
  open_sentence(tab, "Dos.")
  other = open_still()
  open_sentence(other, "One.")
  other.type("Sentence", "Uno.")
  expect said(tab) == [] and chapter(tab) == "Uno. Dos."
}

test "removing the only sentence leaves an empty cave" {
  tab = open_with("Alone.")
  open_sentence(tab, "Alone.")
  tab.type("Sentence", "")
  tab.click("Done")
  expect tab.texts(css(".figures dd")) == ["0", "0", "0.0", "0%"]
}
