import random
import test_tabs { BrowserTab, css, role }

import ./helpers/actions { open_sentence, open_still, open_with, paste_chapter, press_keys }
import ./helpers/reading { chapter, editor_says, figures }
import ./helpers/texts { late }

with test_tabs

const drone = "We went down. We got wet. We saw déjà. We came up.\n\n* * *\n\nIt was over at last, and we slept."

test "the text shows every sentence, and lights those in a run" {
  tab = open_with(drone)
  tab.click(role(:tab, "Text"))
  glowing: List<Text> = ["We went down.", "We got wet.", "We saw déjà.", "We came up."]
  expect tab.texts(css(".sentence")) == glowing + ["It was over at last, and we slept."]
  expect tab.texts(css(".sentence.glowing")) == glowing
  expect tab.texts(css(".paragraph-number")) == ["1", "2"]
}

test "rewriting a sentence of a run puts the run out, and changes nothing else" {
  tab = open_with(drone)
  tab.click(css(".run .words", text: "We came up."))
  expect tab.is_focused("Sentence") and tab.value("Sentence") == "We came up."
  expect editor_says(tab) == ["Sentence 4 of 5", "3 words, glowing in run 1"]
  tab.type("Sentence", "Then, cold and blind, we came up.")
  expect editor_says(tab) == ["Sentence 4 of 5", "7 words"] and tab.is_visible("Nothing glows.")
  tab.press("enter")
  expect editor_says(tab) == []
  expect chapter(tab) == drone.replace("We came", "Then, cold and blind, we came")
}

test "a sentence can be split, left unfinished, removed and put back" {
  tab = open_with(drone)
  open_sentence(tab, "We got wet.")
  tab.type("Sentence", "Rain. It came through the roof all night.")
  expect editor_says(tab) == ["Sentences 2–3 of 6", "1 + 7 words"]
  expect tab.texts(css(".chosen")) == ["Rain.", "It came through the roof all night."]
  tab.type("Sentence", "Rain")
  expect editor_says(tab)
    == ["Sentence 2 of 5", "As it stands, this will run on into the next sentence."]
  tab.type("Sentence", "")
  expect editor_says(tab) == ["Sentence removed", "No words"]
  expect chapter(tab) == drone.replace("We got wet. ", "")
  tab.click("Revert")
  expect chapter(tab) == drone and tab.value("Sentence") == "We got wet."
}

test "a sentence that's left without an ending joins the next" {
  tab = open_with("One. Two. Three.")
  open_sentence(tab, "One.")
  tab.type("Sentence", "Half,")
  expect tab.texts(css(".sentence")) == ["Half,", "Two.", "Three."]
  tab.click("Done")
  expect tab.texts(css(".sentence")) == ["Half, Two.", "Three."]
  expect chapter(tab) == "Half, Two. Three."
}

test "the editor warns of a draft that only looks finished" {
  tab = open_with("One. I left.")
  open_sentence(tab, "One.")
  for draft in ["Try plan B.", "Well…"] {
    tab.type("Sentence", draft)
    expect editor_says(tab)[1].ends_with("this will run on into the next sentence.")
  }

  tab.click("Done")
  expect tab.texts(css(".sentence")) == ["Well… I left."]
}

test "moving to another sentence keeps the edit, and each sentence is one step to undo" {
  tab = open_with("One. Two.")
  open_sentence(tab, "One.")
  expect tab.is_disabled("Previous sentence")
  tab.type("Sentence", "Half.")
  tab.type("Sentence", "Half. Whole.")
  tab.click("Next sentence")
  expect tab.value("Sentence") == "Two." and tab.is_disabled("Next sentence")
  tab.type("Sentence", "Deux.")
  tab.click("Undo")
  expect chapter(tab) == "Half. Whole. Two." and editor_says(tab) == []
  tab.click("Undo")
  expect chapter(tab) == "One. Two."
  tab.click("Redo")
  open_sentence(tab, "Two.")
  tab.click("Previous sentence")
  tab.type("Sentence", "All.")
  expect chapter(tab) == "Half. All. Two." and tab.is_disabled("Redo")
}

test "an edit outlasts Escape and a reload" {
  tab = open_with("One. Two.")
  open_sentence(tab, "One.")
  tab.type("Sentence", "Uno.")
  tab.press("escape")
  open_sentence(tab, "Two.")
  tab.type("Sentence", "Do")
  tab.reload()
  expect chapter(tab) == "Uno. Do"
}

test "a new chapter closes the editor, and so does an edit in another tab" {
  tab = open_with("One. Two.")
  open_sentence(tab, "Two.")
  tab.type("Sentence", "Dos.")
  paste_chapter(tab, "Three.")
  expect editor_says(tab) == []
  tab.click("Undo")
  open_sentence(tab, "Dos.")
  other = open_still()
  open_sentence(other, "One.")
  other.type("Sentence", "Uno.")
  expect editor_says(tab) == [] and chapter(tab) == "Uno. Dos."
}

test "removing the only sentence leaves an empty cave" {
  tab = open_with("Alone.")
  open_sentence(tab, "Alone.")
  tab.type("Sentence", "")
  tab.click("Done")
  expect figures(tab) == ["0", "0", "0.0", "0%"]
}

table Draft | text: Str {
  short     | "Uno."
  split     | "Déjà 🦇 vu? It fell 3.5 m!"
  titled    | "Ask Dr. Lee."
}

type Move = choose(Int) | write(Draft) | revert | done | undo | redo | reload

// The chapter as a plain list of sentences, and the versions that Undo and Redo lead to.
type Model {
  now: List<Text>,
  earlier: List<List<Text>> = [],
  later: List<List<Text>> = [],
  open: (Int, List<Text>)? = none,
}

fn Model.finish(edit self) {
  (_, original) = @open.take() else return
  if original == @now { return }
  @earlier.push(original)
  @later.clear()
}

fn make_move(tab: BrowserTab, edit model: Model, move: Move) {
  match move {
    :choose(choice) => {
      model.finish()
      index = choice % model.now.size
      tab.click(css("#sentence-{index}"))
      expect tab.value("Sentence") == model.now[index]
      model.open = (index, model.now)
    }
    :write(draft) => if model.open is some((index, original)) {
      tab.type("Sentence", draft.text)
      typed = draft.text.replace("? ", "?|").split('|').list().map(part => Text(part))
      model.now = original[..index] + typed + original[index + 1..]
    }
    :revert => if model.open is some((_, original)) and original != model.now {
      tab.click("Revert")
      model.now = original
    }
    :done => if model.open is not none {
      tab.click("Done")
      model.finish()
    }
    :undo => if not tab.is_disabled("Undo") {
      tab.click("Undo")
      model.finish()
      previous = model.earlier.pop() else panic("Undo was offered with nothing to undo")
      model.later.push(replace(edit model.now, previous))
    }
    :redo => if not tab.is_disabled("Redo") {
      tab.click("Redo")
      model.finish()
      next = model.later.pop() else panic("Redo was offered with nothing to redo")
      model.earlier.push(replace(edit model.now, next))
    }
    :reload => {
      tab.reload()
      tab.click(role(:tab, "Text"))
      model = Model { now: model.now }
    }
  }
}

fn follow(moves: [Move]) {
  var model = Model { now: ["“Été.”", "We got wet.", "Three!"] }
  tab = open_with(model.now.join(" "))

  // The reload leaves nothing to undo.
  for move in [Move.reload, :choose(1), :write(:split)] + moves {
    make_move(tab, edit model, move)
    is_edited = model.open is some((_, original)) and original != model.now
    expect tab.texts(css(".sentence")) == model.now and chapter(tab) == model.now.join(" ")
    expect tab.is_disabled("Undo") == (model.earlier.is_empty() and not is_edited)
    expect tab.is_disabled("Redo") == (model.later.is_empty() or is_edited)
  }
}

// Each move takes a real browser a moment, so these are a few long walks and not many short ones.
test "what's shown and what's copied agree with a plain list of sentences" {
  set_time_limit(120s)
  var rng = random.new(each(1, 2))
  follow(List.filled_by(40, _ => match rng.below(12) {
    0..=2 => Move.choose(rng.below(6))
    3..=6 => :write(Draft.all[rng.below(Draft.all.size)])
    7 => :revert
    8 => :done
    9 | 10 => :undo
    else => :redo
  }))
}

test "they agree through each kind of move" {
  set_time_limit(120s)
  follow([
    :choose(3), :write(:titled), :revert, :write(:short), :choose(2), :write(:short), :done, :undo,
    :undo, :choose(0), :redo, :choose(0), :write(:split), :undo, :redo, :reload,
  ])
}

test "going on from a half-typed sentence rewrites just the one that was clicked" {
  tab = open_with("One. Two. Three.")
  open_sentence(tab, "One.")
  tab.type("Sentence", "Déjà 🦇 half,")
  open_sentence(tab, "Two.")
  expect tab.value("Sentence") == "Two."
  tab.type("Sentence", "whole.")
  expect chapter(tab) == "Déjà 🦇 half, whole. Three."
}

test "the mark that holds a half-typed sentence apart is never saved" {
  tab = open_with("One. Two.")
  open_sentence(tab, "One.")
  tab.type("Sentence", "Ask Dr.")
  tab.click(css("#sentence-0"))
  expect tab.value("Sentence") == "Ask Dr. Two."
  expect chapter(tab) == "Ask Dr. Two."
}

fn delete_the_first() -> BrowserTab {
  tab = open_with(late)
  open_sentence(tab, "It was late.")
  press_keys(tab, "ctrl+a backspace")
  tab
}

test "Ctrl+Z brings back a deleted sentence, but not a second time after Revert" {
  tab = delete_the_first()
  if each(false, true) { tab.click("Revert") }
  tab.press("ctrl+z")
  expect tab.is_focused("Sentence") and chapter(tab) == late
}

test "Ctrl+Z doesn't put a deleted sentence into the one that's opened next" {
  set_time_limit(120s)
  tab = delete_the_first()
  if each(true, false) { tab.click("Next sentence") } else { open_sentence(tab, "We left.") }
  for key in ["ctrl+z", "ctrl+z", "ctrl+shift+z", "ctrl+shift+z"] {
    tab.press(key)
    expect tab.is_focused("Sentence")
      and tab.texts(css(".sentence")) == ["Nobody came.", "We left."]
  }

  expect chapter(tab) == "Nobody came. We left."
  tab.click("Undo")
  expect chapter(tab) == late
}

test "a word with a period and an apostrophe opens whole, and makes no run of its halves" {
  tab = open_with("We saw D.C.’s parks. We saw L.A.’s beaches.")
  expect tab.is_visible("Nothing glows.")
  open_sentence(tab, "We saw L.A.’s beaches.")
  expect tab.value("Sentence") == "We saw L.A.’s beaches."
  expect editor_says(tab) == ["Sentence 2 of 2", "4 words"]
}

test "the editor gives the lengths of up to five sentences, and then only their sum" {
  tab = open_with(late)
  open_sentence(tab, "Nobody came.")
  tab.type("Sentence", "Go. Go. Go. Go. Go.")
  expect editor_says(tab) == ["Sentences 2–6 of 7", "1 + 1 + 1 + 1 + 1 words, glowing in run 1"]
  tab.paste("Sentence", " Go.")
  expect editor_says(tab) == ["Sentences 2–7 of 8", "6 words, glowing in run 1"]
}
