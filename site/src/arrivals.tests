import random
import test_tabs { css }

import ./helpers/actions {
  Way, bring, choose_earlier, open_still, open_with, rewrite, rewrite_first,
}
import ./helpers/reading { chapter, earlier_rows, listed_changes }
import ./helpers/texts { door, packed }
import ./shelf { sample }

with test_tabs

test "a chapter that stray pastes replaced comes back after a reload, with its rewrites" {
  tab = open_with("It was late. Nobody came.")
  rewrite_first(tab, "It was very late.")
  bring(tab, :paste, "stalactite")
  bring(tab, :paste, "rope")
  tab.reload()
  expect earlier_rows(tab) == ["stalactite 1 word", "It was very late. Nobody came. 6 words"]
  choose_earlier(tab, "It was very late. Nobody came.")
  expect chapter(tab) == "It was very late. Nobody came."
  expect earlier_rows(tab) == ["rope 1 word", "stalactite 1 word"]
  tab.click("Undo")
  expect chapter(tab) == "rope"
  expect earlier_rows(tab) == ["stalactite 1 word", "It was very late. Nobody came. 6 words"]
}

const numbers: List<Text> = ["One.", "Two.", "Three.", "Four.", "Five.", "Six.", "Seven."]

fn rows_of(texts: [Text]) -> List<Text> { texts.map(word => "{word} 1 word") }

test "five are kept, newest first and none twice, and they fit a phone" {
  set_time_limit(120s)
  tab = open_still()
  for i, word in numbers { bring(tab, Way.all[i % Way.all.size], word) }
  expect earlier_rows(tab) == rows_of(["Six.", "Five.", "Four.", "Three.", "Two."])
  bring(tab, :paste, "Seven.")
  expect earlier_rows(tab) == rows_of(["Six.", "Five.", "Four.", "Three.", "Two."])
  bring(tab, :paste, "Four.")
  expect earlier_rows(tab) == rows_of(["Seven.", "Six.", "Five.", "Three.", "Two."])
  tab.resize(390, 800)
  tab.click("Paste a chapter")
  (buttons, toasts) = (tab.bounding_boxes(css("form button")), tab.bounding_boxes(css(".toast")))
  for box in buttons {
    expect box.x >= 0.0 and box.x + box.width <= 390.0 and box.y + box.height <= 800.0
    expect not toasts.any(toast => toast.overlaps(box))
  }

  tab.click(css(".opening", text: "Two."))
  expect chapter(tab) == "Two."
}

test "a chapter is listed by its opening words, and its words are counted as the cave's are" {
  long = "  One—two, three.\n\n* * *\n\n{"Drip drop.\t".repeat(500)}"
  tab = open_with(long)
  bring(tab, :paste, "rope")
  expect earlier_rows(tab)
    == ["One—two, three. * * * Drip drop. Drip drop. Drip drop. Drip… 1,003 words"]
  tab.click("Paste a chapter")
  tab.click(css(".opening"))
  expect chapter(tab) == long
}

test "the sample is kept once it's rewritten, and a chapter that was emptied isn't" {
  tab = open_still()
  rewrite_first(tab, "Mine.")
  bring(tab, :paste, "One.")
  rewrite_first(tab, "")
  bring(tab, :paste, "Two.")
  expect earlier_rows(tab) is [row] and row.starts_with("Mine. Cold came out.")
}

test "Undo and Redo keep a chapter that they replace, but not each wording of one" {
  set_time_limit(120s)
  tab = open_with("One.")
  bring(tab, :paste, "Two.")
  rewrite_first(tab, "Deux.")
  bring(tab, :paste, "Three.")
  for (button, now, rows) in [
    ("Undo", "Deux.", ["Three.", "One."]), ("Undo", "Two.", ["Three.", "One."]),
    ("Undo", "One.", ["Two.", "Three."]), ("Redo", "Two.", ["One.", "Three."]),
    ("Redo", "Deux.", ["One.", "Three."]), ("Redo", "Three.", ["Deux.", "One."]),
  ] {
    tab.click(button)
    expect chapter(tab) == now and earlier_rows(tab) == rows_of(rows.map(row => Text(row)))
  }
}

test "a tab that slept through another's work keeps that work when it's pasted into" {
  tab = open_with("One.")
  tab.store(:local, "chapter", `{"text":"Three."}`, is_heard: false)
  tab.store(:local, "shelf", `{"texts":["Two.","One."]}`, is_heard: false)
  bring(tab, :paste, "Four.")
  expect earlier_rows(tab) == rows_of(["Three.", "Two.", "One."])
}

// The chapter and those that it replaced, by README.md's rules.
type Model {
  now: Text,
  original: Text,
  replaced: List<Text> = [],
  originals: Map<Text, Text> = Map(),
}

fn Model.bring(edit self, text: Str) {
  if text == @now { return }
  previous = replace(edit @now, text)
  @originals[previous] = @original
  @original = if @replaced.has(text) {
    @originals.get(text) else panic("it was replaced")
  } else {
    text
  }

  @replaced.retain(other => other != previous and other != text)
  if previous != sample { @replaced.insert(0, previous) }
  if @replaced.size == 6 { _ = @replaced.pop() }
}

fn Model.shown(self) -> List<Text> { @replaced.filter(other => other != @now) }

// Each move takes a real browser a moment, so these are a few long walks and not many short ones.
test "whichever way chapters come in, and in whichever tab, the last five can be brought back" {
  set_time_limit(240s)
  var rng = random.new(each(1, 2)), model = Model { now: sample, original: sample }
  tabs = [open_still(), open_still()]
  for _ in 0..30 {
    (tab, word, shown) = (tabs[rng.below(2)], numbers[rng.below(numbers.size)], model.shown())
    match rng.below(12) {
      0 => tab.reload()
      1 => {
        tab.click("Paste a chapter")
        tab.click("Use the sample")
        model.bring(sample)
      }
      2 | 3 if model.now != sample => {
        rewrite_first(tab, word)
        model.now = word
      }
      4 | 5 if not shown.is_empty() => {
        choice = shown[rng.below(shown.size)]
        choose_earlier(tab, choice)
        model.bring(choice)
      }
      else => {
        bring(tab, Way.all[rng.below(Way.all.size)], word)
        model.bring(word)
      }
    }

    reader = tabs[rng.below(2)]
    expect chapter(reader) == model.now and earlier_rows(reader) == rows_of(model.shown())
    expect listed_changes(reader).join("")
      == (if model.now == model.original { "" } else { "{model.original}>{model.now}" })
  }
}

test "a chapter keeps its original when it's brought back, or its very text is pasted" {
  set_time_limit(120s)
  tab = open_with(door)
  rewrite(tab, "Nobody came.", "Nobody ever came.")
  (edited, one) = (chapter(tab), [Text("Nobody came.>Nobody ever came.")])
  bring(tab, :paste, "rope")
  expect listed_changes(tab) == []
  tab.reload()
  tab.click("Paste a chapter")
  tab.click(css(".earlier .opening"))
  expect listed_changes(tab) == one
  bring(tab, :paste, edited)
  expect listed_changes(tab) == one
  bring(tab, :paste, packed)
  expect listed_changes(tab) == []
  tab.click("Keep my line breaks")
  expect listed_changes(tab) == []
  tab.click("Undo")
  expect listed_changes(tab) == []
  bring(tab, :dialog, edited)
  expect listed_changes(tab) == one
}

test "a chapter's very text keeps its original even if it's joined on the way in" {
  tab = open_with("We packed:\nrope\ntwo lamps")
  tab.click("Keep my line breaks")
  rewrite(tab, "We packed:", "We took:")
  bring(tab, :paste, chapter(tab))
  expect listed_changes(tab) == ["We packed:>We took:", "rope¶two lamps>rope two lamps"]
  tab.click("Keep my line breaks")
  expect listed_changes(tab) == ["We packed:>We took:"]
}

test "the original goes with its chapter through Undo and Redo" {
  set_time_limit(120s)
  tab = open_with("One.")
  rewrite(tab, "One.", "Un.")
  bring(tab, :paste, "Two.")
  rewrite(tab, "Two.", "Deux.")
  for (button, expected) in [
    ("Undo", ""), ("Undo", "One.>Un."), ("Undo", ""), ("Redo", "One.>Un."), ("Redo", ""),
    ("Redo", "Two.>Deux."),
  ] {
    tab.click(button)
    expect listed_changes(tab).join("") == expected
  }
}
