import random
import test_tabs { BrowserTab, role }

import ./helpers/actions { open_sentence, open_sentence_at, open_with, press_keys }
import ./helpers/reading { chapter }

with test_tabs

const editor = "Sentence"
const dialog = "Your chapter"
const abbreviation = "Add an abbreviation"

// Each way for the page to put other text in a field.
table Filling | field: Str {
  next        | editor
  previous    | editor
  twin        | editor
  click       | editor
  revert      | editor
  copy_of_all | dialog
  other_tab   | dialog
  entered     | abbreviation
  comma       | abbreviation
  pasted_list | abbreviation
  corrected   | abbreviation
  chip        | abbreviation
  escape      | abbreviation
  same_again  | abbreviation
}

const edits = ["x", "y z", "backspace", "ctrl+a backspace", "home delete", "ctrl+a q", "home w"]

fn some_edits(edit rng: random.Rng) -> Text {
  List.filled_by(2, _ => Text(edits[rng.below(edits.size)])).join(" ")
}

// Opens the editor on the second of four sentences, and the field guide above it.
fn open_fields() -> BrowserTab {
  tab = open_with("One. Two. x! Four.")
  open_sentence_at(tab, 1)
  tab.click(role(:tab, "Field guide"))
  tab
}

// Leaves a deletion to be undone, and then has the page fill the field.
fn fill(tab: BrowserTab, filling: Filling) {
  press_keys(tab, "j ctrl+a backspace")
  match filling {
    :next => tab.click("Next sentence")
    :previous => tab.click("Previous sentence")
    :twin => {
      press_keys(tab, "x !")
      tab.click("Next sentence")
    }
    :click => open_sentence(tab, "Four.")
    :revert => tab.click("Revert")
    :copy_of_all => tab.click("Edit the current text")
    :other_tab => tab.store(:local, "draft", `{"text":"Theirs."}`)
    :entered => press_keys(tab, "f enter")
    :comma => press_keys(tab, "f ,")
    :pasted_list => {
      tab.press("f")
      tab.paste(abbreviation, "ig, tab")
    }
    :corrected => tab.press("backspace")
    :chip => tab.click("Dr.")
    :escape => press_keys(tab, "backspace j ctrl+a backspace k escape")
    :same_again => press_keys(tab, "f . enter backspace")
  }
}

fn texts_while_pressing(tab: BrowserTab, field: Str, keys: Str) -> List<Text> {
  keys.words().list().map(key => {
    tab.press(key)
    tab.value(field)
  })
}

// Does some typing. Undo then has to lead back to the field's text as it is now and stop there, and
// redo has to lead forward again, both through no text that the typing didn't make.
fn expect_only_typing_undone(tab: BrowserTab, field: Str, keys: Str) {
  first = tab.value(field)
  held = [first] + texts_while_pressing(tab, field, keys)
  for (key, goal) in [("ctrl+z ", first), ("ctrl+shift+z ", held[held.size - 1])] {
    passed = texts_while_pressing(tab, field, key.repeat(held.size + 1))
    expect passed.all(text => held.has(text)) and passed.last() == goal
    expect tab.is_focused(field)
  }
}

test "however the page fills a field, undo and redo reach all the typing since, and nothing else" {
  set_time_limit(240s)
  filling = Filling.all[each(0..Filling.all.size)]
  var rng = random.new(Int(filling))
  tab = open_fields()
  if filling.field == dialog { tab.click("Paste a chapter") } else { tab.click(filling.field) }
  fill(tab, filling)
  expect_only_typing_undone(tab, filling.field, "")
  expect_only_typing_undone(tab, filling.field, "k {some_edits(edit rng)}")
}

test "undo and redo leave a field alone from elsewhere, and still work on coming back to it" {
  set_time_limit(240s)
  tab = open_fields()
  tab.click(editor)
  press_keys(tab, "ctrl+a backspace")
  (other, leaving) = each(
    (dialog, "tab ctrl+z ctrl+z escape"),
    (abbreviation, "tab ctrl+y"),
    (abbreviation, "ctrl+a backspace"),
    (abbreviation, ""),
  )
  if other == dialog { tab.click("Paste a chapter") } else { tab.click(other) }
  expect_only_typing_undone(tab, other, "a b")
  press_keys(tab, leaving)
  tab.click(editor)
  expect tab.value(editor) == "" and chapter(tab) == "One. x! Four."
  tab.press_in(editor, "ctrl+z")
  expect tab.value(editor) == "Two." and chapter(tab) == "One. Two. x! Four."
}

test "opening the same sentence again leaves its typing to be undone" {
  tab = open_fields()
  tab.click(editor)
  press_keys(tab, "home x")
  open_sentence(tab, "xTwo.")
  tab.press("ctrl+z")
  expect tab.value(editor) == "Two."
}
