// The writer's chapter, and all that's worked out from it.
import json { Json }
import storage
import extra/undo

import ./abbreviations { Abbreviations }
import ./cave as caves
import ./runs as run_finder
import ./settings
import ./words
import ./wrapping

pub const sample: Str = embed "sample.txt"

data Chapter { text: Text }
Chapter is Json

// Undo would erase another tab's work, so it starts over when that saves.
live saved = storage.slot("chapter", Chapter { text: sample }, on.outside_change: @history.clear())
var history = undo.History<Text>.new(max_steps: 100)

// How many chapters have come in. Each one grows from a bare ceiling.
pub var arrivals = 0

pub live text = @saved.value.text
live listed = Abbreviations(abbreviations.usual)
pub live cave = caves.grow(@text.char_list(), @listed)
pub live runs = run_finder.find(@cave.rhythms(), settings.similarity)
pub live can_undo = @history.can_undo()
pub live can_redo = @history.can_redo()

// Replaces the chapter. Returns false, and leaves it alone, if the new one has no words.
pub fn bring_in(text: Str) -> Bool {
  if not has_words(text) { return false }
  unwrapped = wrapping.unwrap(text, @listed)
  if unwrapped != @text { @history.record(@text) }
  save(unwrapped)
  @arrivals += 1
  true
}

pub fn has_words(text: Str) -> Bool { text.char_list().any(c => words.is_letter_or_digit(c)) }

pub fn step_back() {
  var version = copy @text
  if @history.undo(edit version) { save(version) }
}

pub fn step_forward() {
  var version = copy @text
  if @history.redo(edit version) { save(version) }
}

fn save(text: Str) { @saved.set(Chapter { text }) }
