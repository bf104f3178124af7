// The writer's chapter, and all that's worked out from it.
import json { Json }
import storage
import extra/undo

import ./abbreviations { Abbreviations }
import ./cave as caves
import ./rewriting { Rewrite }
import ./runs as run_finder
import ./settings
import ./spans { Span }
import ./words
import ./wrapping

pub const sample: Str = embed "sample.txt"

data Chapter { text: Text }
Chapter is Json

live saved = storage.slot("chapter", Chapter { text: sample }, on.outside_change: forget_edits())
var history = undo.History<Text>.new(max_steps: 100)

pub var rewrite: Rewrite? = none

// How many chapters have come in. Each one grows from a bare ceiling.
pub var arrivals = 0

pub live text = @saved.value.text
live listed = Abbreviations(settings.listed)

// Freezing it lets the rest of the page share it, where otherwise it would be copied for each
// frame.
pub live cave = Frozen.of(caves.grow(@rewrite?.preview() else @text.char_list(), @listed))
pub live runs = run_finder.find(@cave.rhythms(), settings.similarity)

// The segments that are being rewritten, if any.
pub live chosen = @rewrite?.segments(@cave) else Span { from: 0, to: 0 }

pub live draft_runs_on = @rewrite?.runs_on(@cave, @listed) else false

live has_unrecorded_edit = @rewrite?.is_changed() else false
pub live can_undo = @history.can_undo() or @has_unrecorded_edit
pub live can_redo = @history.can_redo() and not @has_unrecorded_edit

// The proofs about a rewrite are about its chapter, so that has to be the text that's saved.
tested claim if @rewrite is some(current) { @text == Text.from_chars(current.chapter()) }

// Replaces the chapter. Returns false, and leaves it alone, if the new one has no words.
pub fn bring_in(text: Str) -> Bool {
  if not has_words(text) { return false }
  finish_rewrite()
  unwrapped = wrapping.unwrap(text, @listed)
  if unwrapped != @text { @history.record(@text) }
  save(unwrapped)
  @arrivals += 1
  true
}

pub fn has_words(text: Str) -> Bool { text.char_list().any(c => words.is_letter_or_digit(c)) }

pub fn begin_rewrite(index: Int) {
  segment = @cave.segments.get(index) else return
  next = Rewrite(@text.char_list(), segment.place)
  finish_rewrite()
  @rewrite = next
}

// Each keystroke is saved, so there's no draft to lose.
pub fn set_draft(draft: Str) {
  if edit @rewrite is some(current) { current.set_draft(draft) }
  save_rewrite()
}

pub fn revert_draft() {
  if edit @rewrite is some(current) { current.revert() }
  save_rewrite()
}

fn save_rewrite() {
  if @rewrite is some(current) { save(Text.from_chars(current.chapter())) }
}

// All the typing in one sentence is one step to undo.
pub fn finish_rewrite() {
  finished = @rewrite.take() else return
  if finished.is_changed() {
    @history.record(Text.from_chars(finished.original_chapter()))
  }
}

// When another tab saves, Undo or the next keystroke here would erase its work.
fn forget_edits() {
  @history.clear()
  @rewrite = none
}

pub fn step_back() {
  finish_rewrite()
  var version = copy @text
  if @history.undo(edit version) { save(version) }
}

pub fn step_forward() {
  finish_rewrite()
  var version = copy @text
  if @history.redo(edit version) { save(version) }
}

fn save(text: Str) { @saved.set(Chapter { text }) }
