// The writer's chapter, and all that's worked out from it.
import extra/undo

import ./abbreviations { Abbreviations }
import ./cave as caves
import ./changes as change_finder { Change }
import ./chapters { Chapter }
import ./dialog_field
import ./dialogue
import ./differences
import ./grouping { Reading }
import ./keeping
import ./originals
import ./report
import ./rewriting { Rewrite }
import ./settings
import ./shelf
import ./spans { Span }
import ./words
import ./wrapping

// How a chapter came in: as which arrival, and from which place on the shelf if it was brought
// back.
type Origin { arrival: Int = 0, place: Size = 0 }

type Version { chapter: Chapter, origin: Origin }

var origin = Origin {}
var history = undo.History<Version>.new(max_steps: 100)

pub var rewrite: Rewrite? = none

// How many chapters have come in. Each one grows from a bare ceiling.
pub var arrivals = 0

// The chapter as it came, if its lines were joined and it hasn't changed since. `was_kept` is true
// if the writer already had the joined text, as the current chapter or an earlier one.
type Offer { unjoined: Chapter, was_kept: Bool }

var offer: Offer? = none
pub live can_keep_line_breaks = @offer is not none

pub live text = keeping.chapter.text
live original = Text(keeping.chapter.original())

// A rewrite may pass through an earlier chapter's very text, so that one is hidden and not dropped.
pub live earlier = keeping.shelved.map(other => other.text).filter(other => other != @text)

live listed = Abbreviations(settings.listed)

// Freezing it lets the rest of the page share it, where otherwise it would be copied for each
// frame.
pub live cave = Frozen.of(caves.grow(@rewrite?.preview() else @text.char_list(), @listed))
pub live runs = dialogue.runs_in(@text, @cave, settings.similarity, settings.skips_dialogue)

live original_reading = read(@original)

// The cave has every character in the same place as the text, even while a sentence is half typed.
pub live changes = if @text == @original {
  []
} else {
  change_finder.list(@original_reading, Reading { chars: @text.char_list(), cave: @cave })
}

// The segments that are in a change.
pub live changed = change_finder.segments_of(@changes)

// With no changes, there's no need to grow the chapter twice.
live original_cave = if @text == @original { @cave } else { @original_reading.cave }

pub live original_glow = report.glow(
  @original_cave,
  dialogue.runs_in(@original, @original_cave, settings.similarity, settings.skips_dialogue),
)

fn read(text: Str) -> Reading {
  chars = text.char_list()
  Reading { cave: Frozen.of(caves.grow(chars, @listed)), chars }
}

// The segments that are being rewritten, if any.
pub live chosen = @rewrite?.segments(@cave) else Span { from: 0, to: 0 }

pub live draft_runs_on = @rewrite?.runs_on(@cave, @listed) else false

live has_unrecorded_edit = @rewrite?.is_changed() else false
pub live can_undo = @history.can_undo() or @has_unrecorded_edit
pub live can_redo = @history.can_redo() and not @has_unrecorded_edit

// The proofs about a rewrite are about its chapter, so that has to be the text that's saved.
tested claim if @rewrite is some(current) { @text == Text.from_chars(current.chapter()) }

// Replaces the chapter. Returns false, and leaves it alone, if the new one has no words. `source`
// is the chapter that the text began as a copy of.
pub fn bring_in(text: Str, source: Chapter?) -> Bool {
  if not has_words(text) { return false }
  keeping.catch_up()
  (arrival, kept) = (wrapping.take_in(text, @listed), kept_chapters())
  pasted = arrival.unjoined else arrival.text
  replace_with(Chapter(arrival.text, originals.choose(arrival.text, pasted, source, kept)))
  if arrival.unjoined is not none {
    @offer = Offer {
      unjoined: Chapter(pasted, originals.choose(pasted, pasted, source, kept)),
      was_kept: kept.any(other => other.text == arrival.text),
    }
  }

  true
}

fn kept_chapters() -> List<Chapter> { [keeping.chapter] + keeping.shelved }

// A text that only the joining made isn't shelved, since it could push out one of the writer's.
pub fn keep_line_breaks() {
  keeping.catch_up()
  Offer { unjoined, was_kept } = @offer.take() else return
  if was_kept { return replace_with(unjoined) }
  @arrivals += 1
  revise(unjoined)
}

pub fn leave_lines_joined() { @offer = none }

// Replaces the chapter with an earlier one, to the letter.
pub fn bring_back(text: Text) {
  keeping.catch_up()
  place = keeping.shelved.find_where(other => other.text == text) else 0
  replace_with(Chapter(text, originals.original_of(text, kept_chapters()) else text), place: place)
}

fn replace_with(chapter: Chapter, place: Size = 0) {
  finish_rewrite()
  @arrivals += 1
  if chapter.text == @text { return }
  @history.record(current_version())
  turn_to(Version { chapter, origin: Origin { arrival: @arrivals, place } })
}

pub fn has_words(text: Str) -> Bool { text.char_list().any(c => words.is_letter_or_digit(c)) }

pub fn put_back(change: Change) {
  keeping.catch_up()
  if not @changes.has(change) { return }
  restored = differences.put_back(@original.char_list(), @text.char_list(), change.place)
  revise(Chapter(Text.from_chars(restored), @original))
}

pub fn carry_over() {
  seen = copy @text
  keeping.catch_up()
  if @text == seen and @text != @original { revise(Chapter { text: @text }) }
}

// One step to undo, which replaces no chapter.
fn revise(chapter: Chapter) {
  finish_rewrite()
  @history.record(current_version())
  turn_to(Version { chapter, origin: @origin })
}

// Starts on the segment at `index`, and as many after it as make up `count`.
pub fn begin_rewrite(index: Int, count: Int = 1) {
  first = @cave.segments.get(index) else return
  last = @cave.segments.get(index + count - 1) else return
  next = Rewrite(@text.char_list(), Span { from: first.place.from, to: last.place.to })
  finish_rewrite()
  @rewrite = next
}

// Each keystroke is saved, so there's no draft to lose.
pub fn set_draft(draft: Str) {
  if edit @rewrite is some(current) { current.set_draft(draft) }
  save_rewrite()
}

pub fn revert_draft() {
  if edit @rewrite is some(current) { current.revert() }
  save_rewrite()
}

fn save_rewrite() {
  if @rewrite is some(current) { turn_to(reworded(current.chapter())) }
}

// All the typing in one sentence is one step to undo.
pub fn finish_rewrite() {
  finished = @rewrite.take() else return
  if finished.is_changed() { @history.record(reworded(finished.original_chapter())) }
}

// When another tab saves, Undo, the offer or the next keystroke here would erase its work.
pub fn forget_edits() {
  @history.clear()
  @rewrite = none
  @offer = none
}

pub fn step_back() {
  keeping.catch_up()
  finish_rewrite()
  var version = current_version()
  if @history.undo(edit version) { turn_to(version, shelve_at: @origin.place) }
}

pub fn step_forward() {
  keeping.catch_up()
  finish_rewrite()
  var version = current_version()
  if @history.redo(edit version) { turn_to(version) }
}

fn current_version() -> Version { Version { chapter: keeping.chapter, origin: @origin } }

// The same chapter in other words.
fn reworded(chars: [Char]) -> Version {
  Version { chapter: Chapter(Text.from_chars(chars), @original), origin: @origin }
}

// Every change to the text is made here, so that no chapter gives way to another and isn't shelved.
fn turn_to(version: Version, shelve_at: Size = 0) {
  if version.chapter != keeping.chapter { @offer = none }
  if version.origin == @origin {
    was = copy @original
    keeping.edit_chapter(version.chapter)
    dialog_field.follow_original(was, version.chapter.original())
  } else {
    shelved = shelf.after_swap(keeping.shelved, keeping.chapter, version.chapter.text, shelve_at)
    keeping.replace_chapter(version.chapter, shelved)
    @origin = version.origin
  }
}
