// The chapter's versions, which Undo and Redo go through. Every change to its text is made here, so
// that no chapter gives way to another and isn't shelved.
import extra/undo

import ./chapters { Chapter }
import ./dialog_field
import ./keeping
import ./offer
import ./shelf

// How a chapter came in: as which arrival, and from which place on the shelf if it was brought
// back. Versions that have the same entrance are of the same chapter.
pub data Entrance { arrival: Int = 0, place: Size = 0 }

type Version { chapter: Chapter, entrance: Entrance }

var entrance = Entrance {}
var history = undo.History<Version>.new(max_steps: 100)

pub live can_step_back = @history.can_undo()
pub live can_step_forward = @history.can_redo()

// One step to undo, which puts another chapter in this one's place.
pub fn replace_chapter(chapter: Chapter, entrance: Entrance) {
  @history.record(current())
  turn_to(Version { chapter, entrance })
}

// One step to undo, which replaces no chapter.
pub fn revise(chapter: Chapter) {
  @history.record(current())
  turn_to(Version { chapter, entrance: @entrance })
}

// This makes no step to undo. `record_wording` does, once the typing is over.
pub fn reword(chars: [Char]) { turn_to(reworded(chars)) }

pub fn record_wording(before: [Char]) { @history.record(reworded(before)) }

pub fn step_back() {
  var version = current()
  if @history.undo(edit version) { turn_to(version, shelve_at: @entrance.place) }
}

pub fn step_forward() {
  var version = current()
  if @history.redo(edit version) { turn_to(version) }
}

pub fn forget() { @history.clear() }

fn current() -> Version { Version { chapter: keeping.chapter, entrance: @entrance } }

// The same chapter in other words.
fn reworded(chars: [Char]) -> Version {
  chapter = Chapter(Text.from_chars(chars), keeping.chapter.original())
  Version { chapter, entrance: @entrance }
}

fn turn_to(version: Version, shelve_at: Size = 0) {
  leaving = copy keeping.chapter
  if version.chapter != leaving { offer.withdraw() }
  if version.entrance == @entrance {
    keeping.edit_chapter(version.chapter)
    dialog_field.follow_original(leaving.original(), version.chapter.original())
  } else {
    shelved = shelf.after_swap(keeping.shelved, leaving, version.chapter.text, shelve_at)
    keeping.replace_chapter(version.chapter, shelved)
    @entrance = version.entrance
  }
}
