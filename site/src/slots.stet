// All that's saved in the browser. A slot that fails to save still has its value, so whatever
// doesn't fit is there until a reload.
import json { Json }
import storage

import ./abbreviations
import ./chapters { Chapter, HasOriginal }
import ./dialog_text { DialogText }
import ./revising
import ./runs { Similarity }
import ./shelf { sample }

const chapter_key = "chapter"

// Saved work has this key. Everywhere else, a draft is the sentence in the editor.
const dialog_key = "draft"

// Each has a slot of its own, so that a keystroke only writes the text that it changes. The handler
// is the one call from here to the files above, since the edits must go before anything else runs.
live chapter_slot =
  storage.slot(chapter_key, Chapter { text: sample }, on.outside_change: revising.forget_edits())

live dialog_slot = storage.slot(dialog_key, DialogText {})
live shelf_slot = storage.slot("shelf", Shelf {}, shows_notice: false)

pub live chapter = text_slot(@chapter_slot, chapter_key)
pub live dialog_text = text_slot(@dialog_slot, dialog_key)
pub live earlier = chapters_slot(@shelf_slot)

pub live similarity = storage.slot("similarity", Similarity {})
pub live listed = storage.slot("abbreviations", Listed { entries: abbreviations.usual })
pub live skips_dialogue = storage.slot("skips_dialogue", false)

pub data Listed { entries: List<Text> }
Listed is Json

// A text that's saved with its original if there's room, and otherwise bare. `value` is whole
// either way, until a reload or until another tab saves something else in its place.
helper text_slot<T: HasOriginal + Json + Equal + Copy + Owned>(slot: storage.slot<T>, key: Str) {
  var saved_bare: T? = none

  pub live value = if @saved_bare is some(whole) and whole.bare() == slot.value {
    whole
  } else {
    slot.value
  }

  pub live has_failed = slot.has_failed
  pub live is_original_dropped = @value != slot.value

  pub fn save_whole(whole: T) {
    @saved_bare = none
    slot.set(whole)
  }

  pub fn save_bare(whole: T) {
    @saved_bare = whole
    slot.set(whole.bare())
  }

  pub fn save_what_fits(whole: T) {
    save_whole(whole)
    if slot.has_failed { save_bare(whole) }
  }

  // If the original had no room at the last keystroke, there's none to be found for it now.
  pub fn save_edit(whole: T) {
    was_dropped = @is_original_dropped
    save_whole(whole)
    if slot.has_failed and was_dropped { save_bare(whole) }
  }

  // What a reload would open. After a save that failed, that isn't `value`.
  pub fn stored() -> T? { json.try_decode<T>(Storage.get(:local, key) else "") }

  pub fn catch_up() {
    if not slot.has_failed { slot.read_again() }
  }
}

// The same for a list of chapters, each of which may be saved whole or bare.
helper chapters_slot(slot: storage.slot<Shelf>) {
  var saved_bare = List<Chapter>()
  live saved = slot.value.chapters()

  pub live value = @saved.map(it => @saved_bare.first_where(whole => whole.bare() == it) else it)
  pub live has_failed = slot.has_failed
  pub live is_original_dropped = @value != @saved

  // `wholes` has the originals of those that are bare in `chapters`.
  pub fn save(chapters: [Chapter], wholes: [Chapter] = []) {
    @saved_bare = wholes
    slot.set(Shelf.of(chapters))
  }

  pub fn catch_up() {
    if not slot.has_failed { slot.read_again() }
  }
}

// `changed_from` has an item for each text, and is left out if no chapter has changes.
pub data Shelf { texts: List<Text> = [], changed_from: List<Text?>? = none }
Shelf is Json

fn Shelf.of(chapters: [Chapter]) -> Shelf {
  originals = chapters.map(it => it.changed_from)
  Shelf {
    texts: chapters.map(it => it.text),
    changed_from: if originals.all(it => it is none) { none } else { originals },
  }
}

pub fn Shelf.chapters(self) -> List<Chapter> {
  List.filled_by(@texts.size, i => Chapter {
    text: @texts[i],
    changed_from: (@changed_from else []).get(i) else none,
  })
}
