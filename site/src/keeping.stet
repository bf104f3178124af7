// The writer's work, as it's kept in the browser.
import json { Json }
import storage

import ./chapters { Chapter }
import ./drafting { Draft }
import ./manuscript
import ./settings
import ./shelf { sample }

// `changed_from` has an item for each text, and is left out if no chapter has changes.
data Shelf { texts: List<Text> = [], changed_from: List<Text?>? = none }
Shelf is Json

fn Shelf.of(chapters: [Chapter]) -> Shelf {
  originals = chapters.map(it => it.changed_from)
  Shelf {
    texts: chapters.map(it => it.text),
    changed_from: if originals.all(it => it is none) { none } else { originals },
  }
}

fn Shelf.chapters(self) -> List<Chapter> {
  List.filled_by(@texts.size, i => Chapter {
    text: @texts[i],
    changed_from: (@changed_from else []).get(i) else none,
  })
}

live saved_chapter =
  storage.slot("chapter", Chapter { text: sample }, on.outside_change: manuscript.forget_edits())

// These have slots of their own, so that a keystroke only writes the text that it changes.
live saved_draft = storage.slot("draft", Draft {})
live saved_shelf = storage.slot("shelf", Shelf {}, shows_notice: false)

// Those that had to be saved without their originals. They're whole here until a reload, or until
// another tab saves something else in their place.
var whole_chapter: Chapter? = none
var whole_draft: Draft? = none
var whole_shelf = List<Chapter>()

pub live chapter = if @whole_chapter is some(whole) and whole.bare() == @saved_chapter.value {
  whole
} else {
  @saved_chapter.value
}

live saved_chapters = @saved_shelf.value.chapters()

pub live shelved =
  @saved_chapters.map(saved => @whole_shelf.first_where(whole => whole.bare() == saved) else saved)

pub live draft = if @whole_draft is some(whole) and whole.bare() == @saved_draft.value {
  whole
} else {
  @saved_draft.value
}

pub live is_shelf_saved = not @saved_shelf.has_failed
pub live is_original_dropped = @chapter != @saved_chapter.value

pub live is_any_original_dropped =
  @is_original_dropped or @draft != @saved_draft.value or @shelved != @saved_chapters

pub fn edit_chapter(chapter: Chapter) {
  (was_unsaved, was_dropped) = (@saved_chapter.has_failed, @is_original_dropped)
  save_chapter(chapter)

  // If the original had no room at the last keystroke, there's none to be found for it now.
  if @saved_chapter.has_failed and was_dropped { save_bare_chapter(chapter) }
  frees_room = chapter.changed_from is none and @is_any_original_dropped
  if was_unsaved or frees_room or @saved_chapter.has_failed { share_room() }
}

pub fn replace_chapter(chapter: Chapter, shelved: [Chapter]) {
  save_chapter(chapter)
  @whole_shelf = []
  @saved_shelf.set(Shelf.of(shelved))
  if is_any_unsaved() { share_room() }
}

pub fn set_draft(draft: Draft) {
  was_dropped = @draft != @saved_draft.value
  save_draft(draft)
  if @saved_draft.has_failed and was_dropped { save_bare_draft(draft) }
  if @saved_draft.has_failed or (draft.text.is_empty() and is_any_unsaved()) { share_room() }
}

fn save_chapter(chapter: Chapter) {
  @whole_chapter = none
  @saved_chapter.set(chapter)
}

fn save_bare_chapter(chapter: Chapter) {
  @whole_chapter = chapter
  @saved_chapter.set(chapter.bare())
}

fn save_draft(draft: Draft) {
  @whole_draft = none
  @saved_draft.set(draft)
}

fn save_bare_draft(draft: Draft) {
  @whole_draft = draft
  @saved_draft.set(draft.bare())
}

fn is_any_unsaved() -> Bool {
  @saved_chapter.has_failed
    or @saved_draft.has_failed
    or @saved_shelf.has_failed
    or @is_any_original_dropped
}

// Saves the chapter first, then the draft, and then the earlier chapters, from the newest. After
// the settings, their originals get what's left, in the same order. A slot that fails to save still
// has its value, so whatever doesn't fit is there until a reload.
pub fn share_room() {
  (current, typed, earlier) = (copy @chapter, copy @draft, copy @shelved)
  last_saved = json.try_decode<Chapter>(Storage.get(:local, "chapter") else "")
  last_typed = json.try_decode<Draft>(Storage.get(:local, "draft") else "")
  @saved_shelf.set(Shelf {})
  if last_typed is some(last) { save_bare_draft(last) }
  save_bare_chapter(current)
  if @saved_chapter.has_failed {
    @saved_draft.set(Draft {})
    save_bare_chapter(current)
  }

  // If the chapter didn't fit, a reload opens the last that did, so that needs no second copy.
  has_fitted = not @saved_chapter.has_failed
  reopened = if has_fitted { some(current) } else { last_saved }
  if not has_fitted and reopened is some(last) { save_bare_chapter(last) }
  save_bare_draft(typed)
  fitted = fit_texts(earlier.filter(other => reopened?.text != other.text))
  settings.save_again()

  if reopened is some(kept) {
    save_chapter(kept)
    if @saved_chapter.has_failed { save_bare_chapter(kept) }
  }

  if not has_fitted { save_chapter(current) }
  save_draft(typed)
  if @saved_draft.has_failed { save_bare_draft(typed) }
  saved = fit_originals(fitted)
  @whole_shelf = earlier.filter(other => not saved.has(other))
  @saved_shelf.set(Shelf.of(earlier.map(other => {
    if saved.has(other) or reopened == other { other } else { other.bare() }
  })))

  settings.save_switch_again()
}

// Returns the chapters whose texts were saved. One that's too big mustn't take the older ones with
// it.
fn fit_texts(chapters: [Chapter]) -> List<Chapter> {
  var fitted = List<Chapter>()
  for other in chapters {
    fitted.push(other)
    @saved_shelf.set(Shelf.of(fitted.map(it => it.bare())))
    if @saved_shelf.has_failed { _ = fitted.pop() }
  }

  fitted
}

// Returns the chapters as they were saved.
fn fit_originals(chapters: [Chapter]) -> List<Chapter> {
  var fitted = chapters.map(it => it.bare())
  for i, other in chapters {
    if other.changed_from is none { continue }
    fitted[i] = other
    @saved_shelf.set(Shelf.of(fitted))
    if @saved_shelf.has_failed { fitted[i] = other.bare() }
  }

  fitted
}

// A tab that the browser has put to sleep misses what the others save.
pub fn catch_up() {
  if not @saved_chapter.has_failed { @saved_chapter.read_again() }
  if not @saved_draft.has_failed { @saved_draft.read_again() }
  if not @saved_shelf.has_failed { @saved_shelf.read_again() }
}
