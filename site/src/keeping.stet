// The writer's work, as it's kept in the browser.
import json { Json }
import storage

import ./drafting { Draft }
import ./manuscript
import ./shelf { sample }

data Chapter { text: Text }
Chapter is Json

data Shelf { texts: List<Text> = [] }
Shelf is Json

live saved_chapter =
  storage.slot("chapter", Chapter { text: sample }, on.outside_change: manuscript.forget_edits())

// These have slots of their own, so that a keystroke only writes the text that it changes.
live saved_draft = storage.slot("draft", Draft {})
live saved_shelf = storage.slot("shelf", Shelf {}, shows_notice: false)

pub live chapter = @saved_chapter.value.text
pub live draft = @saved_draft.value
pub live shelved = @saved_shelf.value.texts
pub live is_shelf_saved = not @saved_shelf.has_failed

pub fn edit_chapter(text: Str) {
  was_unsaved = @saved_chapter.has_failed
  @saved_chapter.set(Chapter { text })
  if was_unsaved or @saved_chapter.has_failed { share_room() }
}

pub fn replace_chapter(text: Str, shelved: [Text]) {
  @saved_chapter.set(Chapter { text })
  @saved_shelf.set(Shelf { texts: shelved })
  if is_any_unsaved() { share_room() }
}

pub fn set_draft(draft: Draft) {
  @saved_draft.set(draft)
  if @saved_draft.has_failed or (draft.text.is_empty() and is_any_unsaved()) { share_room() }
}

fn is_any_unsaved() -> Bool {
  @saved_chapter.has_failed or @saved_draft.has_failed or @saved_shelf.has_failed
}

// Saves the chapter first, then the draft, and then the earlier chapters, from the newest. A slot
// that fails to save still has its value, so whatever doesn't fit is there until a reload.
fn share_room() {
  (current, typed, earlier) = (copy @saved_chapter.value, copy @draft, copy @saved_shelf.value)
  @saved_shelf.set(Shelf {})
  @saved_chapter.set(current)
  if @saved_chapter.has_failed {
    @saved_draft.set(Draft {})
    @saved_chapter.set(current)
  }

  @saved_draft.set(typed)

  // If the chapter didn't fit, a reload opens the last that did, so that needs no second copy.
  reopened = json.try_decode<Chapter>(Storage.get(:local, "chapter") else "")

  // One that's too big mustn't take the older ones with it.
  var fitted = Shelf {}
  for text in earlier.texts {
    if reopened?.text == text { continue }
    fitted.texts.push(text)
    @saved_shelf.set(fitted)
    if @saved_shelf.has_failed { _ = fitted.texts.pop() }
  }

  @saved_shelf.set(earlier)
}

// A tab that the browser has put to sleep misses what the others save.
pub fn catch_up() {
  if not @saved_chapter.has_failed { @saved_chapter.read_again() }
  if not @saved_draft.has_failed { @saved_draft.read_again() }
  if not @saved_shelf.has_failed { @saved_shelf.read_again() }
}
