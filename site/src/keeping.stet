// The writer's work, as it's kept in the browser.
import json { Json }
import storage

import ./manuscript
import ./shelf { sample }

data Chapter { text: Text }
Chapter is Json

data Shelf { texts: List<Text> = [] }
Shelf is Json

live saved_chapter =
  storage.slot("chapter", Chapter { text: sample }, on.outside_change: manuscript.forget_edits())

// This has a slot of its own, so that a keystroke doesn't write six chapters.
live saved_shelf = storage.slot("shelf", Shelf {}, shows_notice: false)

pub live chapter = @saved_chapter.value.text
pub live shelved = @saved_shelf.value.texts
pub live is_shelf_saved = not @saved_shelf.has_failed

pub fn edit_chapter(text: Str) {
  was_unsaved = @saved_chapter.has_failed
  @saved_chapter.set(Chapter { text })
  if was_unsaved or @saved_chapter.has_failed { share_room() }
}

pub fn replace_chapter(text: Str, shelved: [Text]) {
  @saved_chapter.set(Chapter { text })
  @saved_shelf.set(Shelf { texts: shelved })
  if @saved_chapter.has_failed or @saved_shelf.has_failed { share_room() }
}

// Saves the chapter first, and then the earlier ones, from the newest. A slot that fails to save
// still has its value, so whatever doesn't fit is there until a reload.
fn share_room() {
  (current, earlier) = (copy @saved_chapter.value, copy @saved_shelf.value)
  @saved_shelf.set(Shelf {})
  @saved_chapter.set(current)

  // If the chapter didn't fit, a reload opens the last that did, so that needs no second copy.
  reopened = json.try_decode<Chapter>(Storage.get(:local, "chapter") else "")

  // One that's too big mustn't take the older ones with it.
  var fitted = Shelf {}
  for text in earlier.texts {
    if reopened?.text == text { continue }
    fitted.texts.push(text)
    @saved_shelf.set(fitted)
    if @saved_shelf.has_failed { _ = fitted.texts.pop() }
  }

  @saved_shelf.set(earlier)
}

// A tab that the browser has put to sleep misses what the others save.
pub fn catch_up() {
  if not @saved_chapter.has_failed { @saved_chapter.read_again() }
  if not @saved_shelf.has_failed { @saved_shelf.read_again() }
}
