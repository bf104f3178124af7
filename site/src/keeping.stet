// The writer's work, as it's kept in the browser.
import json { Json }
import storage

import ./manuscript
import ./shelf { sample }

data Chapter { text: Text }
Chapter is Json

data Shelf { texts: List<Text> = [] }
Shelf is Json

live saved_chapter =
  storage.slot("chapter", Chapter { text: sample }, on.outside_change: manuscript.forget_edits())

// This has a slot of its own, so that a keystroke doesn't write six chapters.
live saved_shelf = storage.slot("shelf", Shelf {})

pub live chapter = @saved_chapter.value.text
pub live shelved = @saved_shelf.value.texts

pub fn edit_chapter(text: Str) { @saved_chapter.set(Chapter { text }) }

pub fn replace_chapter(text: Str, shelved: [Text]) {
  @saved_chapter.set(Chapter { text })
  @saved_shelf.set(Shelf { texts: shelved })
}

// A tab that the browser has put to sleep misses what the others save.
pub fn catch_up() {
  if not @saved_chapter.has_failed { @saved_chapter.read_again() }
  if not @saved_shelf.has_failed { @saved_shelf.read_again() }
}
