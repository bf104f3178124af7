// A text for the dialog's field, and the chapter that it may be a copy of.
import json { Json }

import ./chapters { Chapter, HasOriginal }

// `copied` is the chapter as it was, if the text began as a copy of it, and `changed_from` is that
// chapter's original, if it's another text.
pub data DialogText { text: Text = "", copied: Text? = none, changed_from: Text? = none }
DialogText is Json

pub fn DialogText.copy_of(chapter: Chapter) -> DialogText {
  DialogText { text: chapter.text, copied: chapter.text, changed_from: chapter.changed_from }
}

// The chapter that was copied.
pub fn DialogText.source(self) -> Chapter? {
  Chapter { text: try @copied, changed_from: @changed_from }
}

pub DialogText is HasOriginal {
  fn bare(self) -> DialogText { DialogText { ..self, changed_from: none } }
}

// What this becomes once the chapter that had one original has been given another.
pub fn DialogText.following(self, original: Str, next: Str) -> DialogText {
  source = @source() else return self
  if source.original() != original { return self }
  DialogText { ..self, changed_from: Chapter(source.text, next).changed_from }
}

// Clearing the field starts afresh, unless it next gets back the very text of `last_held`.
pub fn DialogText.retyped(self, text: Str, last_held: DialogText) -> DialogText {
  if text.is_empty() { return DialogText {} }
  if @text.is_empty() and text == last_held.text { last_held } else { DialogText { ..self, text } }
}

pub fn DialogText.is_untouched_copy(self) -> Bool { @copied == @text }

pub fn DialogText.is_behind(self, chapter: Str) -> Bool {
  @copied is some(copied) and copied != chapter
}
