// What's in the dialog's field.
import json { Json }

import ./chapters { Chapter, HasOriginal }

// `copied` is the chapter as it was, if the text began as a copy of it, and `changed_from` is that
// chapter's original, if it's another text.
pub data Draft { text: Text = "", copied: Text? = none, changed_from: Text? = none }
Draft is Json

pub fn Draft.copy_of(chapter: Chapter) -> Draft {
  Draft { text: chapter.text, copied: chapter.text, changed_from: chapter.changed_from }
}

// The chapter that was copied.
pub fn Draft.source(self) -> Chapter? { Chapter { text: try @copied, changed_from: @changed_from } }

pub Draft is HasOriginal {
  fn bare(self) -> Draft { Draft { ..self, changed_from: none } }
}

// The draft once the chapter that had one original has been given another.
pub fn Draft.following(self, original: Str, next: Str) -> Draft {
  source = @source() else return self
  if source.original() != original { return self }
  Draft { ..self, changed_from: Chapter(source.text, next).changed_from }
}

// Clearing the field starts afresh, unless it next gets back the very text of `last_held`.
pub fn Draft.retyped(self, text: Str, last_held: Draft) -> Draft {
  if text.is_empty() { return Draft {} }
  if @text.is_empty() and text == last_held.text { last_held } else { Draft { ..self, text } }
}

pub fn Draft.is_untouched_copy(self) -> Bool { @copied == @text }

pub fn Draft.is_behind(self, chapter: Str) -> Bool { @copied is some(copied) and copied != chapter }
