// What's in the dialog's field.
import json { Json }

// `copied` is the chapter as it was, if the text began as a copy of it.
pub data Draft { text: Text = "", copied: Text? = none }
Draft is Json

pub fn Draft.copy_of(chapter: Text) -> Draft { Draft { text: chapter, copied: chapter } }

// Clearing the field starts afresh.
pub fn Draft.retyped(self, text: Str) -> Draft {
  if text.is_empty() { Draft {} } else { Draft { ..self, text } }
}

pub fn Draft.is_untouched_copy(self) -> Bool { @copied == @text }

pub fn Draft.is_behind(self, chapter: Str) -> Bool { @copied is some(copied) and copied != chapter }
