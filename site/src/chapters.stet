// A chapter, and the original that its changes are counted from.
import json { Json }

// A chapter that has no `changed_from` is its own original, and takes no more room than its text.
pub data Chapter { text: Text, changed_from: Text? = none }
pub Chapter is Json

pub fn Chapter.new(text: Str, original: Str) -> Chapter {
  claim result.text == text and result.original() == original

  Chapter { text, changed_from: if original == text { none } else { original } }
}

pub fn Chapter.original(self) -> Str {
  if @changed_from is some(text) { text } else { @text }
}

// `bare` is the same thing without its original, which takes less room.
pub trait HasOriginal { bare(self) -> Self uses nothing }

pub Chapter is HasOriginal {
  fn bare(self) -> Chapter { Chapter { text: @text } }
}
