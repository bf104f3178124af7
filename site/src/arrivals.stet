// Replacing the chapter, with a new one or an earlier one.
import ./chapters { Chapter }
import ./editing
import ./keeping
import ./manuscript
import ./offer { Offer }
import ./originals
import ./versions { Entrance }
import ./words
import ./wrapping

// How many chapters have come in. Each one grows from a bare ceiling.
pub var count = 0

// A rewrite may pass through an earlier chapter's very text, so that one is hidden and not dropped.
pub live earlier =
  keeping.shelved.map(other => other.text).filter(other => other != manuscript.text)

// Returns false, and leaves the chapter alone, if the new one has no words. `source` is the chapter
// that the text began as a copy of.
pub fn bring_in(text: Str, source: Chapter?) -> Bool {
  if not has_words(text) { return false }
  keeping.catch_up()
  (arrival, kept) = (wrapping.take_in(text, manuscript.listed), kept_chapters())
  pasted = arrival.unjoined else arrival.text
  replace_with(Chapter(arrival.text, originals.choose(arrival.text, pasted, source, kept)))
  if arrival.unjoined is not none {
    offer.make(Offer {
      unjoined: Chapter(pasted, originals.choose(pasted, pasted, source, kept)),
      was_kept: kept.any(other => other.text == arrival.text),
    })
  }

  true
}

// A text that only the joining made isn't shelved, since it could push out one of the writer's.
pub fn keep_line_breaks() {
  keeping.catch_up()
  Offer { unjoined, was_kept } = offer.take_up() else return
  if was_kept { return replace_with(unjoined) }
  arrive()
  versions.revise(unjoined)
}

// Replaces the chapter with an earlier one, to the letter.
pub fn bring_back(text: Text) {
  keeping.catch_up()
  place = keeping.shelved.find_where(other => other.text == text) else 0
  replace_with(Chapter(text, originals.original_of(text, kept_chapters()) else text), place: place)
}

fn replace_with(chapter: Chapter, place: Size = 0) {
  arrive()
  if chapter.text == manuscript.text { return }
  versions.replace_chapter(chapter, Entrance { arrival: @count, place })
}

fn arrive() {
  editing.finish()
  @count += 1
}

fn kept_chapters() -> List<Chapter> { [keeping.chapter] + keeping.shelved }

fn has_words(text: Str) -> Bool { text.char_list().any(c => words.is_letter_or_digit(c)) }
