// Which original a chapter has when it comes in.
import ./chapters { Chapter }

// `pasted` is the text before any of its lines were joined, and `source` is the chapter that it
// began as a copy of. `kept` is the current chapter, and then the earlier ones.
pub fn choose(text: Str, pasted: Str, source: Chapter?, kept: [Chapter]) -> Text {
  // A copy carries on its chapter's work, whatever it has come to say. If that chapter is still
  // kept, the original that it has now is the more up to date.
  if source is some(copied) {
    return original_of(copied.text, kept) else Text(copied.original())
  }

  // No text is kept twice, so this takes that chapter's place, and mustn't lose its changes.
  if original_of(text, kept) is some(original) { return original }

  // The writer pasted a chapter's very text, and only the joining made it another.
  if original_of(pasted, kept) is some(original) { return original }
  text
}

pub fn original_of(text: Str, kept: [Chapter]) -> Text? {
  Text((try kept.first_where(other => other.text == text)).original())
}

test "a copy's chapter comes first, then the joined text's, and then the pasted text's" {
  kept = [Chapter("a\nb", "Pasted."), Chapter("a b", "Joined."), Chapter("Mine.", "Carried.")]
  source = Chapter("Mine.", "Copied.")
  expect choose("a b", "a\nb", source, kept) == "Carried."
  expect choose("a b", "a\nb", source, kept[..2]) == "Copied."
  expect choose("a b", "a\nb", none, kept) == "Joined."
  expect choose("a b", "a\nb", none, kept[..1]) == "Pasted."
  expect choose("a b", "a\nb", none, []) == "a b"
}
