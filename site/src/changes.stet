// Where a chapter differs from its original, as the writer is told it.
import ./cave { Cave, Segment }
import ./differences { Place }
import ./grouping { Reading }
import ./spans { Span }
import ./words

pub data Change {
  place: Place,

  // These are the original's: the number of a paragraph, and the sentence before the change.
  paragraph: Int,
  after: Text?,

  // The old and the new text as they're shown, either of which may be empty.
  was: Text,
  now: Text,

  // The new text's segments, in the chapter's cave.
  segments: Span,
}

pub fn list(original: Reading, chapter: Reading) -> List<Change> {
  claim differences.are_all(result.map(change => change.place), original.chars, chapter.chars)
  claim result.is_empty() == (original.chars == chapter.chars)

  differences.find(original.chars, chapter.chars, grouping.guess(original, chapter))
    .map(place => describe(place, original, chapter))
}

fn describe(place: Place, original: Reading, chapter: Reading) -> Change {
  claim result.place == place

  (lost, segments) = (segments_in(original.cave, place.was), segments_in(chapter.cave, place.now))
  previous: read Segment? = original.cave.segments.get(lost.from - 1)
  next: read Segment? = original.cave.segments.get(lost.from)
  (was, now) = trimmed(
    original.chars[place.was.from..place.was.to],
    chapter.chars[place.now.from..place.now.to],
  )

  is_new_paragraph = was.is_empty() and is_strand(chapter.cave, segments)
  begins_in_next = next is some(it) and it.place.from <= place.was.to and not is_new_paragraph
  strand = if begins_in_next { next?.strand } else { previous?.strand }

  Change {
    place,
    paragraph: (strand else 0) + 1,
    after: previous?.sentence.text,
    was: shown(was),
    now: shown(if is_new_paragraph { with_break_first(now) } else { now }),
    segments,
  }
}

fn segments_in(cave: Cave, place: Span) -> Span {
  Span {
    from: cave.segments.partition_point(segment => segment.place.from < place.from),
    to: cave.segments.partition_point(segment => segment.place.from < place.to),
  }
}

fn is_strand(cave: Cave, segments: Span) -> Bool {
  segments.size() > 0 and cave.strands[cave.segments[segments.from].strand].segments == segments
}

// The spaces round a change aren't shown, unless they're all that differs.
fn trimmed(was: [Char], now: [Char]) -> (List<Char>, List<Char>) {
  (bare_was, bare_now) = (bare(was), bare(now))
  if bare_was != bare_now { return (bare_was, bare_now) }
  start = was.common_prefix(now).find_where(is_visible) else 0
  end = was[start..].common_suffix(now[start..]).reversed().find_where(is_visible) else 0
  (was[start..was.size - end], now[start..now.size - end])
}

fn bare(chars: [Char]) -> [Char] {
  from = chars.find_where(is_visible) else return []
  chars[from..(chars.find_last_where(is_visible) else from) + 1]
}

fn is_visible(c: Char) -> Bool { c == '\n' or not words.is_space(c) }

// A paragraph that's added at the top has its line break after it, and one that fills a blank line
// has none.
fn with_break_first(chars: [Char]) -> List<Char> {
  if chars.first() == '\n' { chars } else { ['\n'] + (chars.strip_suffix(['\n']) else chars) }
}

fn shown(chars: [Char]) -> Text { Text.from_chars(chars).replace("\n", "¶") }

pub fn segments_of(changes: [Change]) -> Set<Int> {
  var found = Set<Int>()
  for change in changes {
    for segment in change.segments.from..change.segments.to { found.add(segment) }
  }

  found
}

pub const nothing = "(nothing)"

pub fn as_text(changes: [Change]) -> Text {
  entries = changes.map(change => {
    after = if change.after is some(sentence) { "After: {sentence}\n" } else { "" }
    "Paragraph {change.paragraph}\n{after}Was: {or_nothing(change.was)}\nNow: {or_nothing(change.now)}"
  })

  entries.join("\n\n")
}

fn or_nothing(text: Str) -> Str {
  if text.is_empty() { nothing } else { text }
}
