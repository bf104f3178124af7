// How far each segment has grown, in words. A list of these goes with a cave's segments.
import ./cave { Cave, Segment }

const slowest_words_a_second = 13.0

// A strand that has far to go also gains this share of what's left each second.
const hurry = 0.6

pub fn complete(cave: Cave) -> List<F64> { cave.segments.map(segment => F64(segment.length())) }

pub fn is_complete(grown: [F64], cave: Cave) -> Bool { grown == complete(cave) }

// All the strands grow at once, and each from its first unfinished segment.
pub fn advance(edit grown: [F64], cave: Cave, seconds: F64) {
  full = complete(cave)
  for strand in cave.strands {
    (from, to) = (strand.segments.from, strand.segments.to)
    left = full[from..to].sum() - grown[from..to].sum()
    var budget = seconds * (slowest_words_a_second + hurry * left)
    for i in from..to {
      missing = full[i] - grown[i]
      grown[i] = if budget >= missing { full[i] } else { grown[i] + budget }
      budget = max(budget - missing, 0.0)
    }
  }
}

// What's left standing when the text changes. Sentences that weren't touched keep their growth, and
// the first one that was keeps the words that it still opens with.
pub fn carry_over(grown: [F64], before: Cave, after: Cave) -> List<F64> {
  require grown.size == before.segments.size
  claim result.size == after.segments.size

  (old_texts, new_texts) = (texts_of(before), texts_of(after))
  start = old_texts.common_prefix(new_texts).size
  end = old_texts[start..].common_suffix(new_texts[start..]).size
  var between = Map<Text, F64>()
  for i in start..old_texts.size - end { between[old_texts[i]] = grown[i] }

  List.filled_by(new_texts.size, i => {
    if i < start { return grown[i] }
    if i >= new_texts.size - end { return grown[i + old_texts.size - new_texts.size] }
    if between.get(new_texts[i]) is some(kept) { return kept }
    if i > start or start == old_texts.size - end { return 0.0 }
    min(grown[i], F64(shared_opening(before.segments[i], after.segments[i])))
  })
}

fn texts_of(cave: Cave) -> List<Text> { cave.segments.map(segment => segment.sentence.text) }

fn shared_opening(before: Segment, after: Segment) -> Size {
  old_words = before.sentence.words.map(word => (word.text, word.mark))
  old_words.common_prefix(after.sentence.words.map(word => (word.text, word.mark))).size
}
