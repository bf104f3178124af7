// What the page says about a chapter and its runs, in figures and words.
import unicode

import ./cave { Cave, Segment }
import ./runs { Similarity }
import ./spans { Span }
import ./words as word_finder

pub data Figure { key label: Text, value: Text }

pub fn figures(cave: Cave, found: [Span]) -> List<Figure> {
  (words, sentences) = (cave.word_count(), cave.segments.size)
  [
    Figure { label: "Words", value: words.with_commas() },
    Figure { label: "Sentences", value: sentences.with_commas() },
    Figure { label: "Average", value: (F64(words) / F64(max(sentences, 1))).to_fixed(1) },
    Figure { label: "Glowing", value: glow(cave, found) },
  ]
}

// The share of the sentences that are in a run.
pub fn glow(cave: Cave, found: [Span]) -> Text {
  glowing = found.sum(run => Int(run.size()))
  "{(100.0 * F64(glowing) / F64(max(cave.segments.size, 1))).to_fixed(0)}%"
}

pub fn word_count(count: Int) -> Text { count.with_noun("word", "words") }

pub fn length_of(chapter: Str) -> Text { word_count(word_finder.find(chapter.char_list()).size) }

const opening_words = 12

// A chapter's first words, on one line.
pub fn opening(chapter: Str) -> Text {
  all = unicode.words(chapter)
  "{all.first_items(opening_words).join(" ")}{if all.size > opening_words { "…" } else { "" }}"
}

pub fn rule(similarity: Similarity, skips_dialogue: Bool) -> Text {
  lengths = if similarity.slack == 0 {
    "all of one length"
  } else {
    "all within {word_count(similarity.slack)} of each other"
  }

  "Four or more sentences in a row glow if they’re {lengths}, with {similarity.pattern.meaning}."
    + (if skips_dialogue { " Dialogue is skipped." } else { "" })
}

pub fn why_nothing_glows(skips_dialogue: Bool) -> Text {
  reason = if skips_dialogue {
    "Dialogue is skipped, and no four sentences of narration in a row are that much alike."
  } else {
    "No four sentences in a row are that much alike."
  }

  "{reason} Loosen the match to hear fainter echoes."
}

// As in "5 sentences of 7–9 words".
pub fn title(run: [Segment]) -> Text {
  require run.size > 0

  lengths = run.map(segment => Int(segment.length())).sorted()
  (least, most) = (lengths[0], lengths[lengths.size - 1])
  range = if least == most { word_count(most) } else { "{least}–{most} words" }
  "{run.size.with_noun("sentence", "sentences")} of {range}"
}

pub fn whereabouts(run: [Segment]) -> Text {
  require run.size > 0

  (first, last) = (run[0].strand + 1, run[run.size - 1].strand + 1)
  if first == last { "Paragraph {first}" } else { "Paragraphs {first}–{last}" }
}

// Points out a word that most of a run's sentences open with, which makes it drone all the more.
pub fn habit(run: [Segment]) -> Text? {
  openings = run.map(segment => segment.sentence.words[0].text)
  groups = openings.group_by(word => unicode.lower(word)).values()
  commonest = try groups.max_by(group => group.size)
  if 2 * commonest.size <= run.size { return none }
  how_many = if commonest.size == run.size { "All" } else { "{commonest.size}" }
  "{how_many} of them open with “{commonest[0]}”."
}

// Names the sentences that are being rewritten.
pub fn heading(cave: Cave, chosen: Span) -> Text {
  total = cave.segments.size.with_commas()
  match chosen.size() {
    0 => "Sentence removed"
    1 => "Sentence {chosen.to.with_commas()} of {total}"
    else => "Sentences {(chosen.from + 1).with_commas()}–{chosen.to.with_commas()} of {total}"
  }
}

// As in "4 + 12 words, glowing in run 2".
pub fn verdict(cave: Cave, found: [Span], chosen: Span) -> Text {
  lengths = cave.segments[chosen.from..chosen.to].map(segment => Int(segment.length()))
  size = match lengths {
    [] => return "No words"
    [only] => word_count(only)
    _ if lengths.size > 5 => word_count(lengths.sum())
    else => "{lengths.map(length => "{length}").join(" + ")} words"
  }

  number = found.find_where(run => run.overlaps(chosen)) else return size
  "{size}, glowing in run {number + 1}"
}

// What the canvas shows, for someone who can't see it.
pub fn picture(cave: Cave, is_chart: Bool) -> Text {
  if not is_chart {
    return "A cave of {cave.strands.size.with_noun("strand", "strands")}"
  }

  if cave.segments.is_empty() {
    "An empty bar chart"
  } else {
    "A bar chart of {title(cave.segments)}"
  }
}
