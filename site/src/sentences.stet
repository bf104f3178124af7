// Cutting a paragraph into sentences.
import ./abbreviations { Abbreviations }
import ./ending_rules
import ./endings { Word }
import ./marks { Mark }
import ./spans { Span }
import ./words

// `span` is where `text` is in its paragraph.
pub data Sentence { span: Span, text: Text, words: List<Word> }

// A sentence's pattern is its punctuation, in order.
pub fn Sentence.pattern(self) -> List<Mark> { @words.filter_map(word => word.mark) }

pub fn read(chars: [Char], listed: Abbreviations) -> List<Sentence> {
  spec all = endings.read_words(chars, listed)

  // Each of the paragraph's words is in just one sentence, and they're still in order.
  claim result.flat_map(sentence => sentence.words) == all
  claim every sentence in result { sentence.words.size > 0 }

  // A sentence ends just where the rules say.
  claim every number, sentence in result {
    first = words_before(result, number)
    every i in 0..sentence.words.size {
      first + i < all.size
        and ending_rules.is_ending(all, first + i, listed) == (i == sentence.words.size - 1)
    }
  }

  // Before the paragraph's end, a sentence stops at a listed abbreviation only for a "?" or a "!"
  // of its own, and never before a small letter.
  claim every i in 0..result.size - 1 {
    last = result[i].words[result[i].words.size - 1]
    if last.is_listed(listed) {
      ending_rules.asks_or_exclaims(last.gap) and not ending_rules.is_small(result[i + 1].words[0])
    }
  }

  // A plain "?" or "!" always ends its sentence, unless a small letter comes next.
  claim every sentence in result {
    every i in 0..sentence.words.size - 1 {
      if sentence.words[i].gap is ['?' | '!', ' '] { ending_rules.is_small(sentence.words[i + 1]) }
    }
  }

  // A full stop always ends its sentence, so the rules above aren't met by never cutting.
  claim every sentence in result {
    every i in 0..sentence.words.size - 1 {
      sentence.words[i].mark != :stop or sentence.words[i].is_listed(listed)
    }
  }

  found = endings.read_words(chars, listed)
  is_end = List.filled_by(found.size, i => endings.ends_sentence(found, i, listed))
  prove every at in 0..found.size { is_end[at] == ending_rules.is_ending(found, at, listed) }
  prove is_end.size == 0 or is_end[is_end.size - 1] by {
    if found.size > 0 { ending_rules.plain_cases(found, found.size - 1, listed) }
  }

  prove every at in 0..found.size - 1 {
    if is_end[at] {
      if found[at].is_listed(listed) {
        ending_rules.asks_or_exclaims(found[at].gap) and not ending_rules.is_small(found[at + 1])
      }
    } else {
      (found[at].mark != :stop or found[at].is_listed(listed))
        and (found[at].gap is not ['?' | '!', ' '] or ending_rules.is_small(found[at + 1]))
    }
  } by {
    ending_rules.plain_cases(found, at, listed)
  }

  sentences_from(chars, found, spans.cut_after(is_end))
}

fn sentences_from(chars: [Char], found: [Word], parts: [Span]) -> List<Sentence> {
  proved require spans.tiles(parts, found.size)
  claim result.size == parts.size and result.flat_map(sentence => sentence.words) == found
  claim every i, part in parts {
    result[i].words == found[part.from..part.to] and words_before(result, i) == part.from
  }

  var sentences = List<Sentence>()
  for at, part in parts {
    invariant sentences.size == at
    invariant every i in 0..at { sentences[i].words == found[parts[i].from..parts[i].to] }
    invariant every i in 0..at { words_before(sentences, i) == parts[i].from }
    invariant words_before(sentences, at) == (if at == 0 { 0 } else { parts[at - 1].to })
    invariant sentences.flat_map(sentence => sentence.words)
      == found[..if at == 0 { 0 } else { parts[at - 1].to }]

    span = extent(chars, found, part)
    text = Text.from_chars(chars[span.from..span.to])
    sentences.push(Sentence { span, text, words: found[part.from..part.to] })
  }

  sentences
}

spec fn words_before(sentences: [Sentence], number: Int) -> Int {
  require 0 <= number <= sentences.size

  sentences[..number].sum(sentence => sentence.words.size)
}

// Where some of a paragraph's words are, with their punctuation but without the spaces round them.
fn extent(chars: [Char], found: [Word], part: Span) -> Span {
  var from = if part.from == 0 { 0 } else { handover(found[part.from - 1]) }
  var to = if part.to == found.size { chars.size } else { handover(found[part.to - 1]) }
  while words.is_space(chars[from]) { from += 1 }
  while words.is_space(chars[to - 1]) { to -= 1 }
  Span { from, to }
}

// Where the next sentence takes over from one that ends with this word.
fn handover(word: Word) -> Size { word.span.to + marks.closing_of(word.gap).size }
