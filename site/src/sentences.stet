// Cutting a paragraph into sentences.
import ./abbreviations { Abbreviations }
import ./ending_rules
import ./endings { Word }
import ./marks { Mark }
import ./spans { Span }
import ./wording
import ./words

// `span` is where `text` is in its paragraph.
pub data Sentence { span: Span, text: Text, words: List<Word> }

// A sentence's pattern is its punctuation, in order.
pub fn Sentence.pattern(self) -> List<Mark> {
  claim result == @words.flat_map(word => if word.mark is some(mark) { [mark] } else { [] })

  @words.filter_map(word => word.mark)
}

pub fn read(chars: [Char], listed: Abbreviations) -> List<Sentence> {
  spec all = endings.read_words(chars, listed)

  // Each of the paragraph's words is in just one sentence, and they're still in order.
  claim result.flat_map(sentence => sentence.words) == all
  claim every sentence in result { sentence.words.size > 0 }

  // The sentences' texts are the paragraph's, in order, with nothing but spaces round them.
  claim every sentence in result { is_placed(sentence, chars) }
  claim are_in_turn(result, chars)

  // A sentence ends just where the rules say.
  claim every number, sentence in result {
    first = words_before(result, number)
    every i in 0..sentence.words.size {
      first + i < all.size
        and ending_rules.is_ending(all, first + i, listed) == (i == sentence.words.size - 1)
    }
  }

  // Before the paragraph's end, a sentence stops at a listed abbreviation only for a "?" or a "!"
  // of its own that no small letter follows, or for dots outside its brackets or quotation marks.
  claim every i in 0..result.size - 1 {
    last = result[i].words[result[i].words.size - 1]
    if last.is_listed(listed) {
      (ending_rules.asks_or_exclaims(last.gap)
          and not ending_rules.is_small(result[i + 1].words[0]))
        or ending_rules.has_outer_stop(last, listed)
    }
  }

  // No sentence is cut by a sign that opens the next word, as in "the .NET one" or "the !Kung".
  claim every i in 0..result.size - 1 {
    result[i].words[result[i].words.size - 1].gap is not [' ', '.' | '?' | '!']
  }

  // A plain "?" or "!" always ends its sentence, unless a small letter comes next.
  claim every sentence in result {
    every i in 0..sentence.words.size - 1 {
      if sentence.words[i].gap is ['?' | '!', ' '] { ending_rules.is_small(sentence.words[i + 1]) }
    }
  }

  // A full stop always ends its sentence, so the rules above aren't met by never cutting. A listed
  // abbreviation can't hide one that's outside its brackets or quotation marks.
  claim every sentence in result {
    every i in 0..sentence.words.size - 1 {
      sentence.words[i].mark != :stop or ending_rules.is_sheltered(sentence.words[i], listed)
    }
  }

  found = endings.read_words(chars, listed)
  is_end = List.filled_by(found.size, i => endings.ends_sentence(found, i, listed))
  prove every at in 0..found.size { is_end[at] == ending_rules.is_ending(found, at, listed) }
  prove is_end.size == 0 or is_end[is_end.size - 1] by {
    if found.size > 0 { ending_rules.plain_cases(found, found.size - 1, listed) }
  }

  // The claims on abbreviations and plain endings follow from the rules, a word at a time.
  prove every at in 0..found.size - 1 {
    if is_end[at] {
      found[at].gap is not [' ', '.' | '?' | '!']
        and if found[at].is_listed(listed) {
          (ending_rules.asks_or_exclaims(found[at].gap)
              and not ending_rules.is_small(found[at + 1]))
            or ending_rules.has_outer_stop(found[at], listed)
        }
    } else {
      (found[at].mark != :stop or ending_rules.is_sheltered(found[at], listed))
        and (found[at].gap is not ['?' | '!', ' '] or ending_rules.is_small(found[at + 1]))
    }
  } by {
    ending_rules.plain_cases(found, at, listed)
  }

  sentences_from(chars, found, spans.cut_after(is_end))
}

// The sentence's text is what's at its span, which has all of its words and cuts no word in two.
pub spec fn is_placed(sentence: Sentence, chars: [Char]) -> Bool {
  span = sentence.span
  span.from < span.to <= chars.size
    and wording.chars_of(sentence.text) == chars[span.from..span.to]
    and holds_words(span, sentence.words, chars)
}

spec fn holds_words(span: Span, held: [Word], chars: [Char]) -> Bool {
  span.from < span.to <= chars.size
    and not words.is_space(chars[span.from])
    and not words.is_space(chars[span.to - 1])
    and wording.is_seam(chars, span.from)
    and wording.is_seam(chars, span.to)
    and every word in held { span.from <= word.span.from < word.span.to <= span.to }
}

pub spec fn are_in_turn(sentences: [Sentence], chars: [Char]) -> Bool {
  sentences.size == 0
    or (is_blank(chars, 0, sentences[0].span.from)
      and is_blank(chars, sentences[sentences.size - 1].span.to, chars.size)
      and every i in 1..sentences.size {
        is_blank(chars, sentences[i - 1].span.to, sentences[i].span.from)
      })
}

spec fn is_blank(chars: [Char], from: Int, to: Int) -> Bool {
  0 <= from <= to <= chars.size and every at in from..to { words.is_space(chars[at]) }
}

fn sentences_from(chars: [Char], found: [Word], parts: [Span]) -> List<Sentence> {
  proved require spans.tiles(parts, found.size) and are_found_in(found, chars)
  claim every sentence in result { is_placed(sentence, chars) }
  claim are_in_turn(result, chars)
  claim result.size == parts.size and result.flat_map(sentence => sentence.words) == found
  claim every i, part in parts {
    result[i].words == found[part.from..part.to] and words_before(result, i) == part.from
  }

  var sentences = List<Sentence>()
  for at, part in parts {
    invariant sentences.size == at
    invariant sentences.flat_map(sentence => sentence.words)
      == found[..if at == 0 { 0 } else { parts[at - 1].to }]

    invariant at == 0 or is_blank(chars, 0, sentences[0].span.from)
    invariant at == 0
      or is_blank(chars, sentences[at - 1].span.to, border(chars, found, parts[at - 1].to))
    invariant every i in 1..at {
      is_blank(chars, sentences[i - 1].span.to, sentences[i].span.from)
    }

    span = extent(chars, found, part)
    text = Text.from_chars(chars[span.from..span.to])
    sentences.push(Sentence { span, text, words: found[part.from..part.to] })
  }

  sentences
}

spec fn words_before(sentences: [Sentence], number: Int) -> Int {
  require 0 <= number <= sentences.size

  sentences[..number].sum(sentence => sentence.words.size)
}

// What's known of a paragraph's words.
spec fn are_found_in(found: [Word], chars: [Char]) -> Bool {
  every i, word in found {
    next_start = if i + 1 < found.size { found[i + 1].span.from } else { chars.size }
    word.span.from < word.span.to <= next_start <= chars.size
      and word.gap == chars[word.span.to..next_start]
      and wording.is_seam(chars, word.span.from)
      and not words.is_space(chars[word.span.from])
      and not words.is_space(chars[word.span.to - 1])
  }
}

// Where some of a paragraph's words are, with their punctuation but without the spaces round them.
fn extent(chars: [Char], found: [Word], part: Span) -> Span {
  proved require part.from < part.to <= found.size and are_found_in(found, chars)
  claim holds_words(result, found[part.from..part.to], chars)
  claim is_blank(chars, border(chars, found, part.from), result.from)
  claim is_blank(chars, result.to, border(chars, found, part.to))

  proof in_order(found, chars, part.from, part.to - 1)
  var from = border(chars, found, part.from), to = border(chars, found, part.to)
  spec start = from
  while words.is_space(chars[from]) {
    invariant is_blank(chars, start, from) and from <= found[part.from].span.from

    from += 1
  }

  while words.is_space(chars[to - 1]) { to -= 1 }

  Span { from, to }
}

// Where a sentence that begins with the word at `at` takes over from the one before.
fn border(chars: [Char], found: [Word], at: Size) -> Size {
  if at == 0 { return 0 }
  if at == found.size { return chars.size }
  found[at - 1].span.to + marks.closing_of(found[at - 1].gap).size
}

proof fn in_order(found: [Word], chars: [Char], first: Int, last: Int) {
  require are_found_in(found, chars) and 0 <= first <= last < found.size
  claim every i in first..=last {
    found[first].span.from <= found[i].span.from and found[i].span.to <= found[last].span.to
  }

  if first < last { in_order(found, chars, first, last - 1) }
}
