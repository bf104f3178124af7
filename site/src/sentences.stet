// Cutting a paragraph into sentences.
import ./abbreviations { Abbreviations }
import ./endings { Word }
import ./marks { Mark }
import ./spans { Span }
import ./words

// `span` is where `text` is in its paragraph.
pub data Sentence { span: Span, text: Text, words: List<Word> }

// A sentence's pattern is its punctuation, in order.
pub fn Sentence.pattern(self) -> List<Mark> { @words.filter_map(word => word.mark) }

pub fn read(chars: [Char], listed: Abbreviations) -> List<Sentence> {
  spec all = endings.read_words(chars, listed)

  // Each of the paragraph's words is in just one sentence, and they're still in order.
  claim result.flat_map(sentence => sentence.words) == all
  claim every sentence in result { sentence.words.size > 0 }

  // Before the paragraph's end, a sentence stops at a listed abbreviation only for a "?" or a "!".
  claim every i in 0..result.size - 1 {
    last = result[i].words[result[i].words.size - 1]
    if last.is_listed(listed) { last.gap.has('?') or last.gap.has('!') }
  }

  // A full stop always ends its sentence, so the rules above aren't met by never cutting.
  claim every sentence in result {
    every i in 0..sentence.words.size - 1 {
      sentence.words[i].mark != :stop or sentence.words[i].is_listed(listed)
    }
  }

  found = endings.read_words(chars, listed)
  is_end = List.filled_by(found.size, i => endings.ends_sentence(found[i], found[i + 1..], listed))
  var sentences = List<Sentence>()
  parts = spans.cut_after(is_end)
  for at, part in parts {
    invariant sentences.size == at
    invariant every i in 0..at { sentences[i].words == found[parts[i].from..parts[i].to] }
    invariant sentences.flat_map(sentence => sentence.words)
      == found[..if at == 0 { 0 } else { parts[at - 1].to }]

    span = extent(chars, found, part)
    text = Text.from_chars(chars[span.from..span.to])
    sentences.push(Sentence { span, text, words: found[part.from..part.to] })
  }

  sentences
}

// Where some of a paragraph's words are, with their punctuation but without the spaces round them.
fn extent(chars: [Char], found: [Word], part: Span) -> Span {
  var from = if part.from == 0 { 0 } else { handover(found[part.from - 1]) }
  var to = if part.to == found.size { chars.size } else { handover(found[part.to - 1]) }
  while words.is_space(chars[from]) { from += 1 }
  while words.is_space(chars[to - 1]) { to -= 1 }
  Span { from, to }
}

// Where the next sentence takes over from one that ends with this word.
fn handover(word: Word) -> Size { word.span.to + marks.closing_of(word.gap).size }
