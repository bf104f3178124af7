// Reading the punctuation after each word, and deciding whether a sentence ends there.
import unicode

import ./abbreviations { Abbreviations }
import ./ending_rules
import ./marks { Mark }
import ./spans { Span }
import ./wording
import ./words

// Unicode's line separator, which is a space that ends a sentence without any punctuation.
pub const sentence_break: Char = '\u{2028}'

pub const speech_verbs: List<Text> = [
  "said", "says", "asked", "asks", "cried", "called", "shouted", "whispered", "replied", "answered",
  "muttered", "yelled", "demanded", "exclaimed",
]

// With a capital, these begin a new sentence even before a verb of speech.
pub const pronouns: List<Text> = ["He", "She", "They", "We", "You", "It"]

// `gap` is all that lies between this word and the next.
pub data Word { span: Span, text: Text, gap: List<Char>, mark: Mark? }

pub spec fn Word.spelling(self) -> List<Char> { wording.chars_of(@text) }

// Whether the word and the period right after it are on the list.
pub fn Word.is_listed(self, listed: Abbreviations) -> Bool {
  @gap.first() == '.' and listed.covers("{@text}.")
}

pub fn read_words(chars: [Char], listed: Abbreviations) -> List<Word> {
  claim result.map(word => word.span) == words.find(chars)
  claim result.map(word => word.spelling()) == wording.of(chars)
  claim every i, word in result {
    next_start = if i + 1 < result.size { result[i + 1].span.from } else { chars.size }
    word.text == Text.from_chars(chars[word.span.from..word.span.to])
      and word.gap == chars[word.span.to..next_start]
  }

  claim every word in result {
    if word.mark is some(:question | :exclamation) { word.gap.has('?') or word.gap.has('!') }
  }

  claim every word in result[..max(result.size - 1, 0)] { is_marked(word, listed) }

  found = words.find(chars)
  List.filled_by(found.size, i => {
    next_start = if i + 1 < found.size { found[i + 1].from } else { chars.size }
    read_word(chars, found[i], next_start, listed)
  })
}

// The marks that can end a sentence are read just where the rules find them.
pub spec fn is_marked(word: Word, listed: Abbreviations) -> Bool {
  owns_period = word.is_listed(listed) or is_initial(word)
  dots = (if owns_period { word.gap[1..] } else { word.gap }).count(c => c == '.')
  if ending_rules.asks_or_exclaims(word.gap) { return word.mark is some(:question | :exclamation) }
  if dots >= 2 or word.gap.has('…') { return word.mark == :ellipsis }
  if dots == 1 and ending_rules.may_be_full_stop(word.gap) { return word.mark == :stop }
  word.mark is not some(:question | :exclamation | :ellipsis | :stop)
}

fn read_word(chars: [Char], span: Span, next_start: Size, listed: Abbreviations) -> Word {
  claim if next_start < chars.size { is_marked(result, listed) }
  claim result.spelling() == chars[span.from..span.to]

  text = Text.from_chars(chars[span.from..span.to])
  proof wording.reads_back(chars[span.from..span.to], text)
  gap = chars[span.to..next_start]
  var word = Word { span, text, gap, mark: none }

  // The period of an abbreviation is part of its spelling, unless it closes the paragraph.
  is_last = next_start == chars.size
  owns_period = not is_last and (word.is_listed(listed) or is_initial(word))
  word.mark = marks.strongest_in(if owns_period { gap[1..] } else { gap }, is_last: is_last)
  word
}

// As in "J. M. Barrie" and "I.M. Pei". But "So did I." is a whole sentence.
fn is_initial(word: Word) -> Bool {
  if word.gap is not ['.', ' ' | '\u{a0}' | '\u{202f}', ..] or word.text == "I" { return false }
  spelling = word.text.char_list()
  for at, c in spelling {
    is_in_turn = if at % 2 == 0 { unicode.is_upper(c) } else { c == '.' }
    if not is_in_turn { return false }
  }

  spelling.size % 2 == 1
}

// Whether a sentence ends after the word at `at`, among all those of its paragraph.
pub fn ends_sentence(all: [Word], at: Size, listed: Abbreviations) -> Bool {
  require at < all.size
  proved require at + 1 == all.size or is_marked(all[at], listed)
  claim result == ending_rules.is_ending(all, at, listed)

  (word, rest) = (all[at], all[at + 1..])
  next = rest.first() else return true
  if word.gap.has(sentence_break) and not word.is_listed(listed) { return true }
  if breaks_off(word, rest) and starts_with_capital(next) and not word.is_listed(listed) {
    return true
  }

  match word.mark {
    some(:stop) => not keeps_dots(word, listed)
    some(:ellipsis) =>
      not keeps_dots(word, listed) and starts_with_capital(next) and not is_always_capital(next)
    some(:question | :exclamation) =>
      not starts_in_lowercase(next) and not is_speech_tag(word, rest)
    else => false
  }
}

// The dots after a listed abbreviation are taken as its own, but not the last one in "(etc.).".
fn keeps_dots(word: Word, listed: Abbreviations) -> Bool {
  is_closed = word.gap.get(1) is some(c) and (c is ')' | ']' or is_closing_quote(c))
  word.is_listed(listed) and not is_closed
}

fn is_closing_quote(c: Char) -> Bool { c is '"' | '”' | '\'' | '’' | '»' }

// Whether a quotation is followed by who spoke it, as in `“Who’s there?” Mara asked.` This is the
// one rule that leaves out "»", so `«Who’s there?» Mara asked.` is two sentences.
fn is_speech_tag(word: Word, rest: [Word]) -> Bool {
  ['?' | '!', quote, _] = word.gap.last_items(3) else return false
  is_closing_quote(quote) and quote != '»' and starts_with_speaker(rest)
}

// Whether a quotation stops short, as in `“But—” He left.`, and isn't followed by who spoke it.
fn breaks_off(word: Word, rest: [Word]) -> Bool {
  gap = word.gap
  for at, c in gap {
    if words.is_space(c) and ends_in_dash_and_quote(gap[..at]) {
      return not (ends_in_dash_and_quote(gap[..gap.size - 1]) and starts_with_speaker(rest))
    }
  }

  false
}

fn ends_in_dash_and_quote(chars: [Char]) -> Bool {
  chars.last() is some(c)
    and is_closing_quote(c)
    and (chars.last_items(2) is ['—' | '–' | '―', _] or chars.last_items(3) is ['-', '-', _])
}

fn starts_with_speaker(rest: [Word]) -> Bool {
  [speaker, verb, ..] = rest else return false
  speaker.mark is none and not pronouns.has(speaker.text) and speech_verbs.has(verb.text)
}

// The capital of "I" or "I’m" is no sign that a sentence begins.
fn is_always_capital(word: Word) -> Bool {
  word.text is "I" | "I’m" | "I'm" | "I’d" | "I'd" | "I’ll" | "I'll" | "I’ve" | "I've"
}

fn starts_with_capital(word: Word) -> Bool {
  word.text.char_list().first() is some(c) and unicode.is_upper(c)
}

fn starts_in_lowercase(word: Word) -> Bool {
  word.text.char_list().first() is some(c) and unicode.is_lower(c)
}
