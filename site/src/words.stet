// Finding the words in a paragraph. Whatever lies between two words is a gap, and only the
// punctuation in a gap can end a sentence.
import unicode

import ./spans { Span }
import ./wording

// An accent counts as a letter. The marks that make an emoji of "❤" or a key of "#" don't.
pub fn is_letter_or_digit(c: Char) -> Bool {
  if c <= '~' { return c is 'a'..='z' | 'A'..='Z' | '0'..='9' }
  if is_digit(c) { return true }
  unicode.is_word_char(c) and not is_invisible(c) and unicode.mark_category(c) != :enclosing_mark
}

// A fraction counts as a digit. A raised "²" doesn't, since it may mark a footnote.
pub fn is_digit(c: Char) -> Bool { c is '0'..='9' | '¼' | '½' | '¾' | '⅐'..='⅞' }

// Such as a soft hyphen, or the joiners in Persian and Hindi words.
pub fn is_invisible(c: Char) -> Bool { not is_space(c) and unicode.is_default_ignorable(c) }

// Word processors and web pages put all of these in pasted text.
pub fn is_space(c: Char) -> Bool {
  c is ' ' | '\t'..='\r' | '\u{a0}' | '\u{2000}'..='\u{200b}' | '\u{2028}' | '\u{2029}' | '\u{202f}'
    | '\u{3000}' | '\u{feff}'
}

// Whether the character at `at` is part of a word. Punctuation is when it holds a word together, as
// in "don't", "half-lit", "e.g", "J.R.’s", "3.14", ".5", "1,000" and "9:30".
pub fn is_in_word(chars: [Char], at: Size) -> Bool {
  require at < chars.size

  earlier = if at > 1 { chars[at - 2] } else { ' ' }
  before = if at > 0 { chars[at - 1] } else { ' ' }
  after = if at + 1 < chars.size { chars[at + 1] } else { ' ' }
  later = if at + 2 < chars.size { chars[at + 2] } else { ' ' }
  is_word_part(earlier, before, chars[at], after, later)
}

// Whether `c` is part of a word, by the two characters on each side of it.
pub fn is_word_part(earlier: Char, before: Char, c: Char, after: Char, later: Char) -> Bool {
  if is_joined_period(before, c, after, later) or is_joined_period(earlier, before, c, after) {
    return true
  }

  is_between_letters = is_letter_or_digit(before) and is_letter_or_digit(after)
  match c {
    '.' => is_between_letters or (is_digit(after) and before != '.')
    ',' | ':' => is_digit(before) and is_digit(after)
    _ if is_apostrophe_or_hyphen(c) or c is '/' | '&' | '@' | '_' => is_between_letters
    else => is_letter_or_digit(c) or (is_between_letters and is_invisible(c))
  }
}

// As in the "R.’s" of "J.R.’s", and the "A.-b" of "L.A.-based".
fn is_joined_period(before: Char, period: Char, link: Char, after: Char) -> Bool {
  period == '.'
    and is_apostrophe_or_hyphen(link)
    and is_letter_or_digit(before)
    and is_letter_or_digit(after)
}

fn is_apostrophe_or_hyphen(c: Char) -> Bool { c is '\'' | '’' | '-' | '\u{2010}' | '\u{2011}' }

// Whether writing the two side by side would change a word, as it does with "then." and "Nothing".
pub fn would_fuse(left: [Char], right: [Char]) -> Bool {
  claim result == not wording.are_apart(left, right)

  if left.is_empty() or right.is_empty() { return false }

  // Only the character on each side of the join is asked about, and `is_in_word` looks no further
  // than two beyond that. So three from each side are enough.
  (end, start) = (left.last_items(3), right.first_items(3))
  both = end + start
  is_next_in_word = is_in_word(both, end.size)
  is_next_in_word != is_in_word(start, 0) or (is_next_in_word and is_in_word(both, end.size - 1))
}

pub fn find(chars: [Char]) -> List<Span> {
  claim every word in result { word.from < word.to <= chars.size }
  claim every i in 1..result.size { result[i - 1].to < result[i].from }
  claim every at in 0..chars.size {
    result.count(word => word.has(at)) == (if is_in_word(chars, at) { 1 } else { 0 })
  }

  claim every word in result { wording.is_seam(chars, word.from) }
  claim every word in result {
    every at in word.from..word.to { not is_space(chars[at]) }
  }

  claim result.map(word => chars[word.from..word.to]) == wording.of(chars)

  prove every c in chars { not (is_space(c) and is_letter_or_digit(c)) } by {
    wording.spaces_are_not_letters(c)
  }

  spec masked = wording.masked(chars)
  var found = List<Span>(), from: Size = 0
  for at in 0..chars.size {
    invariant from == 0 or masked[from - 1] == ' '
    invariant wording.pieces(masked[..at])
      == found.map(word => chars[word.from..word.to])
        + (if from < at { [chars[from..at]] } else { [] })
    invariant from <= at and (every word in found { word.from < word.to < from })
    invariant every index in from..at { is_in_word(chars, index) }
    invariant every index in 0..chars.size {
      found.count(word => word.has(index))
        == (if index < from and is_in_word(chars, index) { 1 } else { 0 })
    }

    if is_in_word(chars, at) { continue }
    if from < at { found.push(Span { from, to: at }) }
    from = at + 1
  }

  if from < chars.size { found.push(Span { from, to: chars.size }) }
  found
}

// No letter or digit is left out of the words, and no word reaches across a space.
pub proof fn words_are_whole(chars: [Char], at: Size) {
  require at < chars.size
  claim if is_letter_or_digit(chars[at]) { find(chars).count(word => word.has(at)) == 1 }
  claim if is_space(chars[at]) { not find(chars).any(word => word.has(at)) }
}

// A decimal is all one word. Sentences are only cut between words, so its point can't end one.
pub proof fn decimals_are_whole(chars: [Char], at: Size) {
  require 0 < at < chars.size - 1
  require is_digit(chars[at - 1]) and chars[at] == '.' and is_digit(chars[at + 1])
  claim find(chars).any(word => word.has(at - 1) and word.has(at + 1))
}

// So is one with no digit before its point, as in ".5", unless that's the last dot of an ellipsis.
pub proof fn bare_decimals_are_whole(chars: [Char], at: Size) {
  require at < chars.size - 1
  require chars[at] == '.' and is_digit(chars[at + 1]) and (at == 0 or chars[at - 1] != '.')
  claim find(chars).any(word => word.has(at) and word.has(at + 1))
}

// So is a word such as "J.R.’s" or "L.A.-based", whichever apostrophe or hyphen it has.
pub proof fn joined_periods_are_whole(chars: [Char], at: Size) {
  require 0 < at < chars.size - 2 and chars[at] == '.'
  require chars[at + 1] is '\'' | '’' | '-' | '\u{2010}' | '\u{2011}'
  require is_letter_or_digit(chars[at - 1]) and is_letter_or_digit(chars[at + 2])
  claim find(chars).any(word => word.has(at - 1) and word.has(at + 2))

  stay_together(chars, at - 1)
  stay_together(chars, at)
  stay_together(chars, at + 1)
}

proof fn stay_together(chars: [Char], at: Size) {
  require at < chars.size - 1 and is_in_word(chars, at) and is_in_word(chars, at + 1)
  claim find(chars).any(word => word.has(at))
  claim every word in find(chars) { word.has(at) == word.has(at + 1) }
}

pub proof fn fractions_are_counted(chars: [Char], at: Size) {
  require at < chars.size and chars[at] is '¼' | '½' | '¾' | '⅐'..='⅞'
  claim find(chars).count(word => word.has(at)) == 1
}
