// The words of any text, in order, with nothing about where they stand. Proofs use this to say that
// two texts have the same words, and words.find is proved to find just these.
import ./words

pub spec fn of(chars: [Char]) -> List<List<Char>> {
  opaque

  claim if chars.size == 0 { result.size == 0 }

  pieces(masked(chars))
}

// All that isn't part of a word is turned into spaces.
pub spec fn masked(chars: [Char]) -> List<Char> {
  claim result.size == chars.size
  claim every at in 0..chars.size {
    result[at] == (if is_kept(chars, at) { chars[at] } else { ' ' })
  }

  range_list(0, chars.size).map(at => if is_kept(chars, at) { chars[at] } else { ' ' })
}

pub spec fn is_kept(chars: [Char], at: Int) -> Bool {
  0 <= at < chars.size
    and words.is_word_part(
      if at > 1 { chars[at - 2] } else { ' ' },
      if at > 0 { chars[at - 1] } else { ' ' },
      chars[at],
      if at + 1 < chars.size { chars[at + 1] } else { ' ' },
      if at + 2 < chars.size { chars[at + 2] } else { ' ' },
    )
}

// What lies between the spaces.
pub spec fn pieces(chars: [Char]) -> List<List<Char>> {
  claim if chars.size > 0 and chars[chars.size - 1] != ' ' { result.size > 0 }

  if chars.size == 0 { return [] }
  (rest, last) = (chars[..chars.size - 1], chars[chars.size - 1])
  earlier = pieces(rest)
  if last == ' ' { return earlier }
  if rest.size == 0 or rest[rest.size - 1] == ' ' { return earlier + [[last]] }
  earlier[..earlier.size - 1] + [earlier[earlier.size - 1] + [last]]
}

// The two can be written side by side without any word of either changing.
pub spec fn are_apart(left: [Char], right: [Char]) -> Bool {
  (ends_in_word, starts_in_word) = (is_kept(left, left.size - 1), is_kept(right, 0))
  is_kept(left + right, left.size - 1) == ends_in_word
    and is_kept(left + right, left.size) == starts_in_word
    and not (ends_in_word and starts_in_word)
}

// The text can be cut here without any of its words changing.
pub spec fn is_seam(chars: [Char], at: Int) -> Bool {
  0 <= at <= chars.size
    and (at == 0
      or at == chars.size
      or words.is_space(chars[at - 1])
      or words.is_space(chars[at])
      or (is_kept(chars, at) and not is_kept(chars, at - 1)))
}

pub proof fn cut_out(chars: [Char], from: Int, to: Int) {
  require from < to and is_seam(chars, from) and is_seam(chars, to)
  claim of(chars) == of(chars[..from]) + of(chars[from..to]) + of(chars[to..])

  cut_at(chars, to)
  cut_at(chars[..to], from)
}

proof fn cut_at(chars: [Char], at: Int) {
  require is_seam(chars, at)
  claim is_kept(chars[..at], at - 1) == is_kept(chars, at - 1)
  claim of(chars) == of(chars[..at]) + of(chars[at..])

  if 0 < at < chars.size {
    spaces_are_not_letters(chars[at - 1])
    spaces_are_not_letters(chars[at])
  }

  prove chars[..at] + chars[at..] == chars
  side_by_side(chars[..at], chars[at..])
}

pub proof fn side_by_side(left: [Char], right: [Char]) {
  require are_apart(left, right)
  claim of(left + right) == of(left) + of(right)

  prove masked(left + right) == masked(left) + masked(right)

  pieces_join(masked(left), masked(right))
}

proof fn pieces_join(left: [Char], right: [Char]) {
  require left.size == 0 or right.size == 0 or left[left.size - 1] == ' ' or right[0] == ' '
  claim pieces(left + right) == pieces(left) + pieces(right)

  if right.size > 0 { pieces_join(left, right[..right.size - 1]) }
}

// Any kind of space parts two texts, and changes no word of either.
pub proof fn round_a_space(left: [Char], space: Char, right: [Char]) {
  require words.is_space(space)
  claim of(left + [space] + right) == of(left) + of(right)

  spaces_are_not_letters(space)
  side_by_side(left, [space])
  side_by_side(left + [space], right)
  prove of([space]) == []
}

pub proof fn swap_space(chars: [Char], at: Int, space: Char) {
  require 0 <= at < chars.size and words.is_space(chars[at]) and words.is_space(space)
  claim of(chars.with_item_at(at, space)) == of(chars)

  round_a_space(chars[..at], chars[at], chars[at + 1..])
  round_a_space(chars[..at], space, chars[at + 1..])
}

// The prover can't read Unicode's tables, so the build looks these up.
const wide_spaces = [
  '\u{a0}', '\u{2000}', '\u{2001}', '\u{2002}', '\u{2003}', '\u{2004}', '\u{2005}', '\u{2006}',
  '\u{2007}', '\u{2008}', '\u{2009}', '\u{200a}', '\u{200b}', '\u{2028}', '\u{2029}', '\u{202f}',
  '\u{3000}', '\u{feff}',
].filter(c => not words.is_letter_or_digit(c))

pub proof fn spaces_are_not_letters(c: Char) {
  claim not (words.is_space(c) and words.is_letter_or_digit(c))

  prove if c > '~' and words.is_space(c) { wide_spaces.has(c) }
}

// A text's characters. Unlike `char_list`, this takes text of any size.
pub spec fn chars_of(text: [u8]) -> List<Char> {
  utf8_chars(text).map(code => Char.of(code) else ' ')
}

pub spec fn in_text(text: [u8]) -> List<List<Char>> {
  opaque

  claim if text.size == 0 { result.size == 0 }

  of(chars_of(text))
}

pub proof fn reads_back(chars: [Char], text: Str) {
  require utf8_chars(text) == chars.map(c => Int(u32(c)))
  claim chars_of(text) == chars
}
