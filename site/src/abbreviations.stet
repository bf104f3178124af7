// The list of abbreviations, whose periods never end a sentence.
import unicode

import ./words

// This leaves out those that are also common words or names, such as "No." and "Jan.".
pub const usual: List<Text> = [
  "Mr.", "Mrs.", "Ms.", "Dr.", "Prof.", "Rev.", "Capt.", "Col.", "Gen.", "Lt.", "Sgt.", "Jr.",
  "Sr.", "St.", "Mt.", "Ave.", "Inc.", "Ltd.", "Co.", "U.S.", "U.K.", "Ph.D.", "a.m.", "p.m.",
  "e.g.", "i.e.", "etc.", "vs.", "cf.", "approx.", "vol.", "pp.",
]

const ordinal_endings: List<Text> = ["st.", "nd.", "rd.", "th."]

pub type Abbreviations { keys: Set<Text> }

// Each entry is a word with its period, as in `usual`.
pub fn Abbreviations.new(listed: [Text]) -> Abbreviations {
  claim every entry: Text {
    result.has(entry) == listed.any(other => unicode.lower(other) == unicode.lower(entry))
  }

  Abbreviations { keys: Set.of(listed.map(entry => unicode.lower(entry))) }
}

// Capitals don't matter, so "Dr." covers "DR." too.
pub fn Abbreviations.has(self, entry: Str) -> Bool { @keys.has(unicode.lower(entry)) }

// Whether a word, with its period, is on the list or has a last part that is, as "anti-U.S.",
// "Mr&Mrs.", "Lt.Col." and "5p.m." do.
pub fn Abbreviations.covers(self, word: Str) -> Bool {
  spec spelling = word.char_list()
  claim result
    == (@has(word) or any at in 1..spelling.size {
      not is_spelled_on(spelling, at) and @has(Text.from_chars(spelling[at..]))
    })

  if @has(word) { return true }
  chars = word.char_list()
  for at in 1..chars.size {
    if last_part(chars, at) is some(part) and @has(part) { return true }
  }

  false
}

// The rest of a word from `at` on, if a part of its own begins there. One does after a number,
// unless it's the "st." of "21st.", but not in the middle of a spelling.
fn last_part(chars: [Char], at: Size) -> Text? {
  before = chars[at - 1]
  if words.is_digit(before) {
    rest = Text.from_chars(chars[at..])
    return if ordinal_endings.has(unicode.lower(rest)) { none } else { rest }
  }

  is_in_spelling =
    words.is_letter_or_digit(before) or words.is_invisible(before) or before is '\'' | '’'
  if is_in_spelling { none } else { Text.from_chars(chars[at..]) }
}

// What's from `at` on is only the end of a longer spelling, as in "first.", "did'st." and "21st.".
spec fn is_spelled_on(chars: [Char], at: Size) -> Bool {
  require 0 < at < chars.size

  before = chars[at - 1]
  (words.is_digit(before) and ordinal_endings.has(unicode.lower(Text.from_chars(chars[at..]))))
    or (not words.is_digit(before) and words.is_letter_or_digit(before))
    or (not words.is_digit(before) and words.is_invisible(before))
    or before is '\'' | '’'
}

// Puts back the usual entries that were removed.
pub fn restored(listed: [Text]) -> List<Text> {
  claim every entry in listed { result.has(entry) }
  claim every entry in usual {
    result.any(other => unicode.lower(other) == unicode.lower(entry))
  }

  claim every entry in result { listed.has(entry) or usual.has(entry) }

  known = Abbreviations(listed)
  listed + usual.filter(entry => not known.has(entry))
}

// Turns what someone typed into entries, without repeats. Sentences are cut between words, so an
// entry has to be one word: "et al." is listed as "al.", and "z. B." as "z." and "B.".
pub fn tidy(typed: [Text]) -> List<Text> {
  var entries = List<Text>(), seen = Set<Text>()
  for text in typed {
    chars = text.char_list()
    found = words.find(chars)
    for i, word in found {
      if i + 1 < found.size and chars[word.to] != '.' { continue }
      entry = "{Text.from_chars(chars[word.from..word.to])}."
      if seen.has(unicode.lower(entry)) { continue }
      seen.add(unicode.lower(entry))
      entries.push(entry)
    }
  }

  entries
}

expect tidy(usual) == usual
expect tidy([" Fig ", "fig.", "et al.", "z. B.", "", "..."]) == ["Fig.", "al.", "z.", "B."]
expect Abbreviations(usual).has("DR.") and not Abbreviations(usual).has("No.")
expect restored(usual[1..] + ["MR."]) == usual[1..] + ["MR."]
