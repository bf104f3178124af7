// The list of abbreviations, whose periods never end a sentence.
import unicode

import ./words

// This leaves out those that are also common words or names, such as "No." and "Jan.".
pub const usual: List<Text> = [
  "Mr.", "Mrs.", "Ms.", "Dr.", "Prof.", "Rev.", "Capt.", "Col.", "Gen.", "Lt.", "Sgt.", "Jr.",
  "Sr.", "St.", "Mt.", "Ave.", "Inc.", "Ltd.", "Co.", "U.S.", "U.K.", "Ph.D.", "a.m.", "p.m.",
  "e.g.", "i.e.", "etc.", "vs.", "cf.", "approx.", "vol.", "pp.",
]

pub type Abbreviations { keys: Set<Text> }

// Each entry is a word with its period, as in `usual`.
pub fn Abbreviations.new(listed: [Text]) -> Abbreviations {
  claim every entry in listed { result.has(entry) }

  Abbreviations { keys: Set.of(listed.map(entry => unicode.lower(entry))) }
}

// Capitals don't matter, so "Dr." covers "DR." too.
pub fn Abbreviations.has(self, entry: Str) -> Bool { @keys.has(unicode.lower(entry)) }

// Turns what someone typed into entries, without repeats. Sentences are cut between words, so an
// entry has to be one word: "et al." is listed as "al.", and "z. B." as "z." and "B.".
pub fn tidy(typed: [Text]) -> List<Text> {
  var entries = List<Text>(), seen = Set<Text>()
  for text in typed {
    chars = text.char_list()
    found = words.find(chars)
    for i, word in found {
      if i + 1 < found.size and chars[word.to] != '.' { continue }
      entry = "{Text.from_chars(chars[word.from..word.to])}."
      if seen.has(unicode.lower(entry)) { continue }
      seen.add(unicode.lower(entry))
      entries.push(entry)
    }
  }

  entries
}

expect tidy(usual) == usual
expect tidy([" Fig ", "fig.", "et al.", "z. B.", "", "..."]) == ["Fig.", "al.", "z.", "B."]
expect Abbreviations(usual).has("DR.") and not Abbreviations(usual).has("No.")
