// The shape that a sentence grows. It takes one step for each word, and bends at each mark.
import fnv
import unicode

import ./marks { Mark }
import ./sentences { Sentence }

const steepest = 62
const first_lean = 34

// Degrees from straight down, so that no step can grow back toward the ceiling.
pub type Heading = Int where -steepest <= it <= steepest

pub data Step { heading: Heading, crystal: Mark? }

// How sharply the strand turns after a mark. A longer pause is a harder turn.
table bend(mark: Mark) -> u8 {
  :comma     => 44
  :semicolon => 64
  :dash      => 80
  :ellipsis  => 64
  else       => 52
}

// Nothing but the sentence's own words goes into this, so an edit elsewhere can't change it.
pub fn grow(sentence: Sentence) -> List<Step> {
  claim result.size == sentence.words.size
  claim every i, step in result { step.crystal == sentence.words[i].mark }

  leans = leans_of(sentence)

  // Taking away the average lean brings the tip back below the root, so strands keep to their
  // lanes.
  average = leans.sum() / max(leans.size, 1)
  List.filled_by(leans.size, i => Step {
    heading: (leans[i] - average).clamp(-steepest, steepest),
    crystal: sentence.words[i].mark,
  })
}

// Each mark throws the strand to the other side, and gravity then slowly pulls it straight.
fn leans_of(sentence: Sentence) -> List<Int> {
  claim result.size == sentence.words.size

  opening = sentence.words.first() else return []

  // Sentences that open with the same word lean the same way, so that this habit shows too.
  var side = if grain(opening.text) < 0 { -1 } else { 1 }
  var lean = side * first_lean, leans = List<Int>()
  for word in sentence.words {
    leans.push(lean + grain(word.text))
    lean = lean * 4 / 5
    if word.mark is some(mark) {
      side = -side
      lean = side * Int(bend(mark))
    }
  }

  leans
}

// A few degrees of roughness, which are always the same for the same word.
fn grain(word: Str) -> Int { Int(fnv.hash_32(unicode.lower(word).bytes) % 17) - 8 }
