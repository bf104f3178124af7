// Telling dialogue from narration, by its quotation marks, and keeping it out of the runs.
import unicode

import ./cave { Cave, Segment }
import ./runs { Similarity }
import ./spans { Span }

// The runs that glow in a chapter. `cave` has every character in the same place as `text`.
pub fn runs_in(text: Str, cave: Cave, similarity: Similarity, skips_dialogue: Bool) -> List<Span> {
  spec is_dialogue = find(text.char_list(), cave.segments)
  spec heard = cave.rhythms()

  // With the switch off, dialogue is like any other prose.
  claim if not skips_dialogue { result == runs.find(heard, similarity) }

  // With it on, no dialogue glows.
  claim if skips_dialogue {
    every run in result {
      every i in run.from..run.to { not is_dialogue[i] }
    }
  }

  // Either way, a run has four or more sentences that are alike, and next to each other in the
  // chapter.
  claim every run in result {
    run.from + 4 <= run.to <= heard.size and runs.is_monotonous(heard, run.from, run.to, similarity)
  }

  // Narration that drones still glows.
  claim every from in 0..heard.size {
    every to in from + 4..=heard.size {
      if runs.is_monotonous(heard, from, to, similarity)
          and every i in from..to { not is_dialogue[i] } {
        runs.is_met(result, from, to - from)
      }
    }
  }

  var rhythms = cave.rhythms()
  if skips_dialogue {
    for i, is_spoken in find(text.char_list(), cave.segments) { rhythms[i].is_skipped = is_spoken }
  }

  runs.find(rhythms, similarity)
}

// The mark that closes the speech which this one opens.
table closing_mark(opening: Char) -> Char? {
  '“'  => '”'
  '‘'  => '’'
  '"'  => '"'
  else => none
}

// For each character, whether speech is open when it's reached.
fn find_speech(chars: [Char]) -> List<Bool> {
  claim is_speech_of(result, chars)

  var speech = List<Bool>(), opened: Size? = none
  for at, c in chars {
    invariant speech.size == at and every done in 0..at {
      speech[done] == any start in 0..done { not speech[start] and lasts(chars, start, done) }
    }

    // `opened` is the mark whose speech has lasted this far.
    invariant if opened is some(start) {
      start < at and not speech[start] and lasts(chars, start, at)
    }

    speech.push(opened is not none)
    if opened is some(start) {
      if c == '\n' or (closing_mark(chars[start]) == c and not is_apostrophe(chars, at)) {
        opened = none
      }
    } else if closing_mark(c) is not none {
      opened = at
    }
  }

  speech
}

fn is_apostrophe(chars: [Char], at: Size) -> Bool {
  chars[at] == '’' and chars.get(at + 1) is some(next) and unicode.is_letter(next)
}

// A character is in speech if an earlier mark opened some that hasn't ended. A mark that's in
// speech itself opens nothing.
spec fn is_speech_of(speech: [Bool], chars: [Char]) -> Bool {
  speech.size == chars.size and every at in 0..chars.size {
    speech[at] == any start in 0..at { not speech[start] and lasts(chars, start, at) }
  }
}

spec fn lasts(chars: [Char], start: Int, to: Int) -> Bool {
  chars[start] is '“' | '‘' | '"'
    and every at in start + 1..to { not ends_speech(chars, start, at) }
}

spec fn ends_speech(chars: [Char], start: Int, at: Int) -> Bool {
  match (chars[start], chars[at]) {
    (_, '\n') | ('“', '”') | ('"', '"') => true
    ('‘', '’') => at + 1 == chars.size or not unicode.is_letter(chars[at + 1])
    else => false
  }
}

// For each of a chapter's segments, whether it's dialogue.
fn find(chars: [Char], segments: [Segment]) -> List<Bool> {
  claim result.size == segments.size
  claim every i, segment in segments { result[i] == find_speech(chars)[first_word_at(segment)] }

  speech = find_speech(chars)
  segments.map(segment => speech[first_word_at(segment)])
}

// Where a segment's first word begins, among the chapter's characters.
fn first_word_at(segment: Segment) -> Int {
  sentence = segment.sentence
  segment.place.from + sentence.words[0].span.from - sentence.span.from
}
