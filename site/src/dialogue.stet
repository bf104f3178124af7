// Telling dialogue from narration, by its quotation marks.
import unicode

import ./cave { Segment }

// The mark that closes the speech which this one opens.
table closing_mark(opening: Char) -> Char? {
  '“'  => '”'
  '‘'  => '’'
  '"'  => '"'
  else => none
}

// For each character, whether speech is open when it's reached.
fn find_speech(chars: [Char]) -> List<Bool> {
  claim is_speech_of(result, chars)

  var speech = List<Bool>(), awaited: Char? = none
  for at, c in chars {
    speech.push(awaited is not none)
    if awaited is none {
      awaited = closing_mark(c)
    } else if c == '\n' or (awaited == c and not is_apostrophe(chars, at)) {
      awaited = none
    }
  }

  speech
}

fn is_apostrophe(chars: [Char], at: Size) -> Bool {
  chars[at] == '’' and chars.get(at + 1) is some(next) and unicode.is_letter(next)
}

// A character is in speech if an earlier mark opened some that hasn't ended. A mark that's in
// speech itself opens nothing.
spec fn is_speech_of(speech: [Bool], chars: [Char]) -> Bool {
  speech.size == chars.size and every at in 0..chars.size {
    speech[at] == any start in 0..at { not speech[start] and lasts(chars, start, at) }
  }
}

spec fn lasts(chars: [Char], start: Int, to: Int) -> Bool {
  chars[start] is '“' | '‘' | '"'
    and every at in start + 1..to { not ends_speech(chars, start, at) }
}

spec fn ends_speech(chars: [Char], start: Int, at: Int) -> Bool {
  match (chars[start], chars[at]) {
    (_, '\n') | ('“', '”') | ('"', '"') => true
    ('‘', '’') => at + 1 == chars.size or not unicode.is_letter(chars[at + 1])
    else => false
  }
}

// For each of a chapter's segments, whether it's dialogue.
pub fn find(chars: [Char], segments: [Segment]) -> List<Bool> {
  claim result.size == segments.size
  claim every i, segment in segments { result[i] == find_speech(chars)[first_word_at(segment)] }

  speech = find_speech(chars)
  segments.map(segment => speech[first_word_at(segment)])
}

// Where a segment's first word begins, among the chapter's characters.
fn first_word_at(segment: Segment) -> Int {
  sentence = segment.sentence
  segment.place.from + sentence.words[0].span.from - sentence.span.from
}
