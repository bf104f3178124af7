// README.md's rules for where a sentence ends, in terms of the characters after each word. They're
// only for proofs, and are kept apart from endings.stet so that one slip can't change both.
import unicode

import ./abbreviations { Abbreviations }
import ./endings { Word }
import ./words

// Whether a sentence ends after the word at `at`, among all those of its paragraph.
pub spec fn is_ending(all: [Word], at: Int, listed: Abbreviations) -> Bool {
  opaque

  require 0 <= at < all.size

  if at == all.size - 1 { return true }
  (word, next) = (all[at], all[at + 1])
  is_listed = word.is_listed(listed)
  if word.gap.has('\u{2028}') and not is_listed { return true }
  if is_interrupted(all, at) and is_capital(next) and not is_listed { return true }
  if asks_or_exclaims(word.gap) { return not is_small(next) and not is_quoted(all, at) }
  if is_sheltered(word, listed) { return false }
  dots = (if is_listed or is_initial(word) { word.gap[1..] } else { word.gap }).count(c => c == '.')
  if dots >= 2 or word.gap.has('…') { return is_capital(next) and not is_first_person(next) }
  dots == 1 and may_be_full_stop(word.gap)
}

// What follows from the rules, whatever the exceptions for quotations, initials and ellipses.
pub proof fn plain_cases(all: [Word], at: Int, listed: Abbreviations) {
  require 0 <= at < all.size

  spec (word, ends) = (all[at], is_ending(all, at, listed))
  claim if at + 1 == all.size { ends }
  claim if at + 1 < all.size and word.is_listed(listed) and ends {
    (asks_or_exclaims(word.gap) and not is_small(all[at + 1])) or has_outer_stop(word, listed)
  }

  claim if at + 1 < all.size and word.gap is ['?' | '!', ' '] { ends == not is_small(all[at + 1]) }
  claim if at + 1 < all.size and word.gap is [' ', '.' | '?' | '!'] { not ends }

  // Speech that breaks off doesn't swallow "He turned", but a dash within a sentence cuts nothing.
  claim if at + 1 < all.size and word.gap is ['—', '”', ' '] | ['-', '-', '"', ' '] {
    if endings.pronouns.has(all[at + 1].text) and is_capital(all[at + 1]) { ends }
  }

  claim if at + 1 < all.size and word.gap is ['—'] | [' ', '—', ' '] | ['—', '"' | '“'] { not ends }
  claim if endings.is_marked(word, listed) and word.mark == :stop {
    ends or is_sheltered(word, listed)
  }
}

// The word is a listed abbreviation, and no bracket or quotation mark closes right after it.
pub spec fn is_sheltered(word: Word, listed: Abbreviations) -> Bool {
  word.is_listed(listed)
    and (word.gap.size < 2 or word.gap[1] is not (')' | ']' | '"' | '”' | '\'' | '’' | '»'))
}

// As in "(etc.).", where the last dot isn't the abbreviation's.
pub spec fn has_outer_stop(word: Word, listed: Abbreviations) -> Bool {
  not is_sheltered(word, listed) and (word.gap.count(c => c == '.') >= 2 or word.gap.has('…'))
}

// The gap has a "?" or a "!" that doesn't open the next word, as the one in "the !Kung" does.
pub spec fn asks_or_exclaims(gap: [Char]) -> Bool {
  any at in 0..gap.size {
    gap[at] is '?' | '!'
      and (gap[at..].any(c => words.is_space(c)) or not gap.any(c => words.is_space(c)))
  }
}

// The gap's period has no weaker mark with it, and doesn't open the next word.
pub spec fn may_be_full_stop(gap: [Char]) -> Bool {
  not (gap.has(',') or gap.has(';') or gap.has(':'))
    and not (gap.last() == '.' and gap.any(c => words.is_space(c)))
}

// Capitals and periods take turns, as in "J." and "J.K.", and a space comes next.
spec fn is_initial(word: Word) -> Bool {
  spelling = word.text.char_list()
  spelling.size % 2 == 1
    and (every at, c in spelling {
      if at % 2 == 0 { unicode.is_upper(c) } else { c == '.' }
    })
    and word.text != "I"
    and word.gap.size >= 2
    and word.gap[0] == '.'
    and word.gap[1] is ' ' | '\u{a0}' | '\u{202f}'
}

// A quotation breaks off after the word, a space comes next, and its speaker doesn't follow.
spec fn is_interrupted(all: [Word], at: Int) -> Bool {
  require 0 <= at < all.size

  gap = all[at].gap
  (any space in 0..gap.size {
    words.is_space(gap[space]) and closes_on_dash(gap, space - 1)
  }) and not (closes_on_dash(gap, gap.size - 2) and is_speaker_next(all, at))
}

// There's a closing quotation mark at `at`, with a dash right before it.
spec fn closes_on_dash(gap: [Char], at: Int) -> Bool {
  1 <= at < gap.size
    and gap[at] is '"' | '”' | '\'' | '’' | '»'
    and (gap[at - 1] is '—' | '–' | '―' or (at >= 2 and gap[at - 2] == '-' and gap[at - 1] == '-'))
}

// The word closes a quotation, and the next two say who spoke it.
spec fn is_quoted(all: [Word], at: Int) -> Bool {
  require 0 <= at < all.size

  gap = all[at].gap
  gap.size >= 3
    and gap[gap.size - 3] is '?' | '!'
    and gap[gap.size - 2] is '"' | '”' | '\'' | '’'
    and is_speaker_next(all, at)
}

spec fn is_speaker_next(all: [Word], at: Int) -> Bool {
  require 0 <= at < all.size

  at + 2 < all.size
    and all[at + 1].mark is none
    and not endings.pronouns.has(all[at + 1].text)
    and endings.speech_verbs.has(all[at + 2].text)
}

pub spec fn is_small(word: Word) -> Bool {
  word.text.char_list().size > 0 and unicode.is_lower(word.text.char_list()[0])
}

spec fn is_first_person(word: Word) -> Bool {
  word.text is "I" | "I’m" | "I’d" | "I’ll" | "I’ve" | "I'm" | "I'd" | "I'll" | "I've"
}

spec fn is_capital(word: Word) -> Bool {
  word.text.char_list().size > 0 and unicode.is_upper(word.text.char_list()[0])
}
