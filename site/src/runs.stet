// Finding the places where prose turns monotonous.
import ./marks { Mark }
import ./spans { Span }

pub const shortest_run = 4
pub const max_slack = 6

// All that matters about a sentence here: its number of words, and its punctuation in order.
pub data Rhythm { length: Size, pattern: List<Mark> }

pub table PatternMatch | label: Str | meaning: Str {
  same                 | "Same"     | "the same punctuation"
  close                | "Close"    | "punctuation that differs by one mark at most"
  ignored              | "Any"      | "any punctuation"
}

// By how many words two sentences' lengths may differ.
pub type Slack = Int where 0 <= it <= max_slack

pub data Similarity { slack: Slack = 2, pattern: PatternMatch = :close }

pub fn are_alike(a: Rhythm, b: Rhythm, similarity: Similarity) -> Bool {
  claim if result { a.length - b.length <= similarity.slack }
  claim if result { b.length - a.length <= similarity.slack }
  claim if result and similarity.pattern == :same { a.pattern == b.pattern }
  claim if a == b { result }

  if (a.length - b.length).abs() > similarity.slack { return false }
  match similarity.pattern {
    :same => a.pattern == b.pattern
    :close => a.pattern == b.pattern or are_one_mark_apart(a.pattern, b.pattern)
    :ignored => true
  }
}

// Whether adding, dropping or swapping at most one mark turns one pattern into the other.
fn are_one_mark_apart(a: [Mark], b: [Mark]) -> Bool {
  start = a.common_prefix(b).size
  shared = start + a[start..].common_suffix(b[start..]).size
  max(a.size, b.size) - shared <= 1
}

// Every pair is compared, and not just neighbors, so lengths that creep upward don't make a run.
spec fn is_monotonous(rhythms: [Rhythm], from: Int, to: Int, similarity: Similarity) -> Bool {
  every later in from..to {
    every earlier in from..later { are_alike(rhythms[earlier], rhythms[later], similarity) }
  }
}

// Reads from the start, and makes each run as long as it can be.
pub fn find(rhythms: [Rhythm], similarity: Similarity) -> List<Span> {
  // A run has at least four consecutive sentences, and each is like all the others.
  claim every run in result {
    run.from + 4 <= run.to <= rhythms.size and is_monotonous(rhythms, run.from, run.to, similarity)
  }

  // No sentence is in two runs.
  claim every i in 1..result.size { result[i - 1].to <= result[i].from }

  // No monotony goes unseen: of any four alike sentences in a row, the first is in a run.
  claim every first in 0..rhythms.size - 3 {
    if is_monotonous(rhythms, first, first + 4, similarity) { result.any(run => run.has(first)) }
  }

  // A run doesn't stop while the next sentence would fit in it.
  claim every run in result {
    run.to == rhythms.size or not is_monotonous(rhythms, run.from, run.to + 1, similarity)
  }

  var found = List<Span>(), from: Size = 0
  while from < rhythms.size {
    to = end_of_likeness(rhythms, from, similarity)
    if to - from >= shortest_run {
      found.push(Span { from, to })
      from = to
    } else {
      from += 1
    }
  }

  found
}

// The first sentence after `from` that's unlike one of those before it, or else the end.
fn end_of_likeness(rhythms: [Rhythm], from: Size, similarity: Similarity) -> Size {
  require from < rhythms.size
  claim from < result <= rhythms.size and is_monotonous(rhythms, from, result, similarity)
  claim result == rhythms.size or not is_monotonous(rhythms, from, result + 1, similarity)

  for next in from + 1..rhythms.size {
    invariant is_monotonous(rhythms, from, next, similarity)

    for earlier in from..next {
      if not are_alike(rhythms[earlier], rhythms[next], similarity) { return next }
    }
  }

  rhythms.size
}
