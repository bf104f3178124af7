// Finding the places where prose turns monotonous.
import json { Json }

import ./marks { Mark }
import ./spans { Span }

pub const shortest_run = 4
pub const max_slack = 6

// All that matters about a sentence here: its number of words, its punctuation in order, and
// whether it's to be kept out of every run.
pub data Rhythm { length: Size, pattern: List<Mark>, is_skipped: Bool = false }

pub table PatternMatch | label: Str | meaning: Str {
  same                 | "Same"     | "the same punctuation"
  close                | "Close"    | "punctuation that differs by one mark at most"
  ignored              | "Any"      | "any punctuation"
}

// By how many words two sentences' lengths may differ.
pub type Slack = Int where 0 <= it <= max_slack

pub data Similarity { slack: Slack = 2, pattern: PatternMatch = :close }
Similarity is Json
PatternMatch is Json

pub fn are_alike(a: Rhythm, b: Rhythm, similarity: Similarity) -> Bool {
  // Sentences are alike just when they're within the chosen similarity, so none stays dark that
  // should glow.
  claim result == is_within(a, b, similarity)

  if (a.length - b.length).abs() > similarity.slack { return false }
  match similarity.pattern {
    :same => a.pattern == b.pattern
    :close => a.pattern == b.pattern or are_one_mark_apart(a.pattern, b.pattern)
    :ignored => true
  }
}

// What the controls promise.
spec fn is_within(a: Rhythm, b: Rhythm, similarity: Similarity) -> Bool {
  -similarity.slack <= a.length - b.length <= similarity.slack and match similarity.pattern {
    :same => a.pattern == b.pattern
    :close => is_close(a.pattern, b.pattern)
    :ignored => true
  }
}

// The patterns are the same, or would be if one mark were dropped from either, or from the same
// place in both.
spec fn is_close(a: [Mark], b: [Mark]) -> Bool {
  a == b
    or (any i in 0..a.size { a.without(i) == b })
    or (any i in 0..b.size { a == b.without(i) })
    or (a.size == b.size and any i in 0..a.size { a.without(i) == b.without(i) })
}

// Whether adding, dropping or swapping at most one mark turns one pattern into the other.
fn are_one_mark_apart(a: [Mark], b: [Mark]) -> Bool {
  claim result == is_close(a, b)

  start = a.common_prefix(b).size
  shared = start + a[start..].common_suffix(b[start..]).size
  max(a.size, b.size) - shared <= 1
}

// Every pair is compared, and not just neighbors, so lengths that creep upward don't make a run.
// A skipped sentence breaks the monotony, as an unlike one does.
pub spec fn is_monotonous(rhythms: [Rhythm], from: Int, to: Int, similarity: Similarity) -> Bool {
  every later in from..to {
    not rhythms[later].is_skipped
      and every earlier in from..later { are_alike(rhythms[earlier], rhythms[later], similarity) }
  }
}

// Returns the runs in reading order. Where two would share a sentence, the longer one gets it.
pub fn find(rhythms: [Rhythm], similarity: Similarity) -> List<Span> {
  // A run has at least four consecutive sentences, and each is like all the others.
  claim every run in result {
    run.from + 4 <= run.to <= rhythms.size and is_monotonous(rhythms, run.from, run.to, similarity)
  }

  // No sentence is in two runs.
  claim every a in result {
    every b in result { a == b or not a.overlaps(b) }
  }

  // The runs are numbered in reading order, so none is listed twice.
  claim every i in 1..result.size { result[i - 1].to <= result[i].from }

  // No monotony goes unseen: four or more alike sentences, if none is skipped, always meet a run
  // that's at least as long.
  claim every from in 0..rhythms.size {
    every to in from + 4..=rhythms.size {
      if is_monotonous(rhythms, from, to, similarity) { is_met(result, from, to - from) }
    }
  }

  reaches = reaches_of(rhythms, similarity)
  var longest: Size = 0
  for from, reach in reaches { longest = max(longest, reach - from) }

  var found = List<Span>()
  for size in reverse shortest_run..longest + 1 {
    invariant every from, reach in reaches {
      every to in from + size..=reach { is_met(found, from, to - from) }
    }

    add_runs(edit found, reaches, size)
  }

  found.sort_by(run => run.from)
  found
}

// The run has at least `size` sentences, and ends while they're still alike.
spec fn fits(run: Span, reaches: [Size], size: Int) -> Bool {
  run.from < reaches.size and run.from + size <= run.to <= reaches[run.from]
}

spec fn are_apart(found: [Span]) -> Bool {
  found.all_distinct(run => run.from) and every a in found {
    every b in found { a == b or not a.overlaps(b) }
  }
}

// Some run of at least `size` sentences shares one with the `size` that start at `from`.
pub spec fn is_met(found: [Span], from: Int, size: Int) -> Bool {
  any run in found {
    run.to - run.from >= size and run.from < from + size and from < run.to
  }
}

// Adds every run of this size that there's still room for.
fn add_runs(edit found: List<Span>, reaches: [Size], size: Size) {
  proved require size > 0 and are_apart(found)
  proved require every run in found { fits(run, reaches, size) }
  claim are_apart(found) and (every run in old found { found.has(run) })
  claim every run in found { fits(run, reaches, size) }
  claim every from, reach in reaches { from + size > reach or is_met(found, from, size) }

  for from, reach in reaches {
    if from + size > reach { continue }
    candidate = Span { from, to: from + size }
    if not found.any(run => run.overlaps(candidate)) { found.push(candidate) }
  }
}

// For each sentence, where the longest stretch of alike sentences that starts with it ends. A
// skipped sentence's is empty.
fn reaches_of(rhythms: [Rhythm], similarity: Similarity) -> List<Size> {
  claim result.size == rhythms.size
  claim every from, reach in result { is_reach(rhythms, from, reach, similarity) }

  var reaches = List<Size>.filled(rhythms.size, 0), reach: Size = rhythms.size
  for from in reverse 0..rhythms.size {
    invariant reach == (if from < rhythms.size { reaches[from] } else { rhythms.size })

    // The later reaches are settled, and a stretch can't go further than the one that starts after
    // it.
    invariant every later in from..rhythms.size {
      is_reach(rhythms, later, reaches[later], similarity)
    }

    reach = if rhythms[from].is_skipped {
      from
    } else {
      first_unlike(rhythms, from, reach, similarity)
    }

    reaches[from] = reach
  }

  reaches
}

spec fn is_reach(rhythms: [Rhythm], from: Int, reach: Int, similarity: Similarity) -> Bool {
  from <= reach <= rhythms.size
    and is_monotonous(rhythms, from, reach, similarity)
    and (reach == rhythms.size or not is_monotonous(rhythms, from, reach + 1, similarity))
}

// The first sentence between `from` and `limit` that's unlike the one at `from`, or else `limit`.
fn first_unlike(rhythms: [Rhythm], from: Size, limit: Size, similarity: Similarity) -> Size {
  require from < limit <= rhythms.size
  claim from < result <= limit
  claim every later in from + 1..result { are_alike(rhythms[from], rhythms[later], similarity) }
  claim result == limit or not are_alike(rhythms[from], rhythms[result], similarity)

  for later in from + 1..limit {
    if not are_alike(rhythms[from], rhythms[later], similarity) { return later }
  }

  limit
}

// Which of the runs a sentence is in.
pub fn holding(found: [Span], sentence: Int) -> Size? {
  claim if result is some(number) {
    found[number].has(sentence)
  } else {
    not found.any(run => run.has(sentence))
  }

  found.find_where(run => run.has(sentence)).map(number => Size(number))
}
