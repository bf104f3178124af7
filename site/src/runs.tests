import ./cave { cave_of }

fn runs_of(lengths: [Size], slack: Slack) -> List<(Int, Int)> {
  rhythms = lengths.map(length => Rhythm { length, pattern: [:stop] })
  find(rhythms, Similarity { slack, pattern: :same }).map(run => (Int(run.from), Int(run.to)))
}

test "it takes four alike sentences to make a run" {
  expect runs_of([], 2) == []
  expect runs_of([7, 7, 7, 20, 7], 2) == []
  expect runs_of([20, 7, 9, 8, 7, 20], 2) == [(1, 5)]
  expect runs_of([20, 7, 9, 8, 7, 20], 1) == []
}

test "lengths that creep upward aren't a run" { expect runs_of([5, 7, 9, 11, 13, 15], 2) == [] }

test "a run can start inside a stretch that was too short" {
  expect runs_of([5, 7, 7, 9, 9, 8], 2) == [(1, 6)]
}

test "a short run doesn't break up a longer one, but keeps what's left of its own" {
  expect runs_of([4, 6, 6, 6, 7, 6, 6], 2) == [(1, 7)]
  expect runs_of([4, 4, 4, 4, 6, 7, 7, 7, 7, 7], 2) == [(0, 4), (4, 10)]
}

test "two runs can touch" {
  expect runs_of([3, 3, 3, 3, 9, 9, 9, 9], 0) == [(0, 4), (4, 8)]
}

test "punctuation counts as much as it's asked to" {
  plain = Rhythm { length: 8, pattern: [:stop] }
  paused = Rhythm { length: 8, pattern: [:comma, :stop] }
  asked = Rhythm { length: 8, pattern: [:comma, :question] }
  expect PatternMatch.all.map(pattern => are_alike(plain, paused, Similarity { pattern }))
    == [false, true, true]
  expect PatternMatch.all.map(pattern => are_alike(plain, asked, Similarity { pattern }))
    == [false, false, true]
}

// The textbook edit distance.
fn distance(a: [Mark], b: [Mark]) -> Int {
  if a.is_empty() or b.is_empty() { return a.size + b.size }
  swapped = distance(a[1..], b[1..]) + (if a[0] == b[0] { 0 } else { 1 })
  min(swapped, 1 + min(distance(a[1..], b), distance(a, b[1..])))
}

// With only two kinds of mark, patterns are often close.
fn short_pattern(flags: [Bool]) -> List<Mark> {
  flags.first_items(5).map(flag => if flag { Mark.comma } else { Mark.dash })
}

test "close patterns are those at most one edit apart" (left: List<Bool>, right: List<Bool>) {
  (a, b) = (short_pattern(left), short_pattern(right))
  expect are_one_mark_apart(a, b) == (distance(a, b) <= 1)
}

test "with the opening setting, nearly equal sentences glow, and no others" {
  near = "We went down. We got very wet. Still, we saw it all. Did we care?"
  expect glowing(near.replace("care?", "care.")) == [(0, 4)]
  expect glowing(near.replace("Still,", "Still")) == [(0, 4)]

  // The comma and the question mark make two differences between the last two.
  expect glowing(near) == []
  expect glowing("We went down. We got very wet. We saw all of it there. We came up.") == []
}

fn glowing(text: Str) -> List<(Int, Int)> {
  find(cave_of(text).rhythms(), Similarity {}).map(run => (Int(run.from), Int(run.to)))
}

// With so few lengths, stretches often overlap and tie.
type Length = Size where 5 <= it <= 7

test "where runs would overlap, the longer is chosen, and then the earlier" (
  lengths: List<Length>,
) {
  var chosen = List<(Int, Int)>()
  for size in reverse 4..lengths.size + 1 {
    for from in 0..=lengths.size - size {
      stretch = lengths[from..from + size]
      is_free = chosen.all(((start, end)) => end <= from or from + size <= start)
      if is_free and not (stretch.has(5) and stretch.has(7)) { chosen.push((from, from + size)) }
    }
  }

  expect runs_of(lengths.map(length => Size(length)), 1) == chosen.sorted()
}

expect runs_of([5, 6, 6, 6, 7], 1) == [(0, 4)]

test "the runs are those of each stretch between skipped sentences, taken alone" (
  groups: List<(List<Length>, Length)>,
) {
  var rhythms = List<Rhythm>(), expected = List<(Int, Int)>()
  for (kept, skipped) in groups {
    lengths = kept.map(length => Size(length))
    for (from, to) in runs_of(lengths, 1) {
      expected.push((rhythms.size + from, rhythms.size + to))
    }

    rhythms.append(lengths.map(length => Rhythm { length, pattern: [:stop] }))
    rhythms.push(Rhythm { length: skipped, pattern: [:stop], is_skipped: true })
  }

  expect find(rhythms, Similarity { slack: 1 }).map(run => (Int(run.from), Int(run.to))) == expected
}
