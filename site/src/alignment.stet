// Which of a chapter's sentences and line breaks became which. This is only a guess at what the
// writer did, and a poor one can't hide a change.
import diff

import ./cave { Cave }
import ./spans { Span }
import ./words

// An ornament is a line with no words, such as "* * *". An edge is either end of the chapter.
pub type Kind = sentence | line_break | ornament | edge

// Only spaces lie between one token and the next.
pub data Token { kind: Kind, text: Text, place: Span }

pub fn tokens_of(chars: [Char], cave: Cave) -> List<Token> {
  var tokens: List<Token> = [token(:edge, chars, 0, 0)], done: Size = 0
  for segment in cave.segments {
    add_wordless(edit tokens, chars, done, segment.place.from)
    tokens.push(Token { kind: :sentence, text: segment.sentence.text, place: segment.place })
    done = segment.place.to
  }

  add_wordless(edit tokens, chars, done, chars.size)
  tokens.push(token(:edge, chars, chars.size, chars.size))
  tokens
}

fn token(kind: Kind, chars: [Char], from: Size, to: Size) -> Token {
  Token { kind, text: Text.from_chars(chars[from..to]), place: Span { from, to } }
}

fn add_wordless(edit tokens: List<Token>, chars: [Char], from: Size, to: Size) {
  var at = from
  while at < to {
    var end = at + 1
    if chars[at] == '\n' {
      tokens.push(token(:line_break, chars, at, end))
    } else if not words.is_space(chars[at]) {
      end = at + (chars[at..to].find('\n') else to - at)
      while words.is_space(chars[end - 1]) { end -= 1 }
      tokens.push(token(:ornament, chars, at, end))
    }

    at = end
  }
}

pub type Fate = same | rewritten | removed | added

// `before` and `after` are how many of each chapter's tokens the earlier steps have used up.
pub data Step { fate: Fate, before: Size, after: Size }

// The steps go through all the tokens of both, in order, from one pair of edges to the other.
pub fn align(before: [Token], after: [Token]) -> List<Step> {
  var steps = List<Step>(), next = Step { fate: :same, before: 0, after: 0 }
  for fate in [Fate.same] + fates_through(before, after, landmarks(before, after)) + [Fate.same] {
    steps.push(Step { ..next, fate })
    if fate != :added { next.before += 1 }
    if fate != :removed { next.after += 1 }
  }

  steps
}

// The sentences that each chapter has just once, as far as they're in the same order in both.
fn landmarks(before: [Token], after: [Token]) -> List<(Size, Size)> {
  (ours, theirs) = (one_of_a_kind(before), one_of_a_kind(after))
  shared(ours.map(i => before[i].text), theirs.map(j => after[j].text))
    .map(((i, j)) => (ours[i], theirs[j]))
}

fn shared(was: [Text], now: [Text]) -> List<(Size, Size)> {
  diff.items(was, now).filter_map(it => if it is :same(i, j) { some((i, j)) } else { none })
}

fn one_of_a_kind(tokens: [Token]) -> List<Size> {
  var counts = Map<Text, Int>(), found = List<Size>()
  for it in tokens { counts.get_or_insert(it.text, 0) += 1 }
  for at, it in tokens {
    if it.kind == :sentence and counts.get(it.text) == 1 { found.push(at) }
  }

  found
}

// Weighing more pairs than this would slow the typing.
const most_pairs_weighed = 250_000

// Here and below, both lists begin and end with a token that's already paired, and has no fate.
fn fates_through(before: [Token], after: [Token], pairs: [(Size, Size)]) -> List<Fate> {
  var fates = List<Fate>(), from = 0, start = 0
  for (i, j) in pairs {
    fates.append(fates_between(before[from..i + 1], after[start..j + 1]))
    fates.push(:same)
    (from, start) = (i, j)
  }

  fates + fates_between(before[from..], after[start..])
}

fn fates_between(before: [Token], after: [Token]) -> List<Fate> {
  (was, now) = (texts_within(before), texts_within(after))
  if was == now { return List.filled(was.size, Fate.same) }
  if was.size * now.size <= most_pairs_weighed { return likeliest_fates(before, after) }

  // A long stretch is cut at the sentences that a plain diff pairs, or else line by line.
  var pairs = shared(was, now)
    .map(((i, j)) => (Size(i + 1), Size(j + 1)))
    .filter(((i, _)) => before[i].kind == :sentence)
  if pairs.is_empty() {
    (ours, theirs) = (line_breaks_within(before), line_breaks_within(after))
    pairs = List.filled_by(min(ours.size, theirs.size), line => (ours[line], theirs[line]))
  }

  if not pairs.is_empty() { return fates_through(before, after, pairs) }
  List.filled(was.size, Fate.removed) + List.filled(now.size, Fate.added)
}

fn line_breaks_within(tokens: [Token]) -> List<Size> {
  var found = List<Size>()
  for at in 1..tokens.size - 1 {
    if tokens[at].kind == :line_break { found.push(at) }
  }

  found
}

fn texts_within(tokens: [Token]) -> List<Text> { tokens[1..tokens.size - 1].map(it => it.text) }

// A plain diff is free to pair any "No." with any other, and would give up a sentence to keep two
// line breaks. So this weighs each pair, and finds the heaviest way to pair them in order.
fn likeliest_fates(before: [Token], after: [Token]) -> List<Fate> {
  (rows, columns) = (before.size - 1, after.size - 1)
  var best = List.filled(rows * columns, 0)
  for i in 1..rows {
    for j in 1..columns {
      at = i * columns + j
      paired = best[at - columns - 1] + weight(before, i, after, j)
      best[at] = max(paired, max(best[at - columns], best[at - 1]))
    }
  }

  // Pairing as late as possible leaves a new paragraph with the line breaks that come before it.
  var fates = List<Fate>(), i = rows - 1, j = columns - 1
  while i > 0 or j > 0 {
    at = i * columns + j
    gain = if i > 0 and j > 0 { weight(before, i, after, j) } else { 0 }
    fate: Fate = if gain > 0 and best[at] == best[at - columns - 1] + gain {
      if before[i].text == after[j].text { :same } else { :rewritten }
    } else if j > 0 and best[at] == best[at - 1] {
      :added
    } else {
      :removed
    }

    fates.push(fate)
    if fate != :added { i -= 1 }
    if fate != :removed { j -= 1 }
  }

  fates.reversed()
}

// Each of these outweighs any number of the next. The lightest is a rewrite, at 100 to 200.
const same_sentence = 1_000_000_000_000
const same_wordless = 1_000_000_000
const same_neighbor = 100_000

fn weight(before: [Token], i: Int, after: [Token], j: Int) -> Int {
  (was, now) = (before[i], after[j])
  if was.kind != now.kind { return 0 }
  if was.kind != :sentence {
    return if was.text == now.text { same_wordless } else { 0 }
  }

  if was.text != now.text { return 100 + likeness(was.text.bytes, now.text.bytes) }
  same_sentence
    + (if before[i - 1].text == after[j - 1].text { same_neighbor } else { 0 })
    + (if before[i + 1].text == after[j + 1].text { same_neighbor } else { 0 })
}

// How much of the longer one is an opening or an ending that they share, as a percentage. A
// sentence that runs on into the next, or is cut in two, goes with its first part.
fn likeness(was: [u8], now: [u8]) -> Int {
  opening = was.common_prefix(now).size
  if opening == min(was.size, now.size) { return 100 }
  100 * (opening + was[opening..].common_suffix(now[opening..]).size) / max(was.size, now.size)
}
