// Which of the steps from the original to the chapter make one change.
import ./alignment { Fate, Kind, Step, Token }
import ./cave { Cave }
import ./differences { Place }
import ./spans { Span }

// A chapter, and the cave that has its sentences.
pub data Reading { chars: List<Char>, cave: Frozen<Cave> }

type Side { chars: [Char], tokens: List<Token> }

type Path { before: Side, after: Side, steps: List<Step> }

// `is_paragraph` is for one that was added or deleted whole, which no neighbor shares.
data Group { steps: Span, is_paragraph: Bool = false }

// The place of each change, in reading order. It has the spaces on either side too.
pub fn guess(original: Reading, chapter: Reading) -> List<Place> {
  before = Side {
    chars: original.chars,
    tokens: alignment.tokens_of(original.chars, original.cave),
  }

  after = Side { chars: chapter.chars, tokens: alignment.tokens_of(chapter.chars, chapter.cave) }
  steps = alignment.align(before.tokens, after.tokens)
  path = Path { before, after, steps }
  var places = List<Place>()
  for group in path.groups() {
    (first, next) = (path.steps[group.steps.from], path.steps.get(group.steps.to))
    places.push(Place {
      was: path.before.place(first.before, next?.before, places.last()?.was),
      now: path.after.place(first.after, next?.after, places.last()?.now),
    })
  }

  places
}

// The characters from the end of the token before `first` to the start of `next`.
fn Side.place(self, first: Size, next: Size?, previous: Span?) -> Span {
  from = if first == 0 { 0 } else { @tokens[first - 1].place.to }
  to = if next is some(index) { @tokens[index].place.from } else { @chars.size }
  Span { from: max(from, previous?.to else 0), to }
}

fn Path.groups(self) -> List<Group> {
  var groups = List<Group>(), at: Size = 1, last_pair = @steps[0]
  while at < @steps.size {
    if @steps[at].fate is :same | :rewritten { last_pair = @steps[at] }
    if @paragraph_at(at, last_pair) is some(steps) {
      add(edit groups, Group { steps, is_paragraph: true })
      at = steps.to
      continue
    }

    if @steps[at].fate == :same {
      if @is_respaced(at) { add(edit groups, @with_sentences(at - 1, at)) }
    } else {
      add(edit groups, @with_sentences(at, at))
    }

    at += 1
  }

  groups
}

// Groups that overlap become one, and so do neighbors in one paragraph.
fn add(edit groups: List<Group>, take group: Group) {
  while groups.last() is some(last) and last.meets(group) {
    (from, to) = (min(last.steps.from, group.steps.from), max(last.steps.to, group.steps.to))
    group = Group { steps: Span { from, to } }
    _ = groups.pop()
  }

  groups.push(group)
}

fn Group.meets(self, next: Group) -> Bool {
  @steps.to > next.steps.from
    or (@steps.to == next.steps.from and not @is_paragraph and not next.is_paragraph)
}

// These steps, widened at each end as far as a sentence or the chapter's edge.
fn Path.with_sentences(self, take first: Size, take last: Size) -> Group {
  while @kind(first) is :line_break | :ornament { first -= 1 }
  while @kind(last) is :line_break | :ornament { last += 1 }
  Group { steps: Span { from: first, to: last + 1 } }
}

fn Path.kind(self, at: Size) -> Kind {
  step = @steps[at]
  if step.fate == :added {
    @after.tokens[step.after].kind
  } else {
    @before.tokens[step.before].kind
  }
}

// Whether the spaces have changed between two tokens that haven't.
fn Path.is_respaced(self, at: Size) -> Bool {
  step = @steps[at]
  @steps[at - 1].fate == :same
    and @before.spaces_before(step.before) != @after.spaces_before(step.after)
}

fn Side.spaces_before(self, token: Size) -> [Char] {
  @chars[@tokens[token - 1].place.to..@tokens[token].place.from]
}

// A paragraph that was added or deleted whole, with the line breaks that came or went with it. It
// needs one on each side where it would otherwise run into a line of the other chapter.
fn Path.paragraph_at(self, from: Size, last_pair: Step) -> Span? {
  step = @steps[from]
  (starts_line, ends_line) = match step.fate {
    :added => @before.bounds_at(step.before)
    :removed => @after.bounds_at(step.after)
    else => return none
  }

  first = @skip(from, step.fate, :line_break)
  end = try @end_of_line(first, step.fate)
  if @is_part_of(@steps[first], last_pair) { return none }
  next = @skip(end, step.fate, :line_break)
  leaves_breaks = from < first and ends_line and @end_of_line(next, step.fate) is not none
  to = if leaves_breaks { end } else { next }
  is_apart =
    (starts_line or ends_line) and (starts_line or from < first) and (ends_line or end < to)
  if is_apart { Span { from, to } } else { none }
}

// Whether a sentence only came or went because a line break was put in another, or taken out.
fn Path.is_part_of(self, step: Step, pair: Step) -> Bool {
  if pair.fate != :rewritten { return false }
  if step.fate == :added {
    @before.tokens[pair.before].text.contains(@after.tokens[step.after].text)
  } else {
    @after.tokens[pair.after].text.contains(@before.tokens[step.before].text)
  }
}

// Where the sentences that come or go at `first` end, if they're all of a line.
fn Path.end_of_line(self, first: Size, fate: Fate) -> Size? {
  end = @skip(first, fate, :sentence)
  if end == first { return none }
  is_line = if fate == :added {
    @after.bounds_at(@steps[first].after).0 and @after.bounds_at(@steps[end].after).1
  } else {
    @before.bounds_at(@steps[first].before).0 and @before.bounds_at(@steps[end].before).1
  }

  if is_line { end } else { none }
}

fn Path.skip(self, take at: Size, fate: Fate, kind: Kind) -> Size {
  while @steps[at].fate == fate and @kind(at) == kind { at += 1 }
  at
}

// Whether a line starts just before this token, and whether one ends there.
fn Side.bounds_at(self, token: Size) -> (Bool, Bool) {
  (@tokens[token - 1].kind is :line_break | :edge, @tokens[token].kind is :line_break | :edge)
}
