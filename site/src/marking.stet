// Which words differ between a change's old text and its new one.
import diff

import ./spans { Span }
import ./words

pub data Part { text: Text, is_marked: Bool }

// A text, where its words and signs are, and which of its characters are marked.
type Line { chars: List<Char>, items: List<Span>, marks: List<Bool> }

// Words are the cave's, so "don’t" is marked whole, where `diff.words` would cut it in three.
pub fn compare(was: Str, now: Str) -> (List<Part>, List<Part>) {
  var before = Line(was), after = Line(now), (i, j) = (0, 0)
  for change in diff.items(before.spellings(), after.spellings()) {
    if change is :same(next_i, next_j) {
      mark_between(edit before, Span { from: i, to: next_i }, edit after, Span {
        from: j,
        to: next_j,
      })

      (i, j) = (next_i + 1, next_j + 1)
    }
  }

  (rest, others) = (Span { from: i, to: before.items.size }, Span { from: j, to: after.items.size })
  mark_between(edit before, rest, edit after, others)
  (before.parts(), after.parts())
}

// Spaces are marked by themselves only where nothing else is.
fn mark_between(edit before: Line, lost: Span, edit after: Line, gained: Span) {
  if lost.size() > 0 or gained.size() > 0 {
    before.mark_items(lost)
    after.mark_items(gained)
    return
  }

  (was, now) = (before.spaces_before(lost.from), after.spaces_before(gained.from))
  if before.chars[was.from..was.to] != after.chars[now.from..now.to] {
    before.marks[was.from..was.to].fill(true)
    after.marks[now.from..now.to].fill(true)
  }
}

fn Line.new(text: Str) -> Line {
  chars = text.char_list()
  var items = List<Span>()
  for at, c in chars {
    if words.is_space(c) { continue }
    goes_on = at > 0 and words.is_in_word(chars, at - 1) and words.is_in_word(chars, at)
    from = if goes_on or (words.is_invisible(c) and items.last()?.to == at) {
      items.pop()?.from else at
    } else {
      at
    }

    items.push(Span { from, to: at + 1 })
  }

  Line { chars, items, marks: List.filled(chars.size, false) }
}

fn Line.spellings(self) -> List<Text> { @items.map(it => Text.from_chars(@chars[it.from..it.to])) }

fn Line.spaces_before(self, item: Size) -> Span {
  Span { from: @items.get(item - 1)?.to else 0, to: @items.get(item)?.from else @chars.size }
}

fn Line.mark_items(edit self, items: Span) {
  if items.size() > 0 {
    @marks[@items[items.from].from..@items[items.to - 1].to].fill(true)
  }
}

fn Line.parts(self) -> List<Part> {
  is_end = List.filled_by(@marks.size, at => @marks.get(at + 1) != @marks[at])
  spans.cut_after(is_end).map(span => Part {
    text: Text.from_chars(@chars[span.from..span.to]),
    is_marked: @marks[span.from],
  })
}
