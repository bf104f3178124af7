// Cutting a list into stretches. Lines, paragraphs and sentences are all cut here, so that one
// proof shows that no cut can lose an item or share it between two stretches.

// The items from `from` up to, but not including, `to`.
pub data Span { from: Size, to: Size } where from <= to

pub fn Span.size(self) -> Size { @to - @from }
pub fn Span.has(self, index: Int) -> Bool { @from <= index < @to }
pub fn Span.overlaps(self, other: Span) -> Bool { @from < other.to and other.from < @to }

// The spans lie end to end from 0 to `size`, and none is empty.
pub spec fn tiles(spans: [Span], size: Int) -> Bool {
  if spans.is_empty() { return size == 0 }
  spans[0].from == 0
    and spans[spans.size - 1].to == size
    and (every span in spans { span.from < span.to <= size })
    and (every i in 1..spans.size { spans[i - 1].to == spans[i].from })
}

// Cuts a list after each item whose flag is set. The last item ends a span whatever its flag says.
pub fn cut_after(is_end: [Bool]) -> List<Span> {
  claim tiles(result, is_end.size)
  claim every index in 0..is_end.size { result.count(span => span.has(index)) == 1 }
  claim every span in result { span.to == is_end.size or is_end[span.to - 1] }
  claim every span in result {
    every index in span.from..span.to - 1 { not is_end[index] }
  }

  var spans = List<Span>(), from: Size = 0
  for at in 0..is_end.size {
    invariant from <= at and tiles(spans, from)
    invariant every index in from..at { not is_end[index] }
    invariant every index in 0..is_end.size {
      spans.count(span => span.has(index)) == (if index < from { 1 } else { 0 })
    }

    if is_end[at] or at + 1 == is_end.size {
      spans.push(Span { from, to: at + 1 })
      from = at + 1
    }
  }

  spans
}

expect cut_after([]) == []

expect cut_after([false, true, true, false])
  == [Span { from: 0, to: 2 }, Span { from: 2, to: 3 }, Span { from: 3, to: 4 }]
