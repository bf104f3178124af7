// Which of the chapters that were replaced are kept. A shelf has them newest first.
import ./chapters { Chapter }

pub const sample: Str = embed "sample.txt"

const most_kept = 5

// The shelf once `arriving` has replaced `leaving`, which goes on it at `place`.
pub fn after_swap(
  shelf: [Chapter],
  leaving: Chapter,
  arriving: Text,
  place: Size,
) -> List<Chapter> {
  require leaving.text != arriving and place < most_kept

  // The writer's chapter is kept to the letter, with its original, and no other goes but the
  // oldest, to make way.
  claim if leaving.text != sample and not leaving.text.is_blank() {
    result.has(leaving) and (place > 0 or result[0] == leaving)
  }

  spec others = shelf.filter(it => it.text != leaving.text and it.text != arriving)
  claim every i, other in others {
    if i < 4 or (i == 4 and not result.has(leaving)) { result.has(other) }
  }

  claim result.size <= 5 and not result.any(it => it.text == arriving)
  claim every it in result { shelf.has(it) or (it == leaving and it.text != sample) }
  claim if has_no_repeats(shelf) { has_no_repeats(result) }

  var kept = shelf.filter(it => it.text != leaving.text and it.text != arriving)
  if leaving.text != sample and not leaving.text.is_blank() {
    kept.insert(min(place, kept.size), leaving)
  }

  kept.truncate(most_kept)
  kept
}

spec fn has_no_repeats(shelf: [Chapter]) -> Bool {
  every text: Text { shelf.count(other => other.text == text) <= 1 }
}
