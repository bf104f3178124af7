// Which of the chapters that were replaced are kept. A shelf has their texts, newest first.

pub const sample: Str = embed "sample.txt"

const most_kept = 5

// The shelf once `arriving` has replaced `leaving`, which goes on it at `place`.
pub fn after_swap(shelf: [Text], leaving: Text, arriving: Text, place: Size) -> List<Text> {
  require leaving != arriving and place < most_kept

  // The writer's chapter is kept to the letter, and no other goes but the oldest, to make way.
  claim if leaving != sample and not leaving.is_blank() {
    result.has(leaving) and (place > 0 or result[0] == leaving)
  }

  spec others = shelf.filter(text => text != leaving and text != arriving)
  claim every i, text in others {
    if i < 4 or (i == 4 and not result.has(leaving)) { result.has(text) }
  }

  claim result.size <= 5 and not result.has(arriving)
  claim every text in result { shelf.has(text) or (text == leaving and text != sample) }
  claim if has_no_repeats(shelf) { has_no_repeats(result) }

  var kept = shelf.filter(text => text != leaving and text != arriving)
  if leaving != sample and not leaving.is_blank() { kept.insert(min(place, kept.size), leaving) }
  kept.truncate(most_kept)
  kept
}

spec fn has_no_repeats(shelf: [Text]) -> Bool {
  every text: Text { shelf.count(other => other == text) <= 1 }
}
