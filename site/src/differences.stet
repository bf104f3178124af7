// Where two texts differ. All that's proved about the list of changes is here, and holds however
// poorly their places are guessed.
import ./spans { Span }

// Some of the original's characters, and those of the chapter that stand in their place.
pub data Place { was: Span, now: Span }

// The places are in order, and outside them the two texts are the same to the letter.
pub spec fn are_all(places: [Place], original: [Char], chapter: [Char]) -> Bool {
  (every place in places {
    place.was.to <= original.size and place.now.to <= chapter.size
  }) and every i in 0..=places.size { is_same_before(places, i, original, chapter) }
}

spec fn is_same_before(places: [Place], i: Int, original: [Char], chapter: [Char]) -> Bool {
  require 0 <= i <= places.size

  was_from = if i == 0 { 0 } else { places[i - 1].was.to }
  now_from = if i == 0 { 0 } else { places[i - 1].now.to }
  was_to = if i == places.size { original.size } else { places[i].was.from }
  now_to = if i == places.size { chapter.size } else { places[i].now.from }
  was_from <= was_to <= original.size
    and now_from <= now_to <= chapter.size
    and original[was_from..was_to] == chapter[now_from..now_to]
}

// Cuts both texts at each end of each guess, and gives the pieces that differ.
pub fn find(original: [Char], chapter: [Char], guesses: [Place]) -> List<Place> {
  claim are_all(result, original, chapter)
  claim result.is_empty() == (original == chapter)
  claim every place in result {
    original[place.was.from..place.was.to] != chapter[place.now.from..place.now.to]
  }

  if original == chapter { return [] }
  var cuts = guesses.flat_map(it => [(it.was.from, it.now.from), (it.was.to, it.now.to)])
  cuts.push((original.size, chapter.size))
  var found = List<Place>(), was: Size = 0, now: Size = 0
  for (was_to, now_to) in cuts {
    invariant are_all(found, original[..was], chapter[..now])

    if original[was..was_to] != chapter[now..now_to] {
      found.push(Place { was: Span { from: was, to: was_to }, now: Span { from: now, to: now_to } })
    }

    (was, now) = (was_to, now_to)
  }

  found
}

pub fn put_back(original: [Char], chapter: [Char], place: Place) -> List<Char> {
  require place.was.to <= original.size and place.now.to <= chapter.size

  chapter[..place.now.from] + original[place.was.from..place.was.to] + chapter[place.now.to..]
}

// Whichever one is put back, the others are all that's left. So any order leads to the original.
pub proof fn leaves_the_rest(
  places: [Place],
  i: Size,
  rest: [Place],
  original: [Char],
  chapter: [Char],
) {
  require are_all(places, original, chapter) and i < places.size and rest.size == places.size - 1
  require every j in 0..i { rest[j] == places[j] }
  require every j in i..rest.size {
    is_moved(places[j + 1], rest[j], places[i].was.size() - places[i].now.size())
  }

  spec restored = put_back(original, chapter, places[i])
  claim are_all(rest, original, restored)
  claim if rest.is_empty() { restored == original }
}

spec fn is_moved(place: Place, moved: Place, shift: Int) -> Bool {
  moved.was == place.was
    and moved.now.from == place.now.from + shift
    and moved.now.to == place.now.to + shift
}
