import ./cave { cave_of }

const paragraph = "We went down, slowly; the rope—such as it was—held. Did it? It did."

test "a segment is drawn exactly as long as its word count, from the tip of the one before" {
  layout = hang(cave_of(paragraph))
  drawn = layout.rings.map(
    rings => List
      .filled_by(rings.size - 1, i => rings[i].center.distance_to(rings[i + 1].center))
      .sum()
      .round_to(6)
  )
  expect drawn == [11.0, 2.0, 2.0]
  expect layout.rings[0][0].center == Point { x: 6.5, y: 0.0 }
  expect layout.rings[1][0] == layout.rings[0][11] and layout.rings[2][0] == layout.rings[1][2]
  expect layout.depth == layout.rings[2][2].center.y
}

test "the same paragraph is drawn the same in another lane" {
  alone = hang(cave_of(paragraph)).rings.flatten()
  third = hang(cave_of("One.\nTwo.\n{paragraph}")).rings[2..].flatten()
  expect third.size == alone.size
  for i, ring in third {
    expect ring.center.distance_to(alone[i].center + Point { x: 2.0 * lane_width }) < 0.000001
    expect ring.radius == alone[i].radius
  }
}

table Pause | text: Str {
  plain     | ""
  comma     | ","
  dash      | " —"
  stop      | "."
  paragraph | ".\n"
}

// Each phrase is some words and a pause, so sentences can be long.
type Phrase { words: Int where 1 <= it <= 40, pause: Pause }

fn prose(phrases: [Phrase]) -> Text {
  phrases.map(phrase => "{" Drip".repeat(phrase.words)}{phrase.pause.text}").join("")
}

test "in any chapter, each word is one unit of its strand, and leads down" (phrases: List<Phrase>) {
  layout = hang(cave_of(prose(phrases)))
  expect layout.rings.sum(rings => rings.size - 1) == phrases.sum(phrase => Int(phrase.words))
  for rings in layout.rings {
    for i in 1..rings.size {
      (above, below) = (rings[i - 1].center, rings[i].center)
      expect above.distance_to(below).is_near(1.0, 0.000001) and below.y > above.y
    }
  }
}

test "any paragraphs are drawn the same, whatever comes before and after them" (
  before: List<Phrase>,
  own: List<Phrase>,
  after: List<Phrase>,
) {
  stretch = each(Stretch {}, Stretch { length: 40.0, sway: 6.0, girth: 4.0 })
  (earlier, alone) = (cave_of(prose(before)), hang(cave_of(prose(own)), stretch: stretch).rings)
  among = hang(cave_of("{prose(before)}\n{prose(own)}\n{prose(after)}"), stretch: stretch).rings
  shift = Point { x: F64(earlier.strands.size) * lane_width }
  for segment, rings in alone {
    moved = among[earlier.segments.size + segment]
    expect moved.map(ring => ring.radius) == rings.map(ring => ring.radius)
    for i, ring in rings {
      expect moved[i].center.distance_to(ring.center + shift) < 0.000001
    }
  }
}
