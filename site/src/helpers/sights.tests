// Chapters of any size, and what the canvas would show of them, worked out with no browser.
import extra/gestures { Placement }

import ../badges { Badge }
import ../camera { Room }
import ../cave { Cave, cave_of }
import ../chart
import ../growth
import ../layout { Point, Ring }
import ../measures { Frame, ceiling_height }
import ../runs { Similarity }
import ../scene { Piece, Viewpoint }
import ../signs { Sign }
import ../spans { Span }
import ./texts { dialogue }

// Chapters are drawn as a few passages, each of which is repeated to a number of words.
pub table Passage | text: Str {
  drips           | "Drip.\n"
  talk            | dialogue
  prose           | "We went down. We got wet. We saw it. We came up. Then, at last, it was over.\n"
  one_paragraph   | "It fell. It lay. It shone. It broke. Then, for a long while, nothing fell. "
  one_sentence    | "and on "
  leaning         | "We went—on. "
  straying_right  | "and the rain came down "
  straying_left   | "drip, drip on "
}

pub fn cave_from(passages: [(Passage, Int)]) -> Cave {
  texts = passages.map(((passage, words)) => {
    passage.text.repeat(words / cave_of(passage.text).word_count())
  })

  cave_of(texts.join(""))
}

pub type Passages = List<(Passage, u8)> where it.size <= 4

// Each passage's size counts in `unit` words.
pub fn chapter_of(passages: Passages, unit: Int = 4) -> Cave {
  cave_from(passages.map(((passage, size)) => (passage, unit * Int(size))))
}

pub table Screen | width: F64 | height: F64 {
  desktop        | 879.0      | 748.0
  phone          | 390.0      | 373.0
  low_pane       | 320.0      | 200.0
  wall           | 2400.0     | 1300.0
}

pub fn Screen.frame(self) -> Frame { Frame { width: @width, height: @height } }

// `zoom` goes from Show all at 0 to the closest view at 255.
pub fn scale_at(room: Room, zoom: u8) -> F64 {
  room.least * (room.most / room.least).pow(F64(zoom) / 255.0)
}

// What the page shows from a place in each room.
pub fn view_of(
  cave: Cave,
  frame: Frame,
  straightness: F64,
  place_in: fn(Room) -> Placement,
) -> (Viewpoint, List<Piece>) {
  (hung, bars) = (layout.hang(cave), chart.of(cave))
  placement = place_in(camera.room_of(hung, frame))
  stretch = camera.stretch_at(hung, frame, placement.scale)
  plot = bars.plot(frame, place_in(bars.room(frame)))
  viewpoint = Viewpoint { frame, cave: placement, plot, straightness, stretch }
  (
    viewpoint,
    scene.pieces(layout.hang(cave, stretch: stretch), bars, growth.complete(cave), viewpoint),
  )
}

// `across` and `down` go from one edge at 0 to the other at 255.
pub data Look { screen: Screen, zoom: u8 = 0, across: u8 = 0, down: u8 = 0, straightness: Stage }

pub table Stage | share: F64 {
  cave          | 0.0
  early         | 0.2
  late          | 0.7
  chart         | 1.0
}

pub data Sight {
  viewpoint: Viewpoint,
  found: List<Span>,
  pieces: List<Piece>,
  numbered: List<Sign>,
  badges: List<Badge>,
}

fn Look.placement(self, room: Room) -> Placement {
  scale = scale_at(room, @zoom)
  y = ceiling_height - room.depth * scale * F64(@down) / 255.0
  room.at_progress(Placement { y, scale }, F64(@across) / 255.0)
}

pub fn see(cave: Cave, look: Look) -> Sight {
  (viewpoint, pieces) =
    view_of(cave, look.screen.frame(), look.straightness.share, room => look.placement(room))
  found = runs.find(cave.rhythms(), Similarity {})
  numbered = signs.place(cave, pieces, viewpoint)
  Sight {
    viewpoint,
    found,
    pieces,
    numbered,
    badges: badges.place(cave, found, pieces, viewpoint, numbered),
  }
}

pub fn Sight.numbers(self) -> List<Int> { @badges.map(badge => badge.number).sorted() }

pub fn Sight.rings_of(self, number: Int) -> List<Ring> {
  @pieces.filter(piece => @found[number - 1].has(piece.segment)).flat_map(piece => piece.rings)
}

// Whether a point is well inside the part of the canvas that nothing lies over.
pub fn Sight.is_in_the_open(self, point: Point) -> Bool {
  frame = @viewpoint.frame
  70.0 < point.x < frame.width - 70.0 and 30.0 < point.y < frame.height - 80.0
}
