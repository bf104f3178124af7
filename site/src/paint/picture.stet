// Paints the whole canvas, from the back to the front.
import browser

import ../cave { Cave, Segment }
import ../layout { Point }
import ../runs
import ../scene { Piece, Viewpoint }
import ../spans { Span }
import ./backdrop
import ./crystals
import ./glow
import ./minerals

// The segments that stand out.
pub data Accents { runs: List<Span>, chosen: Span }

pub fn paint(
  pen: CanvasRenderingContext2D,
  cave: Cave,
  pieces: [Piece],
  viewpoint: Viewpoint,
  accents: Accents,
) {
  backdrop.paint_walls(pen, viewpoint.frame, viewpoint.cave)
  roots = pieces.filter(piece => is_root(cave, piece)).map(piece => piece.rings[0])
  backdrop.paint_ceiling(pen, viewpoint.frame, viewpoint.cave, roots)
  glowing = pieces.filter(piece => piece.whole_words > 0 and glows(piece, accents))
  glow.paint_halo(pen, glowing, 11.0 * viewpoint.cave.scale, 1.0)

  for piece in pieces {
    length = cave.segments[piece.segment].length()
    minerals.paint_trickle(pen, piece.to_come)
    if accents.chosen.has(piece.segment) { minerals.paint_rim(pen, piece.rings, "#ffffff") }
    minerals.paint_body(pen, piece.rings, minerals.tint_of(length, glows(piece, accents)))
  }

  for piece in pieces {
    paint_crystals(pen, cave.segments[piece.segment], piece, viewpoint)
    if piece.growing_tip() is some(tip) { minerals.paint_spark(pen, tip) }
  }

  paint_run_numbers(pen, cave, glowing, accents)
}

fn glows(piece: Piece, accents: Accents) -> Bool {
  runs.holding(accents.runs, piece.segment) is not none
}

fn is_root(cave: Cave, piece: Piece) -> Bool {
  cave.strands[cave.segments[piece.segment].strand].segments.from == piece.segment
}

// A crystal grows on the outside of its bend.
fn paint_crystals(
  pen: CanvasRenderingContext2D,
  segment: Segment,
  piece: Piece,
  viewpoint: Viewpoint,
) {
  for i, step in segment.steps[..piece.whole_words] {
    mark = step.crystal else continue
    side = if step.heading < 0 { -1.0 } else { 1.0 }
    crystals.paint(pen, mark, piece.rings[i + 1], side, viewpoint.cave.scale)
  }
}

// A run that goes on into the next paragraph has its number there too.
fn paint_run_numbers(
  pen: CanvasRenderingContext2D,
  cave: Cave,
  glowing: [Piece],
  accents: Accents,
) {
  for piece in glowing {
    number = runs.holding(accents.runs, piece.segment) else continue
    if accents.runs[number].from != piece.segment and not is_root(cave, piece) { continue }
    root = piece.rings[0]
    glow.paint_number(pen, number + 1, root.center + Point { x: -root.radius - 14.0, y: 10.0 })
  }
}
