// Paints the whole canvas, from the back to the front.
import browser

import ../cave { Cave, Segment }
import ../layout { Point }
import ../runs
import ../scene { Piece, Viewpoint }
import ../spans { Span }
import ./backdrop
import ./crystals
import ./glow
import ./lettering
import ./minerals

// The scales, in pixels to a word, at which there's room for paragraphs' numbers and for words.
const least_for_numbers = 1.8
const least_for_words = 16.0

// The segments that stand out.
pub data Accents { runs: List<Span>, chosen: Span, pointed: Size? }

pub fn paint(
  pen: CanvasRenderingContext2D,
  cave: Cave,
  pieces: [Piece],
  viewpoint: Viewpoint,
  accents: Accents,
) {
  backdrop.paint_walls(pen, viewpoint.frame, viewpoint.cave)
  roots = pieces.filter(piece => is_root(cave, piece)).map(piece => piece.rings[0])
  backdrop.paint_ceiling(pen, viewpoint.frame, viewpoint.cave, roots)
  glowing = pieces.filter(piece => piece.whole_words > 0 and glows(piece, accents))
  glow.paint_halo(pen, glowing, min(11.0 * viewpoint.cave.scale, 130.0), 1.0)
  for piece in pieces {
    paint_piece(pen, cave.segments[piece.segment], piece, accents)
  }

  for piece in pieces {
    paint_crystals(pen, cave.segments[piece.segment], piece, viewpoint)
  }

  for piece in pieces { paint_lettering(pen, cave, piece, viewpoint.cave.scale) }
  paint_run_numbers(pen, cave, glowing, accents)
}

fn paint_piece(pen: CanvasRenderingContext2D, segment: Segment, piece: Piece, accents: Accents) {
  minerals.paint_trickle(pen, piece.to_come)
  if accents.chosen.has(piece.segment) {
    minerals.paint_rim(pen, piece.rings, "#ffffff")
  } else if accents.pointed == piece.segment {
    minerals.paint_rim(pen, piece.rings, "#7fa3c4")
  }

  minerals.paint_body(pen, piece.rings, minerals.tint_of(segment.length(), glows(piece, accents)))
  if piece.growing_tip() is some(tip) { minerals.paint_spark(pen, tip) }
}

fn paint_lettering(pen: CanvasRenderingContext2D, cave: Cave, piece: Piece, scale: F64) {
  segment = cave.segments[piece.segment]
  if scale >= least_for_numbers and is_root(cave, piece) {
    lettering.paint_paragraph_number(pen, segment.strand + 1, piece.rings[0].center)
  }

  if scale >= least_for_words {
    lettering.paint_words(pen, segment.sentence.words[..piece.whole_words], piece.rings, scale)
  }
}

fn glows(piece: Piece, accents: Accents) -> Bool {
  runs.holding(accents.runs, piece.segment) is not none
}

fn is_root(cave: Cave, piece: Piece) -> Bool {
  cave.strands[cave.segments[piece.segment].strand].segments.from == piece.segment
}

// A crystal grows on the outside of its bend.
fn paint_crystals(
  pen: CanvasRenderingContext2D,
  segment: Segment,
  piece: Piece,
  viewpoint: Viewpoint,
) {
  for i, step in segment.steps[..piece.whole_words] {
    mark = step.crystal else continue
    side = if step.heading < 0 { -1.0 } else { 1.0 }
    crystals.paint(pen, mark, piece.rings[i + 1], side, viewpoint.cave.scale)
  }
}

// A run that goes on into the next paragraph has its number there too.
fn paint_run_numbers(
  pen: CanvasRenderingContext2D,
  cave: Cave,
  glowing: [Piece],
  accents: Accents,
) {
  for piece in glowing {
    number = runs.holding(accents.runs, piece.segment) else continue
    if accents.runs[number].from != piece.segment and not is_root(cave, piece) { continue }
    root = piece.rings[0]
    glow.paint_number(pen, number + 1, root.center + Point { x: -root.radius - 14.0, y: 10.0 })
  }
}
