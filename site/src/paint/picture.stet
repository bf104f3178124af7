// Paints the whole canvas, from the back to the front.
import browser

import ../cave { Cave, Segment }
import ../scene { Piece, Viewpoint }
import ./backdrop
import ./crystals
import ./minerals

pub fn paint(pen: CanvasRenderingContext2D, cave: Cave, pieces: [Piece], viewpoint: Viewpoint) {
  backdrop.paint_walls(pen, viewpoint.frame, viewpoint.cave)
  roots = pieces.filter(piece => is_root(cave, piece)).map(piece => piece.rings[0])
  backdrop.paint_ceiling(pen, viewpoint.frame, viewpoint.cave, roots)
  for piece in pieces {
    minerals.paint_trickle(pen, piece.to_come)
    minerals.paint_body(pen, piece.rings, minerals.hue_of(cave.segments[piece.segment].length()))
  }

  for piece in pieces {
    paint_crystals(pen, cave.segments[piece.segment], piece, viewpoint)
    if piece.growing_tip() is some(tip) { minerals.paint_spark(pen, tip) }
  }
}

fn is_root(cave: Cave, piece: Piece) -> Bool {
  cave.strands[cave.segments[piece.segment].strand].segments.from == piece.segment
}

// A crystal grows on the outside of its bend.
fn paint_crystals(
  pen: CanvasRenderingContext2D,
  segment: Segment,
  piece: Piece,
  viewpoint: Viewpoint,
) {
  for i, step in segment.steps[..piece.whole_words] {
    mark = step.crystal else continue
    side = if step.heading < 0 { -1.0 } else { 1.0 }
    crystals.paint(pen, mark, piece.rings[i + 1], side, viewpoint.cave.scale)
  }
}
