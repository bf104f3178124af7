// Paints the whole canvas, from the back to the front. The cave's trimmings fade out as it's
// straightened, and the chart's fade in.
import browser

import ../badges
import ../cave { Cave, Segment }
import ../runs
import ../scene { Piece, Viewpoint }
import ../signs
import ../spans { Span }
import ./backdrop
import ./chalk
import ./crystals
import ./glow
import ./graph
import ./lettering
import ./minerals

// The scale at which there's room for the words, in pixels to a word.
const least_for_words = 16.0

// Below this scale, a segment's body can be too thin to see.
const least_for_bodies = 1.0

// Below this one, facets can't be made out, and a whole chapter of them is slow.
const least_for_facets = 0.4

// Crystals still sparkle on the threads, at this size, until those crowd together.
const least_for_crystals = 0.1
const smallest_crystal = 1.5

// The segments that stand out.
pub data Accents { runs: List<Span>, changed: Set<Int>, chosen: Span, pointed: Size? }

pub fn paint(
  pen: CanvasRenderingContext2D,
  cave: Cave,
  pieces: [Piece],
  viewpoint: Viewpoint,
  accents: Accents,
) {
  (frame, plot, straight) = (viewpoint.frame, viewpoint.plot, viewpoint.straightness)
  glowing = pieces.filter(piece => piece.whole_words > 0 and glows(piece, accents))
  if straight < 1.0 { paint_setting(pen, cave, pieces, glowing, viewpoint) }
  faded(pen, straight, () => {
    graph.paint_grid(pen, frame, plot)
    for piece in glowing { graph.paint_band(pen, piece, plot) }
  })

  for piece in pieces {
    paint_piece(pen, cave.segments[piece.segment], piece, viewpoint, accents)
  }

  if viewpoint.scale() < least_for_bodies { paint_threads(pen, cave, pieces, glowing, straight) }
  faded(pen, detail(viewpoint, least_for_crystals), () => {
    for piece in pieces {
      paint_trimmings(pen, cave.segments[piece.segment], piece, viewpoint)
    }
  })

  for piece in pieces {
    if piece.whole_words > 0 and accents.changed.has(piece.segment) {
      chalk.paint_mark(pen, piece.rings, straight >= 0.5)
    }
  }

  faded(pen, straight.powi(4), () => {
    for piece in pieces {
      graph.paint_figure(pen, cave.segments[piece.segment], piece, plot)
    }

    graph.paint_axis(pen, frame, plot)
  })

  // These come last, so that nothing is painted over them.
  numbered = signs.place(cave, pieces, viewpoint)
  for sign in numbered { lettering.paint_paragraph_number(pen, sign) }
  for badge in badges.place(cave, accents.runs, pieces, viewpoint, numbered) {
    glow.paint_number(pen, badge)
  }
}

fn faded(pen: CanvasRenderingContext2D, opacity: F64, paint_layer: fn()) {
  if opacity <= 0.0 { return }
  pen.global_alpha = opacity
  paint_layer()
  pen.global_alpha = 1
}

// How strongly the facets or the crystals show.
fn detail(viewpoint: Viewpoint, least_scale: F64) -> F64 {
  if viewpoint.cave.scale < least_scale { 0.0 } else { 1.0 - viewpoint.straightness }
}

fn glows(piece: Piece, accents: Accents) -> Bool {
  runs.holding(accents.runs, piece.segment) is not none
}

fn paint_setting(
  pen: CanvasRenderingContext2D,
  cave: Cave,
  pieces: [Piece],
  glowing: [Piece],
  viewpoint: Viewpoint,
) {
  backdrop.paint_walls(pen, viewpoint.frame, viewpoint.cave)
  roots = pieces.filter(piece => cave.is_root(piece.segment)).map(piece => piece.rings[0])
  backdrop.paint_ceiling(pen, viewpoint.frame, viewpoint.cave, roots)
  reach = 11.0 * viewpoint.breadth() * viewpoint.stretch.girth.sqrt()
  glow.paint_halo(pen, glowing, reach.clamp(4.0, 130.0))
}

fn paint_piece(
  pen: CanvasRenderingContext2D,
  segment: Segment,
  piece: Piece,
  viewpoint: Viewpoint,
  accents: Accents,
) {
  minerals.paint_trickle(pen, piece.to_come)
  if accents.chosen.has(piece.segment) {
    minerals.paint_rim(pen, piece.rings, "#ffffff")
  } else if accents.pointed == piece.segment {
    minerals.paint_rim(pen, piece.rings, "#7fa3c4")
  }

  tint = minerals.tint_of(segment.length(), glows(piece, accents))
  minerals.paint_body(pen, piece.rings, tint)
  faded(
    pen,
    detail(viewpoint, least_for_facets),
    () => minerals.paint_facets(pen, piece.rings, tint),
  )
  if piece.growing_tip() is some(tip) { minerals.paint_spark(pen, tip) }
}

// Many segments may share a pixel, so the runs are painted last, and thicker.
fn paint_threads(
  pen: CanvasRenderingContext2D,
  cave: Cave,
  pieces: [Piece],
  glowing: [Piece],
  straightness: F64,
) {
  for piece in pieces {
    if piece.whole_words == 0 { continue }
    tint = minerals.tint_of(cave.segments[piece.segment].length(), false)
    minerals.paint_thread(pen, piece.rings, tint, 1.0)
  }

  for piece in glowing {
    tint = minerals.tint_of(cave.segments[piece.segment].length(), true)
    minerals.paint_thread(pen, piece.rings, tint, 3.0 - straightness)
  }
}

fn paint_trimmings(
  pen: CanvasRenderingContext2D,
  segment: Segment,
  piece: Piece,
  viewpoint: Viewpoint,
) {
  scale = viewpoint.breadth()
  size = if viewpoint.stretch.length > 1.0 { max(scale, smallest_crystal) } else { scale }
  for i, step in segment.steps[..piece.whole_words] {
    mark = step.crystal else continue

    // A crystal grows on the outside of its bend.
    crystals.paint(pen, mark, piece.rings[i + 1], if step.heading < 0 { -1.0 } else { 1.0 }, size)
  }

  if scale >= least_for_words {
    lettering.paint_words(pen, segment.sentence.words[..piece.whole_words], piece.rings, scale)
  }
}
