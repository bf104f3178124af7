// What's on the screen, in pixels. The painter draws just this.
import extra/gestures { Placement }

import ./chart { Chart, Plot }
import ./layout { Layout, Point, Ring, Stretch }
import ./measures { Frame, axis_edge, footer_height }

// In pixels.
const aiming_slack = 12.0

// `rings` is the part of the segment that has grown, and `to_come` is the rest.
pub data Piece { segment: Size, rings: List<Ring>, to_come: List<Ring>, whole_words: Size }

pub fn Piece.growing_tip(self) -> Point? {
  tip = try @to_come.first()
  if tip.center == @rings[0].center { none } else { tip.center }
}

// `straightness` goes from 0 for the cave to 1 for the chart.
pub data Viewpoint {
  frame: Frame,
  cave: Placement,
  plot: Plot,
  straightness: F64,
  stretch: Stretch = Stretch {},
}

// The pixels to a word across a strand, by which its crystals and its glow are sized.
pub fn Viewpoint.breadth(self) -> F64 { @cave.scale * @stretch.girth }

// The pixels to a word across the lanes, or to a bar in the chart.
pub fn Viewpoint.scale(self) -> F64 {
  @cave.scale + (@plot.placement.scale - @cave.scale) * @straightness
}

// Bars slide under the chart's axis.
pub fn Viewpoint.left_edge(self) -> F64 { @straightness * axis_edge }

// A ring is a level line, so it's in view only if that very level is.
pub fn Viewpoint.shows(self, ring: Ring) -> Bool {
  @is_between_sides(ring) and 0.0 <= ring.center.y < @frame.height - footer_height
}

// A word is the band between two rings, so it's still in view when the top one has left the frame.
pub fn Viewpoint.shows_word(self, top: Ring, bottom: Ring) -> Bool {
  @is_between_sides(top) and bottom.center.y > 0.0 and top.center.y < @frame.height - footer_height
}

fn Viewpoint.is_between_sides(self, ring: Ring) -> Bool {
  @left_edge() - ring.radius < ring.center.x < @frame.width + ring.radius
}

// How far a crystal, a glow or a word reaches beyond its segment, in words.
const trimmings_reach = 12.0

// Even a segment that hardly swings is given this margin, in words.
const least_margin = 24.0

// How many pixels outside the frame a segment's end may be, and the segment still be painted.
// `swing` is how far the rest of it gets from that end, in words.
fn Viewpoint.margin(self, swing: F64) -> F64 {
  (reach, bar) = (swing * @cave.scale + trimmings_reach * @breadth(), @plot.placement.scale)
  max(reach, max(least_margin * @breadth(), bar))
}

// The segments that are in the frame or near it, in reading order.
pub fn pieces(layout: Layout, chart: Chart, grown: [F64], viewpoint: Viewpoint) -> List<Piece> {
  var found = List<Piece>()

  // A segment only leads down, so it swings neither above its root nor below its tip.
  vertical = viewpoint.margin(0.0)
  for segment, rings in layout.rings {
    middle = chart.middles[segment]
    root = viewpoint.place(rings[0], middle, 0).center
    tip = viewpoint.place(rings[rings.size - 1], middle, rings.size - 1).center
    if tip.y < -vertical or root.y > viewpoint.frame.height + vertical { continue }
    sideways = viewpoint.margin(layout.swings[segment])
    if not (-sideways < root.x < viewpoint.frame.width + sideways) { continue }
    placed = List.filled_by(rings.size, words => viewpoint.place(rings[words], middle, words))
    found.push(piece_of(segment, placed, grown[segment]))
  }

  found
}

// A ring travels in a straight line from its place in the cave to its place in a bar.
fn Viewpoint.place(self, ring: Ring, bar_middle: F64, words: Int) -> Ring {
  project(ring, @cave).toward(@plot.ring(bar_middle, words), @straightness)
}

fn piece_of(segment: Size, rings: [Ring], grown: F64) -> Piece {
  whole_words = grown.floor().to_int_clamped(0, rings.size - 1)
  if whole_words == rings.size - 1 { return Piece { segment, rings, to_come: [], whole_words } }
  between = rings[whole_words].toward(rings[whole_words + 1], grown - F64(whole_words))
  tip = Ring { ..between, radius: between.radius * 0.4 }
  Piece {
    segment,
    rings: rings[..whole_words + 1] + [tip],
    to_come: [tip] + rings[whole_words + 1..],
    whole_words,
  }
}

fn project(ring: Ring, placement: Placement) -> Ring {
  Ring {
    center: Point { x: placement.x, y: placement.y } + ring.center * placement.scale,
    radius: ring.radius * placement.scale,
  }
}

// The segment that's under a point or nearly so, since a thin one is hard to hit. Threads may lie
// over one another, so it's the one whose middle is nearest.
pub fn segment_at(pieces: [Piece], point: Point) -> Size? {
  pieces
    .filter(piece => piece.whole_words > 0 and gaps_to(piece, point).to_edge <= aiming_slack)
    .min_by(piece => gaps_to(piece, point).to_middle.ordered_bits())
    .map(piece => piece.segment)
}

data Gaps { to_edge: F64, to_middle: F64 }

fn gaps_to(piece: Piece, point: Point) -> Gaps {
  (top, bottom) = (piece.rings[0], piece.rings[piece.rings.size - 1])
  level = point.y.clamp(top.center.y, bottom.center.y)
  below = piece.rings.partition_point(ring => ring.center.y < level).clamp(1, piece.rings.size - 1)
  (upper, lower) = (piece.rings[below - 1], piece.rings[below])
  ring = upper.toward(lower, (level - upper.center.y) / max(lower.center.y - upper.center.y, 0.001))
  (across, beyond) = ((point.x - ring.center.x).abs(), (point.y - level).abs())
  Gaps { to_edge: max(across - ring.radius, 0.0) + beyond, to_middle: across + beyond }
}
