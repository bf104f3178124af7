// What's on the screen, in pixels. The painter draws just this.
import extra/gestures { Placement }

import ./camera { Frame }
import ./layout { Layout, Point, Ring }

// How far a crystal or a glow may reach from its segment's root, in words.
const reach = 24.0

// `rings` is the part of the segment that has grown, and `to_come` is the rest.
pub data Piece { segment: Size, rings: List<Ring>, to_come: List<Ring>, whole_words: Size }

pub fn Piece.growing_tip(self) -> Point? {
  tip = try @to_come.first()
  if tip.center == @rings[0].center { none } else { tip.center }
}

pub data Viewpoint { frame: Frame, cave: Placement }

pub fn pieces(layout: Layout, grown: [F64], viewpoint: Viewpoint) -> List<Piece> {
  var found = List<Piece>()
  margin = reach * viewpoint.cave.scale
  for segment, rings in layout.rings {
    root = project(rings[0], viewpoint.cave).center
    if not (-margin < root.x < viewpoint.frame.width + margin) { continue }
    found.push(piece_of(segment, rings.map(ring => project(ring, viewpoint.cave)), grown[segment]))
  }

  found
}

fn piece_of(segment: Size, rings: [Ring], grown: F64) -> Piece {
  whole_words = grown.floor().to_int_clamped(0, rings.size - 1)
  if whole_words == rings.size - 1 { return Piece { segment, rings, to_come: [], whole_words } }
  between = rings[whole_words].toward(rings[whole_words + 1], grown - F64(whole_words))
  tip = Ring { ..between, radius: between.radius * 0.4 }
  Piece {
    segment,
    rings: rings[..whole_words + 1] + [tip],
    to_come: [tip] + rings[whole_words + 1..],
    whole_words,
  }
}

fn project(ring: Ring, placement: Placement) -> Ring {
  Ring {
    center: Point { x: placement.x, y: placement.y } + ring.center * placement.scale,
    radius: ring.radius * placement.scale,
  }
}
