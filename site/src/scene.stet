// What's on the screen, in pixels. The painter draws just this.
import extra/gestures { Placement }

import ./camera { Frame }
import ./layout { Layout, Point, Ring }

// How far a crystal or a glow may reach from its segment's root, in words.
const reach = 24.0

pub data Piece { segment: Size, rings: List<Ring> }

pub data Viewpoint { frame: Frame, cave: Placement }

pub fn pieces(layout: Layout, viewpoint: Viewpoint) -> List<Piece> {
  var found = List<Piece>()
  margin = reach * viewpoint.cave.scale
  for segment, rings in layout.rings {
    root = project(rings[0], viewpoint.cave).center
    if not (-margin < root.x < viewpoint.frame.width + margin) { continue }
    found.push(Piece { segment, rings: rings.map(ring => project(ring, viewpoint.cave)) })
  }

  found
}

fn project(ring: Ring, placement: Placement) -> Ring {
  Ring {
    center: Point { x: placement.x, y: placement.y } + ring.center * placement.scale,
    radius: ring.radius * placement.scale,
  }
}
