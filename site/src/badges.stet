// Where the runs' numbers go, in pixels. Each is painted on an amber disc.
import ./cave { Cave }
import ./chart { axis_width }
import ./layout { Point }
import ./runs
import ./scene { Piece, Viewpoint }
import ./spans { Span }

const gap = 2.0

// The page's controls lie over the foot of the canvas, and over its top right corner.
const footer_height = 56.0
const corner_size = 44.0

// `number` is the one that the run has in the list.
pub data Badge { number: Int, center: Point, radius: F64 }

fn Badge.is_apart_from(self, other: Badge) -> Bool {
  @center.distance_to(other.center) >= @radius + other.radius + gap
}

// A number that's cut off can read as another, as "13" does as "3".
fn Badge.is_whole(self, viewpoint: Viewpoint) -> Bool {
  frame = viewpoint.frame
  left_edge(viewpoint) + @radius <= @center.x <= frame.width - @radius
    and @radius <= @center.y <= frame.height - footer_height - @radius
    and (@center.x + @radius <= frame.width - corner_size or @center.y - @radius >= corner_size)
}

// Bars slide under the chart's axis.
fn left_edge(viewpoint: Viewpoint) -> F64 { viewpoint.straightness * (axis_width - 4.0) }

// In the cave, a run that goes on into the next strand has its number there too.
pub fn place(cave: Cave, found: [Span], pieces: [Piece], viewpoint: Viewpoint) -> List<Badge> {
  claim every i, badge in result {
    every earlier in result[..i] { badge.is_apart_from(earlier) }
  }

  claim every badge in result { badge.is_whole(viewpoint) }

  straight = viewpoint.straightness
  radius = max(viewpoint.cave.scale * 2.5, straight * 10.0).clamp(7.0, 10.0)
  var placed = List<Badge>()
  for piece in pieces {
    if piece.whole_words == 0 { continue }
    number = runs.holding(found, piece.segment) else continue
    if found[number].from != piece.segment and (straight > 0.0 or not cave.is_root(piece.segment)) {
      continue
    }

    root = piece.rings[0]
    beside = root.center + Point { x: -root.radius - radius - 3.0, y: radius }
    below = Point {
      x: root.center.x - root.radius + 12.0,
      y: viewpoint.plot.level(F64(viewpoint.plot.axis.end)),
    }

    placed.push(Badge { number: number + 1, center: beside + (below - beside) * straight, radius })
  }

  placed
}
