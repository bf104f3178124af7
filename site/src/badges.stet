// Where the runs' numbers go, in pixels. Each is painted on an amber disc.
import ./cave { Cave }
import ./chart { axis_width }
import ./layout { Point, Ring, lane_width }
import ./scene { Piece, Viewpoint }
import ./spans { Span }

const gap = 2.0

// The page's controls lie over the foot of the canvas, and over its top right corner.
const footer_height = 56.0
const corner_size = 44.0

// `number` is the one that the run has in the list.
pub data Badge { number: Int, center: Point, radius: F64 }

fn Badge.is_apart_from(self, other: Badge) -> Bool {
  @center.distance_to(other.center) >= @radius + other.radius + gap
}

fn Badge.covers(self, point: Point) -> Bool { @center.distance_to(point) < @radius }

// A number that's cut off can read as another, as "13" does as "3".
fn Badge.is_whole(self, viewpoint: Viewpoint) -> Bool {
  frame = viewpoint.frame
  left_edge(viewpoint) + @radius <= @center.x <= frame.width - @radius
    and @radius <= @center.y <= frame.height - footer_height - @radius
    and (@center.x + @radius <= frame.width - corner_size or @center.y - @radius >= corner_size)
}

// Bars slide under the chart's axis.
fn left_edge(viewpoint: Viewpoint) -> F64 { viewpoint.straightness * (axis_width - 4.0) }

// Where there isn't room for every number, some are left out.
pub fn place(cave: Cave, runs: [Span], pieces: [Piece], viewpoint: Viewpoint) -> List<Badge> {
  claim every i, badge in result {
    every earlier in result[..i] { badge.is_apart_from(earlier) }
  }

  claim every badge in result { badge.is_whole(viewpoint) }

  choices = List
    .filled_by(runs.size, i => spots_for(i + 1, pieces_of(runs[i], pieces), cave, viewpoint))
    .filter(spots => not spots.is_empty())
  var board = Board { viewpoint, glows: choices.map(spots => spots[0].word) }

  // Each run tries for the spot where it begins, before any takes a spot further along.
  var crowded_out = List<List<Spot>>()
  for spots in choices {
    if not board.add(spots[0].badge) { crowded_out.push(spots) }
  }

  for spots in crowded_out {
    for spot in spots {
      if board.add(spot.badge) { break }
    }
  }

  // In the cave, a run that goes on into the next strand has its number there too.
  for spots in choices {
    for spot in spots {
      if spot.is_root and viewpoint.straightness == 0.0 { _ = board.add(spot.badge) }
    }
  }

  board.badges
}

// `glows` has a point of each run in view. No badge may cover one, so no run is hidden altogether.
type Board { viewpoint: Viewpoint, glows: List<Point>, badges: List<Badge> = [] }
  claim every i, badge in @badges {
    every earlier in @badges[..i] { badge.is_apart_from(earlier) }
  }
  claim every badge in @badges { badge.is_whole(@viewpoint) }

// Returns false if there's no room for it.
fn Board.add(edit self, badge: Badge) -> Bool {
  has_room = badge.is_whole(@viewpoint)
    and @badges.all(other => badge.is_apart_from(other))
    and not @glows.any(glow => badge.covers(glow))
  if has_room { @badges.push(badge) }
  has_room
}

// Pieces are in reading order.
fn pieces_of(run: Span, pieces: [Piece]) -> [Piece] {
  from = pieces.partition_point(piece => piece.segment < run.from)
  pieces[from..pieces.partition_point(piece => piece.segment < run.to)]
}

// A run's number may go by any of its words that's in view. `is_root` is for a strand's first.
data Spot { badge: Badge, word: Point, is_root: Bool }

fn spots_for(number: Int, pieces: [Piece], cave: Cave, viewpoint: Viewpoint) -> List<Spot> {
  var spots = List<Spot>()
  for piece in pieces {
    for i in 0..piece.whole_words {
      ring = piece.rings[i]
      if not is_in_view(ring, piece.rings[i + 1], viewpoint) { continue }
      spots.push(Spot {
        badge: badge_by(ring, number, viewpoint),
        word: ring.center,
        is_root: i == 0 and cave.is_root(piece.segment),
      })
    }
  }

  spots
}

fn is_in_view(top: Ring, bottom: Ring, viewpoint: Viewpoint) -> Bool {
  left_edge(viewpoint) - top.radius < top.center.x < viewpoint.frame.width + top.radius
    and bottom.center.y > 0.0
    and top.center.y < viewpoint.frame.height - footer_height
}

// In the cave a number is beside its word, and in the chart it's below its bar.
fn badge_by(ring: Ring, number: Int, viewpoint: Viewpoint) -> Badge {
  (cave, plot, frame) = (viewpoint.cave, viewpoint.plot, viewpoint.frame)
  radius = max(cave.scale * 2.5, viewpoint.straightness * 10.0).clamp(7.0, 10.0)

  // From far off, a disc would hide several short strands, so it goes on the rock above them.
  is_on_rock = lane_width * cave.scale < 2.0 * radius and ring.center.y < cave.y + 4.0 * radius
  in_cave = if is_on_rock {
    Point { x: ring.center.x, y: cave.y - 2.0 * radius }
  } else {
    ring.center + Point { x: -ring.radius - radius - 3.0, y: radius }
  }

  in_chart = Point {
    x: ring.center.x - ring.radius + min(plot.placement.scale, 12.0),
    y: plot.level(F64(plot.axis.end)),
  }

  // Near an edge, it's nudged inside.
  wanted = in_cave + (in_chart - in_cave) * viewpoint.straightness
  center = Point {
    x: min(max(wanted.x, left_edge(viewpoint) + radius), frame.width - radius),
    y: min(max(wanted.y, radius), frame.height - footer_height - radius),
  }

  Badge { number, center, radius }
}
