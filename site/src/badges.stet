// Where the runs' numbers go, in pixels. Each is painted on an amber disc.
import ./cave { Cave }
import ./layout { Point, Ring, lane_width }
import ./measures { corner_size, footer_height }
import ./scene { Piece, Viewpoint }
import ./signs { Sign }
import ./spans { Span }

const gap = 2.0

// `number` is the one that the run has in the list.
pub data Badge { number: Int, center: Point, radius: F64 }

fn Badge.is_apart_from(self, other: Badge) -> Bool {
  @center.distance_to(other.center) >= @radius + other.radius + gap
}

fn Badge.is_clear_of(self, numbered: [Sign]) -> Bool {
  numbered.all(sign => sign.distance_to(@center) >= @radius)
}

fn Badge.covers(self, point: Point) -> Bool { @center.distance_to(point) < @radius }

// A number that's cut off can read as another, as "13" does as "3".
fn Badge.is_whole(self, viewpoint: Viewpoint) -> Bool {
  frame = viewpoint.frame
  viewpoint.left_edge() + @radius <= @center.x <= frame.width - @radius
    and @radius <= @center.y <= frame.height - footer_height - @radius
    and (@center.x + @radius <= frame.width - corner_size or @center.y - @radius >= corner_size)
}

// Where there isn't room for every number, some are left out.
pub fn place(
  cave: Cave,
  runs: [Span],
  pieces: [Piece],
  viewpoint: Viewpoint,
  numbered: [Sign],
) -> List<Badge> {
  claim every i, badge in result {
    every earlier in result[..i] { badge.is_apart_from(earlier) }
  }

  claim every badge in result { badge.is_whole(viewpoint) and badge.is_clear_of(numbered) }

  choices = List
    .filled_by(runs.size, i => spots_for(i + 1, pieces_of(runs[i], pieces), cave, viewpoint))
    .filter(spots => not spots.is_empty())
  var board = Board { viewpoint, numbered, glows: choices.map(spots => spots[0].word) }

  // Each run tries for the spot where it begins, before any takes a spot further along.
  var crowded_out = List<List<Spot>>()
  for spots in choices {
    if not board.add(spots[0].badge) { crowded_out.push(spots) }
  }

  for spots in crowded_out {
    for spot in spots {
      if board.add(spot.badge) { break }
    }
  }

  // In the cave, a run that goes on into the next strand has its number there too.
  for spots in choices {
    for spot in spots {
      if spot.is_root and viewpoint.straightness == 0.0 { _ = board.add(spot.badge) }
    }
  }

  board.badges
}

// `glows` has a point of each run in view. No badge may cover one, so no run is hidden altogether.
type Board {
  viewpoint: Viewpoint,
  numbered: List<Sign>,
  glows: List<Point>,
  badges: List<Badge> = [],
}
  claim every i, badge in @badges {
    every earlier in @badges[..i] { badge.is_apart_from(earlier) }
  }
  claim every badge in @badges { badge.is_whole(@viewpoint) and badge.is_clear_of(@numbered) }

// Returns false if there's no room for it.
fn Board.add(edit self, badge: Badge) -> Bool {
  has_room = badge.is_whole(@viewpoint)
    and badge.is_clear_of(@numbered)
    and @badges.all(other => badge.is_apart_from(other))
    and not @glows.any(glow => badge.covers(glow))
  if has_room { @badges.push(badge) }
  has_room
}

// Pieces are in reading order.
fn pieces_of(run: Span, pieces: [Piece]) -> [Piece] {
  from = pieces.partition_point(piece => piece.segment < run.from)
  pieces[from..pieces.partition_point(piece => piece.segment < run.to)]
}

// A run's number may go by any of its words that's in view. `is_root` is for a strand's first.
data Spot { badge: Badge, word: Point, is_root: Bool }

fn spots_for(number: Int, pieces: [Piece], cave: Cave, viewpoint: Viewpoint) -> List<Spot> {
  var spots = List<Spot>()
  for piece in pieces {
    for i in 0..piece.whole_words {
      ring = piece.rings[i]
      if not viewpoint.shows_word(ring, piece.rings[i + 1]) { continue }
      spots.push(Spot {
        badge: badge_by(ring, number, viewpoint),
        word: ring.center,
        is_root: i == 0 and cave.is_root(piece.segment),
      })
    }
  }

  spots
}

// In the cave a number is beside its word, and in the chart it's below its bar.
fn badge_by(ring: Ring, number: Int, viewpoint: Viewpoint) -> Badge {
  (cave, plot, frame) = (viewpoint.cave, viewpoint.plot, viewpoint.frame)
  radius = max(cave.scale * 2.5, viewpoint.straightness * 10.0).clamp(7.0, 10.0)

  // From far off, a disc would hide several short strands, so it goes on the rock above them,
  // while that has room for it under the paragraphs' numbers.
  is_on_rock = lane_width * cave.scale < 2.0 * radius
    and ring.center.y < cave.y + 4.0 * radius
    and cave.y >= signs.lift + signs.height
  in_cave = if is_on_rock {
    Point { x: ring.center.x, y: cave.y - radius - 4.0 }
  } else {
    ring.center + Point { x: -ring.radius - radius - 3.0, y: radius }
  }

  in_chart = Point {
    x: ring.center.x - ring.radius + min(plot.placement.scale, 12.0),
    y: plot.level(F64(plot.axis.end)),
  }

  // Near an edge, it's nudged inside.
  wanted = in_cave + (in_chart - in_cave) * viewpoint.straightness
  center = Point {
    x: min(max(wanted.x, viewpoint.left_edge() + radius), frame.width - radius),
    y: min(max(wanted.y, radius), frame.height - footer_height - radius),
  }

  Badge { number, center, radius }
}
