// Where the paragraphs' numbers go, in pixels.
import ./cave { Cave }
import ./chart { paragraph_gap }
import ./layout { Point, lane_middle, lane_width }
import ./measures { corner_size, round_step }
import ./scene { Piece, Viewpoint }

pub const height = 14.0
const digit_width = 7.0
const gap = 6.0

// How far a number is above the ceiling.
pub const lift = 26.0

// Where there isn't room for every number, they're about this far apart.
const least_spacing = 45.0
const most_spacing = 120.0

// `anchor` is how far across the paragraph first comes into view. Near an edge, `center` is nudged
// inside.
pub data Sign { number: Int, center: Point, width: F64, anchor: F64 }

pub fn Sign.is_on_rock(self) -> Bool { @center.y > height }

fn Sign.gap_to(self, other: Sign) -> F64 {
  (@center.x - other.center.x).abs() - (@width + other.width) / 2.0
}

pub fn Sign.distance_to(self, point: Point) -> F64 {
  across = max((point.x - @center.x).abs() - @width / 2.0, 0.0)
  across.hypot(max((point.y - @center.y).abs() - height / 2.0, 0.0))
}

pub fn place(cave: Cave, pieces: [Piece], viewpoint: Viewpoint) -> List<Sign> {
  claim every i, sign in result {
    every earlier in result[..i] { sign.gap_to(earlier) >= gap }
  }

  spacing = spacing_of(cave, viewpoint)
  step = if spacing >= width_of(cave.strands.size) + gap {
    1
  } else {
    round_step(it => F64(it) * spacing >= least_spacing)
  }

  wanted = candidates(cave, pieces, viewpoint)

  // Round numbers come first, and others only fill a long stretch that has none.
  var row = Row {}
  for sign in wanted {
    if sign.number % step == 0 { row.add(sign) }
  }

  clearance = min(0.75 * F64(step) * spacing, most_spacing)
  for sign in wanted {
    if row.signs.all(other => (other.center.x - sign.center.x).abs() >= clearance) { row.add(sign) }
  }

  row.signs
}

type Row { signs: List<Sign> = [] }
  claim every i, sign in @signs {
    every earlier in @signs[..i] { sign.gap_to(earlier) >= gap }
  }

fn Row.add(edit self, sign: Sign) {
  if @signs.all(other => sign.gap_to(other) >= gap) { @signs.push(sign) }
}

// The pixels from one paragraph to the next, which in the chart is an average.
fn spacing_of(cave: Cave, viewpoint: Viewpoint) -> F64 {
  in_cave = lane_width * viewpoint.cave.scale
  bars = F64(cave.segments.size) / F64(max(cave.strands.size, 1)) + paragraph_gap
  in_cave + (bars * viewpoint.plot.placement.scale - in_cave) * viewpoint.straightness
}

fn width_of(number: Int) -> F64 { digit_width * F64("{number}".size) }

// A sign for each paragraph in view. Those that begin in view come first.
fn candidates(cave: Cave, pieces: [Piece], viewpoint: Viewpoint) -> List<Sign> {
  var at_roots = List<Sign>()
  var others = List<Sign>()
  var is_seen = List.filled(cave.strands.size, false)
  for piece in pieces {
    strand = cave.segments[piece.segment].strand
    if is_seen[strand] { continue }
    at = piece.rings.find_where(ring => viewpoint.shows(ring)) else continue
    is_seen[strand] = true
    sign = sign_by(piece.rings[at].center.x, strand + 1, viewpoint)
    if at == 0 and cave.is_root(piece.segment) { at_roots.push(sign) } else { others.push(sign) }
  }

  // Where no strand hangs in view, the nearest lanes still say where that is.
  if viewpoint.straightness == 0.0 {
    for strand in 0..cave.strands.size {
      x = viewpoint.cave.x + lane_middle(strand) * viewpoint.cave.scale
      is_nearest = (x >= 0.0 or strand + 1 == cave.strands.size)
        and (x <= viewpoint.frame.width or strand == 0)
      if is_seen[strand] or not is_nearest { continue }
      others.push(sign_by(x, strand + 1, viewpoint))
    }
  }

  at_roots + others
}

// The numbers are in one row, which stays at the top of the frame once the ceiling has left it.
fn sign_by(anchor: F64, number: Int, viewpoint: Viewpoint) -> Sign {
  ceiling =
    viewpoint.cave.y + (viewpoint.plot.level(0.0) - viewpoint.cave.y) * viewpoint.straightness
  (width, y) = (width_of(number), max(ceiling - lift, height))
  right = viewpoint.frame.width - (if y < corner_size { corner_size } else { 2.0 })
  x = min(max(anchor, viewpoint.left_edge() + 2.0 + width / 2.0), right - width / 2.0)
  Sign { number, center: Point { x, y }, width, anchor }
}
