// Where everything hangs. The unit here is one word, and y counts down from the ceiling.
import ./cave { Cave, Segment }

// Each strand has a lane of its own, so that editing one never pushes another aside.
pub const lane_width = 13.0

const joint_pinch = 0.5

pub data Point { x: F64 = 0.0, y: F64 = 0.0 }
pub Point is vector

pub fn Point.distance_to(self, other: Point) -> F64 { (@x - other.x).hypot(@y - other.y) }

// A level cut through a segment: its middle, and how far it reaches to either side.
pub data Ring { center: Point, radius: F64 }

pub fn Ring.toward(self, other: Ring, share: F64) -> Ring {
  Ring {
    center: @center + (other.center - @center) * share,
    radius: @radius + (other.radius - @radius) * share,
  }
}

// From far off, the strands are drawn out while their lanes stay as they are. Each word is then
// `length` long, goes `sway` times as far to the side, and is `girth` times as thick.
pub data Stretch { length: F64 = 1.0, sway: F64 = 1.0, girth: F64 = 1.0 }

// `rings` has a list for each segment, with a ring at its root and one after each of its words.
// `swings` has the furthest that each segment gets to either side of its root.
// `width` is that of the lanes, and a long strand can stray past either end of them by `overhang`.
// `stray` is the furthest that any gets from the middle of its lane, and `most_words` is the
// longest.
pub data Layout {
  rings: List<List<Ring>>,
  swings: List<F64> = [],
  width: F64,
  depth: F64,
  overhang: F64 = 0.0,
  stray: F64 = 0.0,
  most_words: Int = 0,
}

pub fn hang(cave: Cave, stretch: Stretch = Stretch {}) -> Layout {
  width = F64(cave.strands.size) * lane_width
  var rings = List<List<Ring>>(), depth = 0.0, overhang = 0.0, stray = 0.0, most_words = 0
  var swings = List<F64>()
  for number, strand in cave.strands {
    var tip = Point { x: lane_middle(number) }, words_above = 0
    segments = cave.segments_of(strand)
    total = segments.sum(segment => Int(segment.length()))
    for segment in segments {
      hung = hang_segment(segment, tip, words_above, total, stretch)
      tip = hung[segment.length()].center
      words_above += segment.length()
      var swing = 0.0
      for ring in hung {
        swing = max(swing, (ring.center.x - hung[0].center.x).abs())
        overhang = max(overhang, max(-ring.center.x, ring.center.x - width) + ring.radius)
        stray = max(stray, (ring.center.x - lane_middle(number)).abs())
      }

      rings.push(hung)
      swings.push(swing)
    }

    depth = max(depth, tip.y)
    most_words = max(most_words, total)
  }

  Layout { rings, swings, width, depth, overhang, stray, most_words }
}

pub fn lane_middle(strand: Int) -> F64 { (F64(strand) + 0.5) * lane_width }

fn hang_segment(
  segment: Segment,
  root: Point,
  words_above: Int,
  total: Int,
  stretch: Stretch,
) -> List<Ring> {
  var center = root
  var rings = [
    Ring {
      center,
      radius: girth(words_above, total) * stretch.girth
        * (if words_above == 0 { 1.0 } else { joint_pinch }),
    },
  ].list()
  for i, step in segment.steps {
    across = F64(step.heading).to_radians().sin() * stretch.sway
    center += Point { x: across, y: (stretch.length.powi(2) - across.powi(2)).sqrt() }
    pinch = if i + 1 == segment.length() { joint_pinch } else { 1.0 }
    rings.push(Ring { center, radius: girth(words_above + i + 1, total) * stretch.girth * pinch })
  }

  rings
}

// A strand flares where it meets the ceiling, and tapers to a point.
fn girth(words_above: Int, total: Int) -> F64 {
  taper = 0.2 + 2.1 * (1.0 - (-F64(total - words_above) / 90.0).exp()).sqrt()
  roughness = 1.0 + 0.09 * (F64(words_above) * 2.4).sin()
  taper * roughness * (1.0 + 0.5 * (-F64(words_above) / 2.0).exp())
}
