// The cave when it's straightened: a bar for each sentence, all hanging from one line. The unit
// across is the room that one bar takes.
import extra/gestures { Placement }

import ./camera { Room }
import ./cave { Cave }
import ./layout { Point, Ring }
import ./measures { Frame, axis_width, ceiling_height, round_step, side_margin }

pub const paragraph_gap = 0.6
const bar_width = 0.8
const most_gridlines = 9

// There's a gridline every `step` words, down to `end`.
pub data Axis { step: Int, end: Int }

pub data Chart { middles: List<F64>, width: F64, axis: Axis, average: F64 }

pub fn of(cave: Cave) -> Chart {
  middles = List.filled_by(
    cave.segments.size,
    i => F64(i) + 0.5 + paragraph_gap * F64(cave.segments[i].strand),
  )
  Chart {
    middles,
    width: (middles.last() else 0.5) + 0.5,
    axis: axis_for(cave.segments.map(segment => segment.length()).max() else 0),
    average: F64(cave.word_count()) / F64(max(cave.segments.size, 1)),
  }
}

// The axis ends past the longest bar, to leave room for its figure.
fn axis_for(longest: Size) -> Axis {
  claim result.step > 0 and longest < result.end <= longest + result.step

  step = round_step(it => longest / it < most_gridlines)
  Axis { step, end: (longest / step + 1) * step }
}

// The first view is never too tight for each bar to have its figure.
pub fn Chart.room(self, frame: Frame) -> Room {
  fits = max(frame.width - axis_width - side_margin, 40.0) / @width
  first = fits.clamp(13.0, 64.0)
  Room {
    frame,
    left: axis_width,
    width: @width,
    depth: 0.0,
    least: min(fits, first),
    first,
    most: 64.0,
  }
}

// How the chart maps onto the screen. Zooming only changes the bars' width.
pub data Plot { placement: Placement, axis: Axis, average: F64, word_height: F64 }

pub fn Chart.plot(self, frame: Frame, placement: Placement) -> Plot {
  Plot { placement, axis: @axis, average: @average, word_height: frame.headroom() / F64(@axis.end) }
}

pub fn Plot.level(self, words: F64) -> F64 { ceiling_height + words * @word_height }

// Where a bar is after this many words.
pub fn Plot.ring(self, middle: F64, words: Int) -> Ring {
  Ring {
    center: Point { x: @placement.x + middle * @placement.scale, y: @level(F64(words)) },
    radius: bar_width / 2.0 * @placement.scale,
  }
}

expect [0, 8, 9, 36, 40, 45, 230]
    .map(longest => axis_for(Size(longest)))
    .map(axis => (axis.step, axis.end))
  == [(1, 1), (1, 9), (2, 10), (5, 40), (5, 45), (10, 50), (50, 250)]
