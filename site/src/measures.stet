// How the canvas is divided, in pixels. The cave and the chart share these.

pub data Frame { width: F64, height: F64 }

pub const ceiling_height = 72.0
pub const side_margin = 24.0

// The page's controls lie over the foot of the canvas, and over its top right corner, so no number
// is put there.
pub const footer_height = 56.0
pub const corner_size = 44.0

// Where the lowest tip or the chart's axis ends. That's higher than the footer, so that a crystal,
// a bar's figure or a run's number can hang below it and be clear of the controls.
pub const floor_height = 84.0

// The chart's bars begin at `axis_width`, and slide out of sight at `axis_edge`.
pub const axis_width = 46.0
pub const axis_edge = axis_width - 4.0

// From the ceiling to the floor. In a very low frame, that's less than nothing.
pub fn Frame.ceiling_to_floor(self) -> F64 { @height - ceiling_height - floor_height }

// The height that strands and bars are fitted to. In a very low frame, it goes past the floor.
pub fn Frame.headroom(self) -> F64 { max(@ceiling_to_floor(), 40.0) }

// The first of 1, 2, 5, 10, 20, 50 and so on that's enough.
pub fn round_step(is_enough: pure fn(Int) -> Bool) -> Int {
  claim result > 0

  var power = 1
  loop {
    for step in [power, 2 * power, 5 * power] {
      if is_enough(step) { return step }
    }

    power *= 10
  }
}

expect [0, 2, 3, 6, 11, 21, 51].map(least => round_step(step => step >= least))
  == [1, 2, 5, 10, 20, 50, 100]
