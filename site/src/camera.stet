// Which part of the cave is in view.
import extra/gestures { Placement }

import ./layout { Layout }

// These are in screen pixels.
pub const ceiling_height = 72.0
const floor_height = 70.0
const side_margin = 24.0

pub data Frame { width: F64, height: F64 }

// The view to start from. It shows everything, unless that would be too small to make out.
pub fn home(layout: Layout, frame: Frame) -> Placement {
  // Rounding the depth up keeps the view still while a sentence is edited.
  depth = (layout.depth / 10.0).floor() * 10.0 + 10.0
  fits_depth = (frame.height - ceiling_height - floor_height) / depth
  fits_width = (frame.width - 2.0 * side_margin) / max(layout.width, 1.0)
  scale = min(fits_depth, max(fits_width, 4.0)).clamp(2.5, 18.0)
  Placement {
    x: max(side_margin, (frame.width - layout.width * scale) / 2.0),
    y: ceiling_height,
    scale,
  }
}
