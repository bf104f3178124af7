// The rock round the strands: the far walls, the floor and the ceiling.
import browser
import extra/gestures { Placement }

import ../layout { Ring }
import ../measures { Frame }

// A row of rock teeth. A distant row is paler, and slides less as the view moves.
data Ridge { seed: F64, drift: F64, spacing: F64, base: F64, tallest: F64, color: Text }

const far_roof = Ridge {
  seed: 1.0,
  drift: 0.15,
  spacing: 34.0,
  base: 0.1,
  tallest: 0.5,
  color: "#111c31",
}

const near_roof = Ridge {
  seed: 2.0,
  drift: 0.35,
  spacing: 52.0,
  base: 0.08,
  tallest: 0.3,
  color: "#0c1526",
}

const far_floor = Ridge {
  seed: 3.0,
  drift: 0.15,
  spacing: 40.0,
  base: 0.08,
  tallest: 0.2,
  color: "#153047",
}

const middle_floor = Ridge {
  seed: 4.0,
  drift: 0.35,
  spacing: 58.0,
  base: 0.05,
  tallest: 0.17,
  color: "#0b1a2b",
}

const near_floor = Ridge {
  seed: 5.0,
  drift: 0.7,
  spacing: 76.0,
  base: 0.02,
  tallest: 0.09,
  color: "#060c17",
}

pub fn paint_walls(pen: CanvasRenderingContext2D, frame: Frame, placement: Placement) {
  air = pen.create_linear_gradient(0, 0, 0, frame.height)
  air.add_color_stop(0, "#0b1122")
  air.add_color_stop(0.45, "#14223a")
  air.add_color_stop(0.9, "#1b4257")
  pen.fill_style = air
  pen.fill_rect(0, 0, frame.width, frame.height)

  for ridge in [far_roof, near_roof] {
    paint_ridge(pen, frame, ridge, placement.x, 0.0, frame.height)
  }

  for ridge in [far_floor, middle_floor, near_floor] {
    paint_ridge(pen, frame, ridge, placement.x, frame.height, -frame.height)
  }
}

// The teeth stand on the line at `edge`, and point down if `height` is positive.
fn paint_ridge(
  pen: CanvasRenderingContext2D,
  frame: Frame,
  ridge: Ridge,
  pan: F64,
  edge: F64,
  height: F64,
) {
  shift = pan * ridge.drift
  base = edge + ridge.base * height
  pen.begin_path()
  pen.rect(0, min(edge, base), frame.width, (base - edge).abs())
  pen.fill_style = ridge.color
  pen.fill()
  for tooth in first_cell(shift, ridge.spacing)..last_cell(shift, ridge.spacing, frame) {
    x = shift + (F64(tooth) + noise(tooth, ridge.seed)) * ridge.spacing
    size = 0.1 + 0.9 * noise(tooth, ridge.seed + 0.5).powi(3)
    (length, half_width) = (size * ridge.tallest * height, ridge.spacing * (0.6 + 0.6 * size))
    pen.begin_path()
    pen.move_to(x - half_width, base - height.sign())
    pen.quadratic_curve_to(x - half_width * 0.2, base, x - 1.0, base + length)
    pen.line_to(x + 1.0, base + length)
    pen.quadratic_curve_to(x + half_width * 0.25, base, x + half_width, base - height.sign())
    pen.fill()
  }
}

// The ceiling is two ragged shelves of rock, and the lower one sags to meet each strand's root.
pub fn paint_ceiling(
  pen: CanvasRenderingContext2D,
  frame: Frame,
  placement: Placement,
  roots: [Ring],
) {
  rock = pen.create_linear_gradient(0, placement.y - 50.0, 0, placement.y)
  rock.add_color_stop(0, "#161d33")
  rock.add_color_stop(0.55, "#28324f")
  rock.add_color_stop(1, "#56658c")
  pen.fill_style = rock
  paint_shelf(pen, frame, Placement { ..placement, y: placement.y - 32.0 }, 6.0)
  for root in roots { paint_sag(pen, root) }
  pen.fill_style = "#0a0f1d"
  paint_shelf(pen, frame, Placement { ..placement, y: placement.y - 58.0 }, 8.0)
}

fn paint_shelf(pen: CanvasRenderingContext2D, frame: Frame, edge: Placement, seed: F64) {
  spacing = 15.0
  top = min(edge.y, 0.0)
  pen.begin_path()
  pen.move_to(0, top)
  for cell in first_cell(edge.x, spacing)..last_cell(edge.x, spacing, frame) {
    x = edge.x + (F64(cell) + 0.7 * noise(cell, seed)) * spacing
    pen.line_to(x, edge.y + 15.0 * noise(cell, seed + 1.0).powi(2))
  }

  pen.line_to(frame.width, top)
  pen.fill()
}

fn paint_sag(pen: CanvasRenderingContext2D, root: Ring) {
  (x, y, neck) = (root.center.x, root.center.y, root.radius)
  shoulder = neck * 2.0 + 22.0
  pen.begin_path()
  pen.move_to(x - shoulder, y - 34.0)
  pen.quadratic_curve_to(x - neck * 1.5, y - 26.0, x - neck, y + 0.5)
  pen.line_to(x + neck, y + 0.5)
  pen.quadratic_curve_to(x + neck * 1.5, y - 26.0, x + shoulder, y - 34.0)
  pen.fill()
}

fn first_cell(shift: F64, spacing: F64) -> Int { (-shift / spacing).floor().to_int_clamped() - 2 }

fn last_cell(shift: F64, spacing: F64, frame: Frame) -> Int {
  ((frame.width - shift) / spacing).ceil().to_int_clamped() + 2
}

// A number from 0 to 1 that looks random, but is the same each time that the cell is painted.
fn noise(cell: Int, seed: F64) -> F64 {
  ((F64(cell.floor_mod(4096)) * 12.9898 + seed * 78.233).sin() * 43758.5453).floor_mod(1.0)
}
