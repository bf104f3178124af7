// The light that a monotonous run gives off, and its number.
import browser
import math { tau }

import ../badges { Badge }
import ../layout { Point }
import ../scene { Piece }

// Lamps along each piece add up to one soft halo. `size` is how far each one shines.
pub fn paint_halo(pen: CanvasRenderingContext2D, pieces: [Piece], size: F64) {
  light = pen.create_radial_gradient(0, 0, 0, 0, 0, size)
  light.add_color_stop(0, "rgb(255 160 40 / 0.26)")
  light.add_color_stop(0.3, "rgb(255 130 20 / 0.11)")
  light.add_color_stop(0.65, "rgb(255 110 10 / 0.025)")
  light.add_color_stop(1, "rgb(255 100 0 / 0)")
  pen.save()
  pen.global_composite_operation = :lighter
  pen.fill_style = light
  for piece in pieces {
    for i in 1..piece.rings.size by 2 { paint_lamp(pen, piece.rings[i].center, size) }
  }

  pen.restore()
}

// Moving the pen, and not the gradient, lets all the lamps share one.
fn paint_lamp(pen: CanvasRenderingContext2D, center: Point, size: F64) {
  pen.translate(center.x, center.y)
  pen.fill_rect(-size, -size, 2.0 * size, 2.0 * size)
  pen.translate(-center.x, -center.y)
}

pub fn paint_number(pen: CanvasRenderingContext2D, badge: Badge) {
  (center, radius) = (badge.center, badge.radius)
  pen.begin_path()
  pen.arc(center.x, center.y, radius, 0, tau)
  pen.fill_style = "#ffbe5c"
  pen.fill()
  pen.font = "bold {radius * 1.2}px system-ui, sans-serif"
  pen.text_align = :center
  pen.text_baseline = :middle
  pen.fill_style = "#2a1700"
  pen.fill_text("{badge.number}", center.x, center.y + 0.5, max_width: radius * 1.7)
}
