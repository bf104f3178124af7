// The chalk that marks a changed sentence. It's white and has a shape, where the glow is a color,
// so a sentence can show both.
import browser

import ../layout { Point, Ring }
import ./minerals

const white = "#ffffff"
const shadow = "rgb(8 12 26 / 0.85)"

// These are in pixels, so that the mark is no smaller from far off.
const clearance = 3.5
const pointer_size = 9.0

// A dashed line round the piece, and a pointer. That's above a bar, where it hides no other.
pub fn paint_mark(pen: CanvasRenderingContext2D, rings: [Ring], is_bar: Bool) {
  pen.save()
  pen.line_join = :round

  // Bars stand close together, so the line keeps to one that's wide enough to hold it.
  widened = rings.map(ring => Ring {
    ..ring,
    radius: if is_bar { max(ring.radius + 0.5, clearance) } else { ring.radius + clearance },
  })

  minerals.outline(pen, widened)
  pen.line_width = 3.5
  pen.stroke_style = shadow
  pen.stroke()
  pen.set_line_dash([5.0, 3.0])
  pen.line_width = 1.5
  pen.stroke_style = white
  pen.stroke()
  pen.restore()
  if is_bar {
    paint_pointer(pen, rings[0].center - Point { y: 2.5 }, Point { y: -pointer_size })
  } else {
    middle = rings[(rings.size - 1) / 2].toward(rings[rings.size / 2], 0.5)
    tip = middle.center - Point { x: middle.radius + clearance + 2.5 }
    paint_pointer(pen, tip, Point { x: -pointer_size })
  }
}

// `back` leads from the tip to the middle of the base.
fn paint_pointer(pen: CanvasRenderingContext2D, tip: Point, back: Point) {
  across = Point { x: -back.y, y: back.x } * 0.6
  pen.begin_path()
  for corner in [tip, tip + back + across, tip + back - across] { pen.line_to(corner.x, corner.y) }
  pen.close_path()
  pen.line_width = 3
  pen.stroke_style = shadow
  pen.stroke()
  pen.fill_style = white
  pen.fill()
}
