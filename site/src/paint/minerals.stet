// The body of a segment.
import browser

import ../layout { Point, Ring }

// `shade` is the lightness of the side that's turned away from the light.
pub data Tint { hue: F64, saturation: Int, lightness: Int, shade: Int }

// Short sentences are sea green, and longer ones pass through blue and violet to rose. Amber is
// kept for the runs.
pub fn tint_of(length: Int, glows: Bool) -> Tint {
  if glows {
    return Tint { hue: 38.0, saturation: 100, lightness: 64, shade: 44 }
  }

  hue = 165.0 + 150.0 * min(F64(length) / 42.0, 1.0).pow(0.9)
  Tint { hue, saturation: 42, lightness: 56, shade: 18 }
}

pub fn Tint.color(self) -> Text { "hsl({@hue} {@saturation}% {@lightness}%)" }

pub fn paint_body(pen: CanvasRenderingContext2D, rings: [Ring], tint: Tint) {
  outline(pen, rings)
  pen.fill_style = tint.color()
  pen.fill()
}

// Each word is a band of facets.
pub fn paint_facets(pen: CanvasRenderingContext2D, rings: [Ring], tint: Tint) {
  shade_words(pen, rings, -1.0, 0, "hsl({tint.hue} 90% 90% / 0.62)")
  shade_words(pen, rings, -1.0, 1, "hsl({tint.hue} 90% 82% / 0.4)")
  shade_words(pen, rings, 1.0, 0, "hsl({tint.hue - 8.0} 80% {tint.shade}% / 0.32)")
  shade_words(pen, rings, 1.0, 1, "hsl({tint.hue - 14.0} 80% {tint.shade}% / 0.52)")
}

// A line down the middle, which is `width` pixels wide however small the segment is.
pub fn paint_thread(pen: CanvasRenderingContext2D, rings: [Ring], tint: Tint, width: F64) {
  spine(pen, rings)
  pen.stroke_style = tint.color()
  pen.line_width = width
  pen.line_cap = :round
  pen.stroke()
  pen.line_cap = :butt
}

// This goes under the body, which hides the inner half of each line.
pub fn paint_rim(pen: CanvasRenderingContext2D, rings: [Ring], color: Str) {
  outline(pen, rings)
  pen.line_join = :round
  for (width, ink) in [(18, "rgb(190 240 255 / 0.16)"), (9, color), (4, "#0b1122")] {
    pen.line_width = width
    pen.stroke_style = ink
    pen.stroke()
  }
}

pub fn outline(pen: CanvasRenderingContext2D, rings: [Ring]) {
  pen.begin_path()
  for ring in rings { pen.line_to(ring.center.x - ring.radius, ring.center.y) }
  for ring in reverse rings { pen.line_to(ring.center.x + ring.radius, ring.center.y) }
  pen.close_path()
}

fn spine(pen: CanvasRenderingContext2D, rings: [Ring]) {
  pen.begin_path()
  for ring in rings { pen.line_to(ring.center.x, ring.center.y) }
}

// Shades every other word, from one edge to a ridge that winds down the segment. The light comes
// from the left, where `edge` is -1.
fn shade_words(pen: CanvasRenderingContext2D, rings: [Ring], edge: F64, first: Size, color: Str) {
  pen.begin_path()
  for i in first..rings.size - 1 by 2 {
    (top, bottom) = (rings[i], rings[i + 1])
    pen.move_to(top.center.x + edge * top.radius, top.center.y)
    pen.line_to(top.center.x + ridge(i, edge) * top.radius, top.center.y)
    pen.line_to(bottom.center.x + ridge(i + 1, edge) * bottom.radius, bottom.center.y)
    pen.line_to(bottom.center.x + edge * bottom.radius, bottom.center.y)
  }

  pen.fill_style = color
  pen.fill()
}

fn ridge(word: Int, edge: F64) -> F64 { edge * 0.3 + 0.5 * (F64(word) * 0.8 + edge * 0.5).sin() }

// A thread of water runs ahead of a growing segment, and holds up whatever hangs below it.
pub fn paint_trickle(pen: CanvasRenderingContext2D, rings: [Ring]) {
  spine(pen, rings)
  pen.stroke_style = "rgb(170 220 255 / 0.16)"
  pen.line_width = 1
  pen.stroke()
}

pub fn paint_spark(pen: CanvasRenderingContext2D, tip: Point) {
  size = 22.0
  light = pen.create_radial_gradient(tip.x, tip.y, 0, tip.x, tip.y, size)
  light.add_color_stop(0, "rgb(255 255 255)")
  light.add_color_stop(0.18, "rgb(200 245 255 / 0.6)")
  light.add_color_stop(1, "rgb(120 220 255 / 0)")
  pen.fill_style = light
  pen.fill_rect(tip.x - size, tip.y - size, 2.0 * size, 2.0 * size)
}
