// What only the bar chart has: its gridlines, its axis and its figures.
import browser

import ../cave { Segment }
import ../chart { Plot }
import ../measures { Frame, axis_edge, axis_width }
import ../scene { Piece }
import ../signs

const paper = "#0c1324"
const ink = "#b4c0e0"

// The narrowest that a bar's room can be, in pixels, and still hold its figure.
const least_for_figures = 12.5

pub fn paint_grid(pen: CanvasRenderingContext2D, frame: Frame, plot: Plot) {
  pen.fill_style = paper
  pen.fill_rect(0, 0, frame.width, frame.height)
  for words in 0..=plot.axis.end by plot.axis.step {
    pen.fill_style = if words == 0 { ink } else { "#222c47" }
    pen.fill_rect(0, plot.level(F64(words)).round() - 1.0, frame.width, 1)
  }

  pen.fill_style = "#8a9bc8"
  for dash in 0..(frame.width / 10.0).ceil().to_int_clamped(0, 10_000) {
    pen.fill_rect(dash * 10, plot.level(plot.average).round() - 1.0, 4, 1)
  }
}

// A band of light behind a bar that's in a run.
pub fn paint_band(pen: CanvasRenderingContext2D, piece: Piece, plot: Plot) {
  (middle, half) = (piece.rings[0].center.x, plot.placement.scale / 2.0)
  (left, right) = ((middle - half).round(), (middle + half).round())
  pen.fill_style = "rgb(255 170 60 / 0.11)"
  pen.fill_rect(left, plot.level(0.0), right - left, F64(plot.axis.end) * plot.word_height)
}

// Writes a bar's length under it, and notches it wherever the sentence pauses.
pub fn paint_figure(pen: CanvasRenderingContext2D, segment: Segment, piece: Piece, plot: Plot) {
  if plot.placement.scale < least_for_figures or piece.whole_words < segment.length() { return }
  pen.fill_style = paper
  for i, step in segment.steps[..segment.length() - 1] {
    ring = piece.rings[i + 1]
    if step.crystal is not none {
      pen.fill_rect(ring.center.x - ring.radius, ring.center.y - 1.0, ring.radius, 2)
    }
  }

  tip = piece.rings[segment.length()].center
  pen.font = "{min(plot.placement.scale * 0.76, 14.0)}px Arial, sans-serif"
  pen.text_align = :center
  pen.text_baseline = :top
  pen.fill_style = "#e4ebfa"
  pen.fill_text("{segment.length()}", tip.x, tip.y + 6.0, max_width: plot.placement.scale)
}

// This is painted after the bars, so that they slide under it.
pub fn paint_axis(pen: CanvasRenderingContext2D, frame: Frame, plot: Plot) {
  pen.fill_style = paper
  pen.fill_rect(0, 0, axis_edge, frame.height)
  pen.font = "12px system-ui, sans-serif"
  pen.text_align = :right
  pen.text_baseline = :middle
  pen.fill_style = ink
  pen.fill_text("¶", axis_width - 12.0, plot.level(0.0) - signs.lift)
  is_crowded = F64(plot.axis.step) * plot.word_height < 15.0
  for words in 0..=plot.axis.end by plot.axis.step * (if is_crowded { 3 } else { 1 }) {
    pen.fill_text("{words}", axis_width - 12.0, plot.level(F64(words)))
  }

  pen.text_align = :left
  title = "Words in each sentence. The dashed line is the average, {plot.average.to_fixed(1)}."
  pen.fill_text(title, 14, 20, max_width: max(frame.width - 60.0, 1.0))
}
