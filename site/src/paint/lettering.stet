// The numbers and words that are written in the cave.
import browser

import ../endings { Word }
import ../layout { Ring }
import ../signs { Sign }

// A number has a tick that points to its strand, or else a plate, if it lies over the cave.
pub fn paint_paragraph_number(pen: CanvasRenderingContext2D, sign: Sign) {
  (x, y, half) = (sign.center.x, sign.center.y, signs.height / 2.0)
  if not sign.is_on_rock() {
    pen.fill_style = "rgb(10 15 30 / 0.85)"
    pen.fill_rect(x - sign.width / 2.0 - 2.0, y - half - 1.0, sign.width + 4.0, signs.height + 1.0)
  } else {
    pen.fill_style = "rgb(180 192 224 / 0.55)"
    pen.fill_rect(sign.anchor - 0.5, y + half, 1, 6)
  }

  pen.font = "11px system-ui, sans-serif"
  pen.text_align = :center
  pen.text_baseline = :middle
  pen.fill_style = "#d5dcf0"
  pen.fill_text("{sign.number}", x, y, max_width: sign.width)
}

// Close up, each word is written beside the band that it grew. `unit` is the pixels to a word.
pub fn paint_words(pen: CanvasRenderingContext2D, words: [Word], rings: [Ring], unit: F64) {
  pen.font = "{min(unit * 0.66, 15.0)}px Georgia, 'Liberation Serif', serif"
  pen.text_align = :left
  pen.text_baseline = :middle
  pen.line_width = 3
  pen.line_join = :round
  pen.stroke_style = "rgb(10 16 34 / 0.75)"
  pen.fill_style = "#e4ebfa"
  for i, word in words {
    band = rings[i].toward(rings[i + 1], 0.5)
    x = band.center.x + max(rings[i].radius, rings[i + 1].radius) + unit * 0.6
    pen.stroke_text(word.text, x, band.center.y, max_width: 7.0 * unit)
    pen.fill_text(word.text, x, band.center.y, max_width: 7.0 * unit)
  }
}
