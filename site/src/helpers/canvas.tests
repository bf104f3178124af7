// Pointing at the canvas, and reading its pixels.
import test_tabs { BrowserTab, TestColor, css }

pub fn click_at(tab: BrowserTab, x: F64, y: F64) { drag_through(tab, [(x, y)]) }

// Presses at the first point, and lets go at the last.
pub fn drag_through(tab: BrowserTab, points: [(F64, F64)]) {
  for i, (x, y) in points {
    tab.point_at(css("#cave"), x, y)
    if i == 0 { tab.pointer_down() }
  }

  tab.pointer_up()
}

// What the cave says is at this point of the canvas: a length and a sentence, or nothing.
pub fn label_at(tab: BrowserTab, x: F64, y: F64) -> List<Text> {
  tab.point_at(css("#cave"), x, y)
  tab.texts(css(".label b")) + tab.texts(css(".label p"))
}

pub fn is_amber(color: TestColor) -> Bool {
  color.r > 220 and color.r > color.g + 15 and color.g > color.b
}

pub fn is_chalk(color: TestColor) -> Bool { color.r >= 250 and color.g >= 250 and color.b >= 250 }
