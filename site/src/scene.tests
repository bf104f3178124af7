import extra/gestures { Motion }

import ./camera { Room }
import ./cave { Cave, cave_of }
import ./growth
import ./helpers { dialogue }

// Chapters are drawn as a few passages, each of which is repeated to a number of words.
pub table Passage | text: Str {
  drips           | "Drip.\n"
  talk            | dialogue
  prose           | "We went down. We got wet. We saw it. We came up. Then, at last, it was over.\n"
  one_paragraph   | "It fell. It lay. It shone. It broke. Then, for a long while, nothing fell. "
  one_sentence    | "and on "
  leaning         | "We went—on. "
}

pub table Screen | width: F64 | height: F64 {
  desktop        | 879.0      | 748.0
  phone          | 390.0      | 373.0
  low_pane       | 320.0      | 200.0
  wall           | 2400.0     | 1300.0
}

pub fn Screen.frame(self) -> Frame { Frame { width: @width, height: @height } }

pub fn cave_from(passages: [(Passage, Int)]) -> Cave {
  texts = passages.map(((passage, words)) => {
    passage.text.repeat(words / cave_of(passage.text).word_count())
  })

  cave_of(texts.join(""))
}

// The Show all button zooms by 0.
fn show_all(room: Room) -> Placement {
  room.after(room.at_progress(room.home(), 0.5), Motion { x: 100.0, y: 72.0, scale: 0.0 })
}

fn expect_all_in_frame(cave: Cave) {
  (hung, bars) = (layout.hang(cave), chart.of(cave))
  for screen in Screen.all {
    frame = screen.frame()
    for straightness in [0.0, 1.0] {
      shown = pieces(hung, bars, growth.complete(cave), Viewpoint {
        frame,
        cave: show_all(camera.room_of(hung, frame)),
        plot: bars.plot(frame, show_all(bars.room(frame))),
        straightness,
      })

      // The chart's axis hides what's behind it, and so does the footer.
      (left, bottom) = (straightness * (chart.axis_width - 4.0), frame.height - 72.0)
      expect shown.size == cave.segments.size
      outside = shown.flat_map(piece => piece.rings).first_where(ring => {
        not (left + ring.radius <= ring.center.x <= frame.width - ring.radius)
          or not (0.0 <= ring.center.y <= bottom)
      })

      expect outside is none
    }
  }
}

type Passages = List<(Passage, u8)> where it.size <= 4

test "Show all has every strand from root to tip in the frame, and every bar" (passages: Passages) {
  expect_all_in_frame(cave_from(passages.map(((passage, size)) => (passage, 4 * Int(size)))))
}

test "Show all has room for 20,000 words of any kind" {
  for passage in Passage.all { expect_all_in_frame(cave_from([(passage, 20_000)])) }
}

test "Show all has room for a first or last strand that strays far from its lane" {
  expect_all_in_frame(cave_from([(:leaning, 18_000), (:drips, 2000)]))
  expect_all_in_frame(cave_from([(:drips, 2000), (:leaning, 18_000)]))
}

// Choosing a sentence moves the view as far as dragging could, so this covers both.
test "at any zoom, each part of each strand can be brought into the frame" (
  passages: Passages,
  screen: Screen,
  zoom: u8,
) {
  hung = layout.hang(cave_from(passages.map(((passage, size)) => (passage, 16 * Int(size)))))
  (frame, room) = (screen.frame(), camera.room_of(hung, screen.frame()))
  start = room.after(room.home(), Motion { x: 100.0, y: 72.0, scale: F64(zoom) / 16.0 })
  for rings in hung.rings {
    point = rings[rings.size / 2].center
    view = room.showing(start, point)
    expect 0.0 <= view.x + point.x * view.scale <= frame.width
    expect 0.0 <= view.y + point.y * view.scale <= frame.height
  }
}
