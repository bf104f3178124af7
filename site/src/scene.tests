import extra/gestures { Motion }

import ./camera { Room }
import ./cave { Cave }
import ./helpers/sights { Passage, Passages, Screen, cave_from, chapter_of, scale_at, view_of }

// The Show all button zooms by 0.
fn show_all(room: Room) -> Placement {
  room.after(room.at_progress(room.home(), 0.5), Motion { x: 100.0, y: 72.0, scale: 0.0 })
}

fn expect_all_in_frame(cave: Cave) {
  for screen in Screen.all {
    frame = screen.frame()
    for straightness in [0.0, 1.0] {
      (_, shown) = view_of(cave, frame, straightness, show_all)

      // The chart's axis hides what's behind it, and so does the footer.
      (left, bottom) = (straightness * (measures.axis_width - 4.0), frame.height - 72.0)
      expect shown.size == cave.segments.size
      outside = shown.flat_map(piece => piece.rings).first_where(ring => {
        not (left + ring.radius <= ring.center.x <= frame.width - ring.radius)
          or not (0.0 <= ring.center.y <= bottom)
      })

      expect outside is none
    }
  }
}

test "Show all has every strand from root to tip in the frame, and every bar" (passages: Passages) {
  expect_all_in_frame(chapter_of(passages))
}

test "Show all has room for 20,000 words of any kind" {
  for passage in Passage.all { expect_all_in_frame(cave_from([(passage, 20_000)])) }
}

test "Show all has room for a first or last strand that strays far from its lane" {
  expect_all_in_frame(cave_from([(:leaning, 18_000), (:drips, 2000)]))
  expect_all_in_frame(cave_from([(:drips, 2000), (:leaning, 18_000)]))
}

// Choosing a sentence moves the view as far as dragging could, so this covers both.
test "at any zoom, each part of each strand can be brought into the frame" (
  passages: Passages,
  screen: Screen,
  zoom: u8,
) {
  hung = layout.hang(chapter_of(passages, unit: 16))
  (frame, room) = (screen.frame(), camera.room_of(hung, screen.frame()))
  start = room.after(room.home(), Motion { x: 100.0, y: 72.0, scale: F64(zoom) / 16.0 })
  for rings in hung.rings {
    point = rings[rings.size / 2].center
    view = room.showing(start, point)
    expect 0.0 <= view.x + point.x * view.scale <= frame.width
    expect 0.0 <= view.y + point.y * view.scale <= frame.height
  }
}

fn zoomed(room: Room, zoom: u8) -> Placement {
  room.confine(Placement { scale: scale_at(room, zoom) })
}

test "at any zoom, every word is as long as every other, and leads down" (
  passages: Passages,
  screen: Screen,
  zoom: u8,
) {
  cave = chapter_of(passages)
  (viewpoint, shown) = view_of(cave, screen.frame(), 0.0, room => zoomed(room, zoom))
  length = viewpoint.cave.scale * viewpoint.stretch.length
  for piece in shown {
    for i in 1..piece.rings.size {
      (above, below) = (piece.rings[i - 1].center, piece.rings[i].center)
      expect above.distance_to(below).is_near(length, 0.000001) and below.y > above.y
    }
  }
}

// Looks toward one of a cave's rings, and compares the pieces with all that's really in the frame.
fn expect_nothing_left_out(cave: Cave, screen: Screen, zoom: u8, along: F64, straightness: F64) {
  all = layout.hang(cave).rings.flatten()
  goal = all.get((along * F64(all.size - 1)).to_int_clamped()) else return
  (viewpoint, shown) = view_of(cave, screen.frame(), straightness, room => {
    room.showing(zoomed(room, zoom), goal.center)
  })

  middles = chart.of(cave).middles
  for segment, rings in layout.hang(cave, stretch: viewpoint.stretch).rings {
    placed = List.filled_by(rings.size, i => viewpoint.place(rings[i], middles[segment], i))
    seen = placed.first_where(ring => viewpoint.shows(ring)) else continue
    expect shown.any(piece => piece.segment == segment)
    expect segment_at(shown, seen.center) is not none
  }
}

test "at any zoom, each part of a strand that's in the frame is in a piece, and can be picked" (
  passages: Passages,
  screen: Screen,
  zoom: u8,
  along: u8,
) {
  cave = chapter_of(passages, unit: 16)
  expect_nothing_left_out(cave, screen, zoom, F64(along) / 255.0, 0.0)
}

test "so is the far end of 10,000 words of any kind, even as they begin to straighten" {
  cave = cave_from([(Passage.all[each(0..Passage.all.size)], 10_000)])
  for screen in Screen.all {
    for zoom in [u8(170), 220, 255] {
      for straightness in [0.0, 0.01] {
        expect_nothing_left_out(cave, screen, zoom, 1.0, straightness)
      }
    }
  }
}

test "the first view isn't drawn out, and zooming out from it changes a word's length smoothly" (
  passages: Passages,
  screen: Screen,
) {
  hung = layout.hang(chapter_of(passages))
  first = camera.room_of(hung, screen.frame()).first
  expect camera.stretch_at(hung, screen.frame(), first) == Stretch {}
  lengths = List.filled_by(300, i => {
    scale = first * 0.98.powi(i)
    scale * camera.stretch_at(hung, screen.frame(), scale).length
  })

  expect every i in 1..300 { (lengths[i] / lengths[i - 1]).is_near(1.0, 0.05) }
}

test "Show all draws a wide cave down to the floor, and each piece can still be picked" {
  cave = cave_from([(each(Passage.talk, :prose, :drips), 1500)])
  frame = each(Screen.desktop, :phone).frame()
  (_, shown) = view_of(cave, frame, 0.0, show_all)
  expect shown.any(piece => piece.rings.any(ring => ring.center.y > frame.height - 90.0))
  for piece in shown {
    expect segment_at(shown, piece.rings[0].toward(piece.rings[1], 0.4).center) == piece.segment
  }
}
