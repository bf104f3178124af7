const frame = Frame { width: 848.0, height: 656.0 }

// With its margins, that frame leaves 800 by 500 pixels.
fn room(width: F64, depth: F64) -> Room { room_of(Layout { rings: [], width, depth }, frame) }

test "a small cave is centered, and a wide one starts from its left at a size that can be read" {
  expect room(100.0, 100.0).home() == Placement { x: 174.0, y: 72.0, scale: 5.0 }
  expect room(1000.0, 100.0).home() == Placement { x: 24.0, y: 72.0, scale: 4.0 }
  expect room(1000.0, 100.0).least == 0.8
}

test "the wheel goes sideways only when the whole depth is in view" {
  wheel = Motion { x: 0.0, y: 0.0, dy: -50.0 }
  (shallow, deep) = (room(1000.0, 100.0), room(1000.0, 1000.0))
  expect shallow.after(shallow.home(), wheel) == Placement { x: -26.0, y: 72.0, scale: 4.0 }
  expect deep.after(deep.home(), wheel) == Placement { x: 24.0, y: 22.0, scale: 2.0 }
}

test "in a frame that's too low for its headroom, the wheel scrolls down to the floor" {
  low = room_of(Layout { rings: [], width: 1000.0, depth: 10.0 }, Frame { ..frame, height: 170.0 })
  expect low.after(low.home(), Motion { x: 0.0, y: 0.0, dy: -50.0 })
    == Placement { x: 24.0, y: 46.0, scale: 4.0 }
}

test "a point is brought to the middle only if it's out of view" {
  wide = room(1000.0, 100.0)
  expect wide.showing(wide.home(), Point { x: 150.0, y: 50.0 }) == wide.home()
  expect wide.showing(wide.home(), Point { x: 500.0, y: 50.0 }).x == 424.0 - 2000.0
}

test "no gestures can lose the cave" (width: u16, depth: u16, moves: List<(i16, i16, u8)>) {
  cave = room(F64(width), F64(depth))
  var at = cave.home()
  for (dx, dy, zoom) in moves {
    motion = Motion {
      x: 400.0,
      y: 300.0,
      dx: F64(dx),
      dy: F64(dy),
      scale: F64(zoom) / 16.0,
      pointer_count: 2,
    }

    at = cave.after(at, motion)
    expect at.x <= 424.001 and at.x + cave.width * at.scale >= 423.999
    expect at.y <= ceiling_height and at.y + cave.depth * at.scale >= ceiling_height - 0.001
  }
}
