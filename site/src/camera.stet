// Which part of the cave is in view. A Placement says where its top left corner is on the screen.
import extra/gestures { Motion, Placement }

import ./layout { Layout, Point, Stretch }
import ./measures { Frame, ceiling_height, floor_height, side_margin }

// Something to look round: its size in its own units, and the scales that it can be seen at.
// `left` is the margin on that side, in pixels. What's in it may stray past either side by
// `overhang`.
pub data Room {
  frame: Frame,
  left: F64 = side_margin,
  width: F64,
  depth: F64,
  overhang: F64 = 0.0,
  least: F64,
  first: F64,
  most: F64,
}

// The first view of a cave shows all of it, unless that would be too small to make out.
pub fn room_of(layout: Layout, frame: Frame) -> Room {
  fits_depth = frame.headroom() / max(layout.depth, 1.0)
  fits_width = max(frame.width - 2.0 * side_margin, 40.0) / max(layout.width, 1.0)
  first = min(fits_depth, max(fits_width, 4.0)).clamp(2.0, 18.0)

  // At the least scale all of it is in the frame. A strand that strays may use half of the margin.
  fits_strays =
    max(frame.width - side_margin, 40.0) / max(layout.width + 2.0 * layout.overhang, 1.0)
  least = min(min(fits_depth, first), min(fits_width, fits_strays))
  Room {
    frame,
    width: layout.width,
    depth: layout.depth,
    overhang: layout.overhang,
    least,
    first,
    most: 24.0,
  }
}

// How many pixels further a strand may sway when it's drawn out. The margin has room for this.
const most_extra_sway = 6.0

// Zooming out past the first view would leave a wide cave as a fringe. So the words lengthen as
// the lanes close up, until the longest strand reaches the floor.
pub fn stretch_at(layout: Layout, frame: Frame, scale: F64) -> Stretch {
  fits = frame.headroom() / F64(max(layout.most_words, 1))
  length = min(fits / scale, (room_of(layout, frame).first / scale).powi(3))
  if length <= 1.0 { return Stretch {} }
  Stretch {
    length,
    sway: min(length.sqrt(), 1.0 + most_extra_sway / (scale * max(layout.stray, 1.0))),
    girth: length.pow(0.36),
  }
}

pub fn Room.home(self) -> Placement {
  @confine(Placement { x: max(@left, @centered(@first)), y: ceiling_height, scale: @first })
}

// The nearest placement that keeps the room in view.
pub fn Room.confine(self, wanted: Placement) -> Placement {
  scale = wanted.scale.clamp(@least, @most)
  (start, travel) = (@start(scale), @travel(scale))
  highest = min(@frame.height - floor_height - @depth * scale, ceiling_height)
  x = if travel > 0.0 { wanted.x.clamp(start - travel, start) } else { @centered(scale) }

  Placement { x, y: wanted.y.clamp(highest, ceiling_height), scale }
}

// The room that a strand's words take beside it close up, in the cave's units.
const lettering_width = 7.6

// How many pixels further the view goes at each end, to reach a strand that strays and, as it zooms
// in, the words beside it.
fn Room.leeway(self, scale: F64) -> F64 {
  closeness = if scale > @first { (scale - @first) / (@most - @first) } else { 0.0 }
  beyond = @overhang + closeness * min(@overhang, lettering_width)
  max(beyond * scale - side_margin / 2.0, 0.0)
}

// Where the room's left side is on the screen when the view is at that end.
fn Room.start(self, scale: F64) -> F64 { @left + @leeway(scale) }

fn Room.centered(self, scale: F64) -> F64 { @start(scale) - @travel(scale) / 2.0 }

// How many pixels of the room's width don't fit in the frame.
fn Room.travel(self, scale: F64) -> F64 {
  @width * scale + 2.0 * @leeway(scale) + @left + side_margin - @frame.width
}

// How far across the room this is, from 0 to 1.
pub fn Room.share(self, x: F64) -> F64 { (x + @overhang) / (@width + 2.0 * @overhang) }

pub fn Room.after(self, start: Placement, motion: Motion) -> Placement {
  var moved = start
  moved.follow(motion, min_scale: @least, max_scale: @most)

  // Most mice have one wheel, so it goes sideways when there's nothing above or below. That
  // goes by the real floor, and not the headroom, since the view can scroll down to it.
  is_wheel = motion.pointer_count == 0 and motion.scale == 1.0
  if is_wheel and @depth * start.scale <= @frame.ceiling_to_floor() + 1.0 { moved.x += motion.dy }

  @confine(moved)
}

// Moves a point of the room to the middle, if it's out of view or close to the edge.
pub fn Room.showing(self, start: Placement, point: Point) -> Placement {
  var moved = start
  (x, y) = (start.x + point.x * start.scale, start.y + point.y * start.scale)
  if not (@left <= x <= @frame.width - side_margin) { moved.x += @frame.width / 2.0 - x }

  if not (side_margin <= y <= @frame.height - floor_height) { moved.y += @frame.height / 2.0 - y }
  @confine(moved)
}

// How far along the room the view is, from 0 to 1, or none if the whole width is in view.
pub fn Room.progress(self, placement: Placement) -> F64? {
  travel = @travel(placement.scale)
  if travel < 1.0 { none } else { (@start(placement.scale) - placement.x) / travel }
}

pub fn Room.at_progress(self, start: Placement, progress: F64) -> Placement {
  @confine(Placement { ..start, x: @start(start.scale) - progress * @travel(start.scale) })
}

// A view of a room, which stays at home until it's moved. It can jump, or glide.
pub type Lens { sought: Placement? = none, start: Placement = Placement {}, glided: F64 = 1.0 }

pub fn Lens.new() -> Lens { Lens {} }

pub fn Lens.at(goal: Placement) -> Lens { Lens { sought: goal } }

pub fn Lens.gliding(start: Placement, goal: Placement) -> Lens {
  Lens { sought: goal, start, glided: 0.0 }
}

pub fn Lens.goal(self, room: Room) -> Placement { room.confine(@sought else room.home()) }

pub fn Lens.is_gliding(self) -> Bool { @glided < 1.0 }

pub fn Lens.placement(self, room: Room) -> Placement {
  goal = @goal(room)
  if not @is_gliding() { return goal }
  left = (1.0 - @glided).powi(3)
  Placement {
    x: goal.x + (@start.x - goal.x) * left,
    y: goal.y + (@start.y - goal.y) * left,
    scale: goal.scale + (@start.scale - goal.scale) * left,
  }
}

pub fn Lens.advance(edit self, seconds: F64) { @glided = min(@glided + seconds / 0.45, 1.0) }
