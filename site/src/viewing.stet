// Where the cave is seen from, and what that puts on the screen.
import extra/gestures { Motion, Placement }

import ./camera { Frame, Lens }
import ./exhibit
import ./manuscript
import ./motion as timing
import ./scene { Viewpoint }

pub var frame = Frame { width: 900.0, height: 600.0 }
var lens = Lens()

live room = camera.room_of(exhibit.layout, @frame)
live placement = @lens.placement(@room)
pub live viewpoint = Viewpoint { frame: @frame, cave: @placement }
pub live pieces = scene.pieces(exhibit.layout, exhibit.grown, @viewpoint)
pub live progress = @room.progress(@placement)
pub live can_zoom_in = @lens.goal(@room).scale < @room.most
pub live can_zoom_out = @lens.goal(@room).scale > @room.least

// A view that showed the cave at its first size is fitted to the new frame.
pub fn resize(frame: Frame) {
  if @lens.goal(@room) == @room.home() { @lens = Lens() }
  @frame = frame
}

pub fn drag(motion: Motion) { @lens.jump(@room.after(@placement, motion)) }

pub fn walk(progress: F64) { @lens.jump(@room.at_progress(@placement, progress)) }

pub fn step(motion: Motion) { glide(@room.after(@lens.goal(@room), motion)) }

pub fn zoom(scale: F64) {
  motion = Motion { x: @frame.width / 2.0, y: camera.ceiling_height, scale }
  glide(with_choice_in_view(@room.after(@lens.goal(@room), motion)))
}

fn with_choice_in_view(wanted: Placement) -> Placement {
  if manuscript.chosen.size() == 0 { return wanted }
  rings = exhibit.layout.rings.get(manuscript.chosen.from) else return wanted
  @room.showing(wanted, rings[rings.size / 2].center)
}

fn glide(goal: Placement) {
  if timing.is_reduced() { @lens.jump(goal) } else { @lens.glide(@room, goal) }
}

task keep_gliding {
  run while @lens.is_gliding()

  var clock = await timing.start()
  loop {
    seconds = await clock.tick()
    @lens.advance(seconds)
  }
}

task go_home {
  restart on manuscript.arrivals

  @lens = Lens()
}

// This also pins the view, which would otherwise be refitted as the sentence grew.
task follow_choice {
  restart on manuscript.chosen.from, manuscript.rewrite is none

  if manuscript.rewrite is not none { glide(with_choice_in_view(@lens.goal(@room))) }
}
