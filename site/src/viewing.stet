// Where the cave is seen from, how straight it is, and what that puts on the screen.
import math
import extra/gestures { Motion, Placement }

import ./arrivals
import ./camera { Lens }
import ./editing
import ./exhibit
import ./layout { Point }
import ./manuscript
import ./measures { Frame, ceiling_height }
import ./motion as timing
import ./scene { Viewpoint }

const seconds_to_straighten = 1.2

pub var frame = Frame { width: 900.0, height: 600.0 }
pub var is_chart = false

// How far the change from cave to chart has got, from 0 to 1.
var straightened = 0.0
var cave_lens = Lens()
var chart_lens = Lens()

live cave_room = camera.room_of(exhibit.layout, @frame)
live chart_room = exhibit.chart.room(@frame)

// Gestures go to whichever of the two is on show.
live room = if @is_chart { @chart_room } else { @cave_room }
live lens = if @is_chart { @chart_lens } else { @cave_lens }
live placement = @lens.placement(@room)
live goal = @lens.goal(@room)

live cave_placement = @cave_lens.placement(@cave_room)
live stretch = camera.stretch_at(exhibit.layout, @frame, @cave_placement.scale)

live drawn = if @stretch == layout.Stretch {} {
  exhibit.layout
} else {
  Frozen.of(layout.hang(exhibit.cave, stretch: @stretch))
}

pub live viewpoint = Viewpoint {
  frame: @frame,
  cave: @cave_placement,
  stretch: @stretch,
  plot: exhibit.chart.plot(@frame, @chart_lens.placement(@chart_room)),
  straightness: (1.0 - (@straightened * math.pi).cos()) / 2.0,
}

pub live pieces = scene.pieces(@drawn, exhibit.chart, exhibit.grown, @viewpoint)
pub live progress = @room.progress(@placement)

// How far along the room each run begins, from 0 to 1.
pub live run_places =
  manuscript.runs.filter_map(run => middle_of(run.from).map(it => @room.share(it.x)))

// A deleted sentence counts as being where the next one is, or the last.
pub live change_places = manuscript.changes.filter_map(change => {
  (middle_of(change.segments.from) else middle_of(max(change.segments.from - 1, 0))).map(
    it => @room.share(it.x)
  )
})

pub live can_zoom_in = @goal.scale < @room.most
pub live can_zoom_out = @goal.scale > @room.least

// A view that hasn't been moved is fitted to the new frame.
pub fn resize(frame: Frame) {
  if @cave_lens.goal(@cave_room) == @cave_room.home() { @cave_lens = Lens() }
  if @chart_lens.goal(@chart_room) == @chart_room.home() { @chart_lens = Lens() }
  @frame = frame
}

pub fn drag(motion: Motion) { jump(@room.after(@placement, motion)) }

pub fn walk(progress: F64) { jump(@room.at_progress(@placement, progress)) }

pub fn step(motion: Motion) { glide(@room.after(@goal, motion)) }

pub fn zoom(scale: F64) {
  motion = Motion { x: @frame.width / 2.0, y: ceiling_height, scale }
  glide(with_choice_in_view(@room.after(@goal, motion)))
}

// The other view opens on the same part of the chapter.
pub fn toggle_chart() {
  along = @progress
  @is_chart = not @is_chart
  if along is some(share) { walk(share) }
  if manuscript.chosen.size() > 0 { jump(with_choice_in_view(@goal)) }
  if timing.is_reduced() { @straightened = @fully_straightened }
}

fn with_choice_in_view(wanted: Placement) -> Placement {
  if manuscript.chosen.size() == 0 { return wanted }
  @room.showing(wanted, middle_of(manuscript.chosen.from) else return wanted)
}

fn middle_of(segment: Size) -> Point? {
  if @is_chart { return Point { x: try exhibit.chart.middles.get(segment) } }
  rings = try exhibit.layout.rings.get(segment)
  rings[rings.size / 2].center
}

fn jump(to: Placement) { set_lens(Lens.at(to)) }

fn glide(to: Placement) {
  if timing.is_reduced() { jump(to) } else { set_lens(Lens.gliding(@placement, to)) }
}

fn set_lens(next: Lens) {
  if @is_chart { @chart_lens = next } else { @cave_lens = next }
}

live fully_straightened = if @is_chart { 1.0 } else { 0.0 }

task keep_moving {
  run while @cave_lens.is_gliding()
    or @chart_lens.is_gliding()
    or @straightened != @fully_straightened

  var clock = await timing.start()
  loop {
    seconds = await clock.tick()
    @cave_lens.advance(seconds)
    @chart_lens.advance(seconds)
    change = seconds / seconds_to_straighten
    @straightened = @fully_straightened.clamp(@straightened - change, @straightened + change)
  }
}

task go_home {
  restart on arrivals.count

  @cave_lens = Lens()
  @chart_lens = Lens()
}

// This also pins the view, which would otherwise be refitted as the sentence grew.
task follow_choice {
  restart on manuscript.chosen.from, editing.rewrite is none

  if editing.rewrite is not none { glide(with_choice_in_view(@goal)) }
}
