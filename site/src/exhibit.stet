// The cave as it's on show: how far it has grown, and where it's seen from.
import ./camera { Frame }
import ./cave { Cave }
import ./growth
import ./layout as layouts
import ./manuscript
import ./motion
import ./scene { Viewpoint }

pub var frame = Frame { width: 900.0, height: 600.0 }

// This follows the manuscript's cave, and always changes together with `grown`.
pub var cave = Cave {}
var grown = List<F64>()
var arrivals_seen = 0

live layout = layouts.hang(@cave)
pub live is_growing = not growth.is_complete(@grown, @cave)
pub live viewpoint = Viewpoint { frame: @frame, cave: camera.home(@layout, @frame) }
pub live pieces = scene.pieces(@layout, @grown, @viewpoint)

pub fn resize(frame: Frame) { @frame = frame }

task follow_manuscript {
  restart on manuscript.cave, manuscript.arrivals

  if @arrivals_seen != manuscript.arrivals { clear() }
  @grown = if motion.is_reduced() {
    growth.complete(manuscript.cave)
  } else {
    growth.carry_over(@grown, @cave, manuscript.cave)
  }

  @cave = manuscript.cave
}

fn clear() {
  @arrivals_seen = manuscript.arrivals
  @cave = Cave {}
  @grown = []
}

task grow {
  run while @is_growing

  var clock = await motion.start()
  loop {
    seconds = await clock.tick()
    growth.advance(edit @grown, @cave, seconds)
  }
}
