// The cave as it's on show: where its segments hang, and how far they've grown.
import ./arrivals
import ./cave { Cave }
import ./chart as charts
import ./growth
import ./layout as layouts
import ./manuscript
import ./motion

// This follows the manuscript's cave, and always changes together with `grown`.
pub var cave = Frozen.of(Cave {})
pub var grown = List<F64>()
var arrivals_seen = 0

pub live layout = Frozen.of(layouts.hang(@cave))
pub live chart = charts.of(@cave)
pub live is_growing = not growth.is_complete(@grown, @cave)

task follow_manuscript {
  restart on manuscript.cave, arrivals.count

  if @arrivals_seen != arrivals.count { clear() }
  @grown = if motion.is_reduced() {
    growth.complete(manuscript.cave)
  } else {
    growth.carry_over(@grown, @cave, manuscript.cave)
  }

  @cave = manuscript.cave
}

fn clear() {
  @arrivals_seen = arrivals.count
  @cave = Frozen.of(Cave {})
  @grown = []
}

task grow {
  run while @is_growing

  var clock = await motion.start()
  loop {
    seconds = await clock.tick()
    growth.advance(edit @grown, @cave, seconds)
  }
}
