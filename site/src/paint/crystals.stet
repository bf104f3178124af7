// The crystal that each mark of punctuation grows.
import browser
import math { pi }

import ../layout { Point, Ring }
import ../marks { Mark }

const upward_tilt = 0.45
const shade = "rgb(20 24 70 / 0.35)"

// A fan of shards. Its `length` is in words, and `spread` is the angle between two shards.
data Cluster { shards: Int, length: F64, spread: F64, color: Text }

table cluster_for(mark: Mark) -> Cluster {
  :comma       => Cluster { shards: 1, length: 2.2, spread: 0.0, color: "#d9f6ff" }
  :semicolon   => Cluster { shards: 2, length: 3.0, spread: 0.7, color: "#8dffc4" }
  :dash        => Cluster { shards: 1, length: 4.6, spread: 0.0, color: "#7fd4ff" }
  :bracket     => Cluster { shards: 2, length: 2.0, spread: 1.5, color: "#d8ff8a" }
  :ellipsis    => Cluster { shards: 3, length: 2.2, spread: 0.9, color: "#c9c3ff" }
  :stop        => Cluster { shards: 0, length: 0.0, spread: 0.0, color: "#eef4ff" }
  :question    => Cluster { shards: 4, length: 3.2, spread: 0.55, color: "#e79bff" }
  :exclamation => Cluster { shards: 7, length: 3.2, spread: 2.0 * pi / 7.0, color: "#ff7f9f" }
}

// `side` is -1 to point left or 1 to point right, and `unit` is the pixels to a word.
pub fn paint(pen: CanvasRenderingContext2D, mark: Mark, ring: Ring, side: F64, unit: F64) {
  cluster = cluster_for(mark)
  if mark == :stop {
    paint_bead(pen, ring.center, ring.radius * 0.55 + unit * 0.45, cluster.color)
  }

  for shard in 0..cluster.shards {
    angle = (F64(shard) - F64(cluster.shards - 1) / 2.0) * cluster.spread - upward_tilt
    length = cluster.length * unit * (if shard % 2 == 1 { 0.72 } else { 1.0 })
    along = Point { x: side * angle.cos(), y: angle.sin() }
    paint_shard(pen, ring.center, along, length + ring.radius * 0.7, unit * 0.5, cluster.color)
  }
}

fn paint_shard(
  pen: CanvasRenderingContext2D,
  root: Point,
  along: Point,
  length: F64,
  half_width: F64,
  color: Str,
) {
  across = Point { x: -along.y, y: along.x } * half_width
  (shoulder, tip) = (root + along * (length * 0.7), root + along * length)
  paint_facet(
    pen,
    [root + across * 0.5, shoulder + across, tip, shoulder - across, root - across * 0.5],
    color,
  )
  paint_facet(pen, [root + across * 0.5, shoulder + across, tip, root], shade)
}

fn paint_bead(pen: CanvasRenderingContext2D, center: Point, size: F64, color: Str) {
  (across, down) = (Point { x: size }, Point { y: size * 1.15 })
  paint_facet(pen, [center - down, center + across, center + down, center - across], color)
  paint_facet(pen, [center - down, center + across, center + down], shade)
}

fn paint_facet(pen: CanvasRenderingContext2D, corners: [Point], color: Str) {
  pen.begin_path()
  for corner in corners { pen.line_to(corner.x, corner.y) }
  pen.fill_style = color
  pen.fill()
}
