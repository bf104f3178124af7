// The canvas that shows the cave.
import browser

import ./camera { Frame }
import ./layout as layouts
import ./manuscript
import ./paint/picture
import ./scene { Viewpoint }

var frame = Frame { width: 900.0, height: 600.0 }

live layout = layouts.hang(manuscript.cave)
live viewpoint = Viewpoint { frame: @frame, cave: camera.home(@layout, @frame) }
live pieces = scene.pieces(@layout, @viewpoint)

fn watch_size(canvas: HTMLCanvasElement) {
  ResizeObserver(_ => @frame = Frame {
    width: F64(canvas.client_width),
    height: F64(canvas.client_height),
  }).observe(canvas)
}

// Gives the canvas one pixel for each of the screen's, and returns a pen that counts in CSS pixels.
fn sharp_pen(canvas: HTMLCanvasElement) -> CanvasRenderingContext2D? {
  ratio = window.device_pixel_ratio
  (width, height) = ((@frame.width * ratio).round(), (@frame.height * ratio).round())
  if F64(canvas.width) != width { canvas.width = width }
  if F64(canvas.height) != height { canvas.height = height }
  pen = try canvas.get_context("2d")
  pen.set_transform(ratio, 0, 0, ratio, 0, 0)
  pen
}

pub view Stage() {
  task repaint {
    restart on @pieces, @viewpoint

    await next_draw()
    canvas = document.element("canvas#cave")
    picture.paint(sharp_pen(canvas) else return, manuscript.cave, @pieces, @viewpoint)
  }

  <section class="stage" aria-label="The cave">
    <canvas
      id="cave"
      role="img"
      aria-label="A cave of {manuscript.cave.strands.size.with_noun("strand", "strands")}"
      on.mount={watch_size(element)}
    ></canvas>
  </section>
}
