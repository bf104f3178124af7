// The canvas that shows the cave.
import browser

import ./camera { Frame }
import ./exhibit
import ./manuscript
import ./paint/picture

fn watch_size(canvas: HTMLCanvasElement) {
  ResizeObserver(_ => exhibit.resize(frame_of(canvas))).observe(canvas)
}

fn frame_of(canvas: HTMLCanvasElement) -> Frame {
  Frame { width: F64(canvas.client_width), height: F64(canvas.client_height) }
}

// Gives the canvas one pixel for each of the screen's, and returns a pen that counts in CSS pixels.
fn sharp_pen(canvas: HTMLCanvasElement) -> CanvasRenderingContext2D? {
  ratio = window.device_pixel_ratio
  (width, height) = ((exhibit.frame.width * ratio).round(), (exhibit.frame.height * ratio).round())
  if F64(canvas.width) != width { canvas.width = width }
  if F64(canvas.height) != height { canvas.height = height }
  pen = try canvas.get_context("2d")
  pen.set_transform(ratio, 0, 0, ratio, 0, 0)
  pen
}

pub view Stage() {
  live accents = picture.Accents { runs: manuscript.runs, chosen: manuscript.chosen }

  task repaint {
    restart on exhibit.pieces, exhibit.viewpoint, @accents

    await next_draw()
    canvas = document.element("canvas#cave")
    picture.paint(
      sharp_pen(canvas) else return,
      exhibit.cave,
      exhibit.pieces,
      exhibit.viewpoint,
      @accents,
    )
  }

  <section class="stage" aria-label="The cave">
    <canvas
      id="cave"
      role="img"
      tabindex="0"
      aria-busy={exhibit.is_growing}
      aria-label="A cave of {exhibit.cave.strands.size.with_noun("strand", "strands")}"
      on.mount={watch_size(element)}
    ></canvas>
  </section>
}
