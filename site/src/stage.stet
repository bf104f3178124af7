// The canvas that shows the cave, and the ways to move round it.
import browser
import icons { Icon }
import extra/gestures
import extra/zoomable/buttons { Buttons }

import ./cave { Segment }
import ./editing
import ./editor
import ./exhibit
import ./layout { Point }
import ./manuscript
import ./measures { Frame }
import ./paint/picture
import ./report
import ./scene
import ./viewing

const walk_steps = 1000

var pointers = gestures.Pointers.new()

// Where a mouse is resting. It's none during a drag.
var pointer: Point? = none

live pointed = if @pointer is some(point) { scene.segment_at(viewing.pieces, point) } else { none }

live accents = picture.Accents {
  runs: manuscript.runs,
  changed: manuscript.changed,
  chosen: manuscript.chosen,
  pointed: @pointed,
}

fn frame_of(canvas: HTMLCanvasElement) -> Frame {
  Frame { width: F64(canvas.client_width), height: F64(canvas.client_height) }
}

// Gives the canvas one pixel for each of the screen's, and returns a pen that counts in CSS pixels.
fn sharp_pen(canvas: HTMLCanvasElement) -> CanvasRenderingContext2D? {
  ratio = window.device_pixel_ratio
  (width, height) = ((viewing.frame.width * ratio).round(), (viewing.frame.height * ratio).round())
  if F64(canvas.width) != width { canvas.width = width }
  if F64(canvas.height) != height { canvas.height = height }
  pen = try canvas.get_context("2d")
  pen.set_transform(ratio, 0, 0, ratio, 0, 0)
  pen
}

fn move(event: PointerEvent) {
  if @pointers.move(event) is some(motion) { viewing.drag(motion) }
  is_resting = @pointers.count() == 0 and not event.touch
  @pointer = if is_resting { Point { x: event.x, y: event.y } } else { none }
}

fn lift(event: PointerEvent) {
  if not @pointers.lift(event) { return }

  // The label would hide the piece as it regrows.
  @pointer = none
  match scene.segment_at(viewing.pieces, Point { x: event.x, y: event.y }) {
    // On a phone, taking the focus would put the keyboard over the cave.
    some(segment) if event.touch => editor.choose(segment)
    some(segment) => editor.open(segment)
    none => editing.finish()
  }
}

fn press(event: KeyEvent) {
  if event.key == "Enter" {
    editor.open(viewing.pieces.first()?.segment else return)
  } else {
    viewing.step(gestures.key(event, viewing.frame.width, viewing.frame.height) else return)
  }

  event.prevent_default()
}

action save_picture() {
  skip if running

  image = await document.element("canvas#cave").blob("image/png") else return
  Files.download(File([image], "sentence-cave.png", type: "image/png"))
}

pub view Stage() {
  task repaint {
    restart on viewing.pieces, viewing.viewpoint, @accents, exhibit.cave

    await next_draw()
    pen = sharp_pen(document.element("canvas#cave")) else return
    picture.paint(pen, exhibit.cave, viewing.pieces, viewing.viewpoint, @accents)
  }

  <section class="stage" aria-label="The cave">
    <canvas
      id="cave"
      role="img"
      tabindex="0"
      class.pointing={@pointed is not none}
      aria-busy={exhibit.is_growing}
      aria-label={report.picture(exhibit.cave, viewing.is_chart)}
      on.mount={ResizeObserver(_ => viewing.resize(frame_of(element))).observe(element)}
      on.pointerdown={if event.button == 0 { @pointers.press(event) }}
      on.pointermove={move(event)}
      on.pointerup={lift(event)}
      on.pointercancel={@pointers.cancel(event)}
      on.pointerleave={@pointer = none}
      on.wheel.prevent={viewing.drag(gestures.wheel(event))}
      on.keydown={press(event)}
    ></canvas>
    if exhibit.cave.segments.is_empty() {
      <p class="bare">"The ceiling is bare. Paste a chapter, and watch it grow."</p>
    }
    if @pointer is some(point) and @pointed is some(index) {
      <Label segment={exhibit.cave.segments[index]} point={point}/>
    }
    <button
      class="snapshot ghost icon small"
      aria-label="Save a picture"
      data-tip="Save a picture"
      on.click={save_picture()}
    >
      <Icon name={icons.camera}/>
    </button>
    <Footer/>
    <Buttons
      can_zoom_in={viewing.can_zoom_in}
      can_zoom_out={viewing.can_zoom_out}
      on.zoom={viewing.zoom(value)}
    />
  </section>
}

// The label opens toward the middle of the frame, so that it's never cut off.
view Label(segment: Segment, point: Point) {
  <div
    class="label"
    class.leftward={point.x > viewing.frame.width / 2.0}
    class.upward={point.y > viewing.frame.height / 2.0}
    style.left="{point.x}px"
    style.top="{point.y}px"
  >
    <b>{report.word_count(segment.length())}</b>
    <p>{segment.sentence.text}</p>
  </div>
}

view Footer() {
  <footer>
    <button on.click={viewing.toggle_chart()}>
      if viewing.is_chart {
        <Icon name={icons.gem}/>"Back to the cave"
      } else {
        <Icon name={icons.chart_column}/>"Straighten"
      }
    </button>
    if viewing.progress is some(progress) {
      <Walkway progress={progress}/>
    } else if viewing.is_chart {
      <p class="hint">"Each bar is a sentence, notched where it pauses."</p>
    } else {
      <p class="hint">"Each strand is a paragraph. Click a piece to rewrite its sentence."</p>
    }
  </footer>
}

// The slider has an ember for each run and a tick for each change, so that those out of view can be
// found.
view Walkway(progress: F64) {
  <div class="walkway">
    for i, place in viewing.run_places key i {
      <span class="ember" style.left="{(100.0 * place).round()}%"></span>
    }
    for i, place in viewing.change_places key i {
      <span class="chalk" style.left="{(100.0 * place).round()}%"></span>
    }
    <input
      type="range"
      aria-label="Walk through the chapter"
      min="0"
      max={walk_steps}
      value={(progress * F64(walk_steps)).round().to_int_clamped()}
      on.input={viewing.walk(F64(value) / F64(walk_steps))}
    />
  </div>
}
