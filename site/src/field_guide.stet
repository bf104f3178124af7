// How to read the cave, and the list of abbreviations.
import browser
import widgets/combobox { MultiSelect, Option }

import ./abbreviations
import ./field_undo { ConfinedUndo }
import ./layout { Point, Ring }
import ./marks { Mark }
import ./paint/chalk
import ./paint/crystals
import ./paint/minerals
import ./settings

const sample_lengths = [3, 10, 20, 30, 40]

pub view FieldGuide() {
  <h2>"Segments"</h2>
  <p>
    "Each paragraph hangs as a strand, and each sentence is a segment of it, with one band for every word. "
    "Zoom in to read them."
  </p>
  <ul class="colors">
    for length in sample_lengths {
      tint = minerals.tint_of(length, false)
      <li style.border-color="hsl({tint.hue} {tint.saturation}% {tint.lightness}%)">
        "{length} words"
      </li>
    }
    <li class="in-run">"In a run"</li>
  </ul>
  <h2>"Chalk"</h2>
  <div class="chalk">
    <canvas width="120" height="100" aria-hidden="true" on.mount={paint_chalked(element)}></canvas>
    <p>
      "A sentence that you’ve changed has a dashed white line round it and a white pointer, whether or not it glows. "
      "In Text, the dashed line is under it. One that you’ve deleted is only listed in Changes."
    </p>
  </div>
  <h2>"Crystals"</h2>
  <p>
    "Punctuation grows a crystal and bends the strand. The longer the pause, the sharper the bend."
  </p>
  <ul class="crystals">
    for mark in Mark.all {
      <li>
        <canvas
          width="120"
          height="100"
          aria-hidden="true"
          on.mount={paint_specimen(element, mark)}
        ></canvas>
        {mark.label}
      </li>
    }
  </ul>
  <AbbreviationList/>
}

fn paint_specimen(canvas: HTMLCanvasElement, mark: Mark) {
  pen = canvas.get_context("2d") else return
  x = if mark is :stop | :exclamation { 60.0 } else { 40.0 }
  crystals.paint(pen, mark, Ring { center: Point { x, y: 54.0 }, radius: 10.0 }, 1.0, 13.5)
}

fn paint_chalked(canvas: HTMLCanvasElement) {
  pen = canvas.get_context("2d") else return
  rings = [(34.0, 7.0), (38.0, 25.0), (33.0, 43.0)].map(((x, y)) => Ring {
    center: Point { x, y },
    radius: 5.0,
  })

  pen.scale(2, 2)
  minerals.paint_body(pen, rings, minerals.tint_of(20, false))
  chalk.paint_mark(pen, rings, false)
}

view AbbreviationList() {
  live chosen = settings.listed.map(entry => Option { value: entry, label: entry })

  <h2>"Abbreviations"</h2>
  <p>"The period in one of these never ends a sentence, and nor does a decimal point."</p>
  <ConfinedUndo>
    <MultiSelect
      aria-label="Add an abbreviation"
      placeholder="Add one…"
      chosen={@chosen}
      options={[]}
      allows_custom={true}
      on.change={settings.set_listed(value.map(option => option.value))}
    />
  </ConfinedUndo>
  if settings.lacks_usual {
    <button class="ghost small" on.click={settings.restore_usual()}>
      "Restore the usual list"
    </button>
  }
}
