// Where a sentence is rewritten. The cave follows every keystroke.
import icons { Icon }

import ./editing
import ./field_undo { TextArea }
import ./manuscript
import ./report
import ./rewriting { Rewrite }
import ./spans { Span }

// Starts on this segment, and as many after it as make up `count`. The focus stays where it is.
pub fn choose(segment: Int, count: Int = 1) {
  first = manuscript.cave.segments.get(segment) else return
  last = manuscript.cave.segments.get(segment + count - 1) else return
  editing.begin(Span { from: first.place.from, to: last.place.to })
}

pub fn open(segment: Int, count: Int = 1) {
  choose(segment, count: count)
  Window.focus("draft")
}

// The focus would be lost with the editor, so it goes to the cave.
fn close() {
  editing.finish()
  Window.focus("cave")
}

pub view Editor(rewrite: Rewrite) {
  live chosen = manuscript.chosen
  live count = manuscript.cave.segments.size

  <section class="editor" aria-label="Editor" on.keydown.escape={close()}>
    <header>
      <h2>{report.heading(manuscript.cave, @chosen)}</h2>
      <button
        class="ghost icon small"
        aria-label="Previous sentence"
        disabled={@chosen.from == 0}
        on.click={open(@chosen.from - 1)}
      >
        <Icon name={icons.chevron_left}/>
      </button>
      <button
        class="ghost icon small"
        aria-label="Next sentence"
        disabled={@chosen.to >= @count}
        on.click={open(@chosen.to)}
      >
        <Icon name={icons.chevron_right}/>
      </button>
    </header>
    // The key tells apart two sentences that have the same text.
    <TextArea
      key={rewrite.start()}
      id="draft"
      class="draft"
      aria-label="Sentence"
      text={rewrite.draft}
      on.input={editing.set_draft(value)}
      on.keydown.enter.prevent={close()}
    />
    <footer>
      <p role="status">
        if manuscript.draft_runs_on {
          "As it stands, this will run on into the next sentence."
        } else {
          {report.verdict(manuscript.cave, manuscript.runs, @chosen)}
        }
      </p>
      if rewrite.is_changed() {
        <button
          class="ghost small"
          on.click={
            editing.revert()
            Window.focus("draft")
          }
        >
          "Revert"
        </button>
      }
      <button class="small" on.click={close()}>"Done"</button>
    </footer>
  </section>
}
