// The chapter as prose, lit where the cave is.
import ./cave { Strand }
import ./editor
import ./manuscript
import ./runs

pub view Reader() {
  task follow_choice {
    restart on manuscript.chosen.from, manuscript.chosen.size() > 0

    if manuscript.chosen.size() == 0 { return }
    first = manuscript.chosen.from
    Window.reveal_row("leaf", "{manuscript.cave.segments[first].strand}")
    await next_draw()
    Window.scroll_into_view("sentence-{first}")
  }

  for number, strand in manuscript.cave.strands key number row_height 150 {
    <Paragraph number={number} strand={strand}/>
  }
}

view Paragraph(number: Int, strand: Strand) {
  <p class="paragraph">
    <span class="paragraph-number">{number + 1}</span>
    for index in strand.segments.from..strand.segments.to {
      segment = manuscript.cave.segments.get(index) else continue
      <span
        id="sentence-{index}"
        class="sentence"
        class.glowing={runs.holding(manuscript.runs, index) is not none}
        class.changed={manuscript.changed.has(index)}
        class.chosen={manuscript.chosen.has(index)}
        role="button"
        tabindex="0"
        on.click={editor.open(index)}
        on.keydown.enter.prevent={editor.open(index)}
        on.keydown.space.prevent={editor.open(index)}
      >
        {segment.sentence.text}
      </span>
      " "
    }
  </p>
}
