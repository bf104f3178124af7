// All that's worked out from the writer's chapter. Nothing here changes it.
import ./abbreviations { Abbreviations }
import ./cave as caves
import ./changes as change_finder
import ./dialogue
import ./editing
import ./grouping { Reading }
import ./keeping
import ./report
import ./settings
import ./spans { Span }

pub live text = keeping.chapter.text
pub live original = Text(keeping.chapter.original())

pub live listed = Abbreviations(settings.listed)

// Freezing it lets the rest of the page share it, where otherwise it would be copied for each
// frame.
pub live cave = Frozen.of(caves.grow(editing.rewrite?.preview() else @text.char_list(), @listed))
pub live runs = dialogue.runs_in(@text, @cave, settings.similarity, settings.skips_dialogue)

live original_reading = read(@original)

// The cave has every character in the same place as the text, even while a sentence is half typed.
pub live changes = if @text == @original {
  []
} else {
  change_finder.list(@original_reading, Reading { chars: @text.char_list(), cave: @cave })
}

// The segments that are in a change.
pub live changed = change_finder.segments_of(@changes)

// With no changes, there's no need to grow the chapter twice.
live original_cave = if @text == @original { @cave } else { @original_reading.cave }

pub live original_glow = report.glow(
  @original_cave,
  dialogue.runs_in(@original, @original_cave, settings.similarity, settings.skips_dialogue),
)

fn read(text: Str) -> Reading {
  chars = text.char_list()
  Reading { cave: Frozen.of(caves.grow(chars, @listed)), chars }
}

// The segments that are being rewritten, if any.
pub live chosen = editing.rewrite?.segments(@cave) else Span { from: 0, to: 0 }

pub live draft_runs_on = editing.rewrite?.runs_on(@cave, @listed) else false
