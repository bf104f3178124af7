// The rewrite that's open in the editor, if there is one.
import ./keeping
import ./rewriting { Rewrite }
import ./spans { Span }
import ./versions

pub var rewrite: Rewrite? = none

pub live is_changed = @rewrite?.is_changed() else false

// The proofs about a rewrite are about its chapter, so that has to be the text that's saved.
tested claim if @rewrite is some(current) {
  keeping.chapter.text == Text.from_chars(current.chapter())
}

// `place` counts the chapter's characters.
pub fn begin(place: Span) {
  finish()
  @rewrite = Rewrite(keeping.chapter.text.char_list(), place)
}

// Each keystroke is saved, so there's no draft to lose.
pub fn set_draft(draft: Str) {
  if edit @rewrite is some(current) { current.set_draft(draft) }
  save()
}

pub fn revert() {
  if edit @rewrite is some(current) { current.revert() }
  save()
}

fn save() {
  if @rewrite is some(current) { versions.reword(current.chapter()) }
}

// All the typing in one sentence is one step to undo.
pub fn finish() {
  finished = @rewrite.take() else return
  if finished.is_changed() { versions.record_wording(finished.original_chapter()) }
}

pub fn forget() { @rewrite = none }
