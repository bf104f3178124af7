// What the writer does with edits that have been made: undoing and redoing them, putting one back,
// and carrying them over.
import ./changes { Change }
import ./chapters { Chapter }
import ./differences
import ./editing
import ./keeping
import ./manuscript
import ./offer
import ./versions

pub live can_undo = versions.can_step_back or editing.is_changed
pub live can_redo = versions.can_step_forward and not editing.is_changed

pub fn undo() {
  keeping.catch_up()
  editing.finish()
  versions.step_back()
}

pub fn redo() {
  keeping.catch_up()
  editing.finish()
  versions.step_forward()
}

pub fn put_back(change: Change) {
  keeping.catch_up()
  if not manuscript.changes.has(change) { return }
  restored =
    differences.put_back(manuscript.original.char_list(), manuscript.text.char_list(), change.place)
  editing.finish()
  versions.revise(Chapter(Text.from_chars(restored), manuscript.original))
}

pub fn carry_over() {
  seen = copy manuscript.text
  keeping.catch_up()
  if manuscript.text != seen or manuscript.text == manuscript.original { return }
  editing.finish()
  versions.revise(Chapter { text: manuscript.text })
}

// When another tab saves, Undo, the offer or the next keystroke here would erase its work.
pub fn forget_edits() {
  versions.forget()
  editing.forget()
  offer.withdraw()
}
