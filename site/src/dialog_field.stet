// What's in the dialog's field. The rest of the page reads and changes it only through here.
import ./dialog_text { DialogText }
import ./keeping

pub var is_open = false

// An untouched copy of the chapter isn't saved, since it would be out of date by the next time.
var untouched = DialogText {}

pub live contents = if keeping.dialog_text.text.is_empty() {
  @untouched
} else {
  keeping.dialog_text
}

// What the field has last held since the dialog opened, not counting an empty text.
var last_held = DialogText {}

// Another tab can fill the field too, so this isn't left to `set`.
task follow_contents {
  run while @is_open
  restart on @contents

  if not @contents.text.is_empty() { @last_held = @contents }
}

pub fn open() {
  keeping.catch_up()
  @is_open = true
}

pub fn close() {
  @untouched = DialogText {}
  @last_held = DialogText {}
  @is_open = false
}

pub fn retype(text: Str) { set(@contents.retyped(text, @last_held)) }

pub fn copy_chapter() { set(DialogText.copy_of(keeping.chapter)) }

pub fn clear() { set(DialogText {}) }

fn set(next: DialogText) {
  @untouched = if next.is_untouched_copy() { next } else { DialogText {} }
  keeping.set_dialog_text(if next.is_untouched_copy() { DialogText {} } else { next })
}

// For when the chapter's original has gone from `was` to `now`. A copy that's waiting here mustn't
// list what has been carried over since.
pub fn follow_original(was: Str, now: Str) {
  next = keeping.dialog_text.following(was, now)
  if next != keeping.dialog_text { keeping.set_dialog_text(next) }
}
