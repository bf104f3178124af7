// The writer's work, which is saved as it changes. The room is shared out again when something
// doesn't fit, and when something that didn't may fit now.
import ./chapters { Chapter }
import ./dialog_text { DialogText }
import ./sharing { share_room }
import ./slots

pub live chapter = slots.chapter.value
pub live dialog_text = slots.dialog_text.value
pub live shelved = slots.earlier.value

pub live is_shelf_saved = not slots.earlier.has_failed
pub live is_original_dropped = slots.chapter.is_original_dropped

pub live is_any_original_dropped =
  @is_original_dropped or slots.dialog_text.is_original_dropped or slots.earlier.is_original_dropped

pub fn edit_chapter(chapter: Chapter) {
  was_unsaved = slots.chapter.has_failed
  slots.chapter.save_edit(chapter)
  frees_room = chapter.changed_from is none and @is_any_original_dropped
  if was_unsaved or frees_room or slots.chapter.has_failed { share_room() }
}

pub fn replace_chapter(chapter: Chapter, shelved: [Chapter]) {
  slots.chapter.save_whole(chapter)
  slots.earlier.save(shelved)
  if is_any_unsaved() { share_room() }
}

pub fn set_dialog_text(typed: DialogText) {
  slots.dialog_text.save_edit(typed)
  if slots.dialog_text.has_failed or (typed.text.is_empty() and is_any_unsaved()) { share_room() }
}

fn is_any_unsaved() -> Bool {
  slots.chapter.has_failed
    or slots.dialog_text.has_failed
    or slots.earlier.has_failed
    or @is_any_original_dropped
}

// A tab that the browser has put to sleep misses what the others save.
pub fn catch_up() {
  slots.chapter.catch_up()
  slots.dialog_text.catch_up()
  slots.earlier.catch_up()
}
