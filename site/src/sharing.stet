// Sharing out the browser's room. It doesn't say how much is left, so the only way to find out
// whether something fits is to try saving it.
import json { Json }
import storage

import ./chapters { Chapter }
import ./dialog_text { DialogText }
import ./slots

// Each thing gets the room that those before it have left.
pub fn share_room() {
  (chapter, typed) = (copy slots.chapter.value, copy slots.dialog_text.value)
  earlier = copy slots.earlier.value
  make_way()

  // The texts come first.
  has_fitted = fit_chapter_text(chapter)
  reopened = if has_fitted { some(chapter) } else { keep_last_chapter() }
  slots.dialog_text.save_bare(typed)
  shelved = fit_earlier_texts(earlier, reopened)

  fit_setting(slots.similarity)
  fit_setting(slots.listed)

  // Their originals follow, in the same order.
  if reopened is some(kept) { slots.chapter.save_what_fits(kept) }
  if not has_fitted { hold_chapter(chapter) }
  slots.dialog_text.save_what_fits(typed)
  saved = fit_earlier_originals(shelved)
  hold_earlier(earlier, saved, reopened)

  // The switch comes last, so that it never costs an original.
  fit_setting(slots.skips_dialogue)
}

// Frees the room of the earlier chapters, and of the copy's original. The text that was last saved
// from the dialog stays, in case what has been typed since doesn't fit.
fn make_way() {
  slots.earlier.save([])
  if slots.dialog_text.stored() is some(last) { slots.dialog_text.save_bare(last) }
}

// Returns false if it doesn't fit even in the room of the dialog's text.
fn fit_chapter_text(chapter: Chapter) -> Bool {
  slots.chapter.save_bare(chapter)
  if slots.chapter.has_failed {
    slots.dialog_text.save_whole(DialogText {})
    slots.chapter.save_bare(chapter)
  }

  not slots.chapter.has_failed
}

// If the chapter doesn't fit, a reload opens the last that did. So that one takes its turn.
fn keep_last_chapter() -> Chapter? {
  last = try slots.chapter.stored()
  slots.chapter.save_bare(last)
  last
}

// Returns those whose texts were saved, from the newest. One that's too big is passed over, and the
// one that a reload opens needs no second copy.
fn fit_earlier_texts(earlier: [Chapter], reopened: Chapter?) -> List<Chapter> {
  var fitted = List<Chapter>()
  for other in earlier {
    if reopened?.text == other.text { continue }
    fitted.push(other)
    slots.earlier.save(fitted.map(it => it.bare()))
    if slots.earlier.has_failed { _ = fitted.pop() }
  }

  fitted
}

// A setting that's saved already keeps its room.
fn fit_setting<T: Json + Copy + Owned>(slot: storage.slot<T>) {
  if slot.has_failed { slot.set(slot.value) }
}

// Returns the chapters as they were saved, whole or bare.
fn fit_earlier_originals(shelved: [Chapter]) -> List<Chapter> {
  var fitted = shelved.map(it => it.bare())
  for i, other in shelved {
    if other.changed_from is none { continue }
    fitted[i] = other
    slots.earlier.save(fitted)
    if slots.earlier.has_failed { fitted[i] = other.bare() }
  }

  fitted
}

// This save is bound to fail. That leaves what's stored alone, and has the slot hold the chapter
// until a reload.
fn hold_chapter(chapter: Chapter) { slots.chapter.save_whole(chapter) }

// The same for the whole list, if any text was left out of `saved`. The chapter that a reload opens
// has its original in the chapter's slot, so it isn't counted here as having lost it.
fn hold_earlier(earlier: [Chapter], saved: [Chapter], reopened: Chapter?) {
  slots.earlier.save(
    earlier.map(other => if saved.has(other) or reopened == other { other } else { other.bare() }),
    wholes: earlier.filter(other => not saved.has(other)),
  )
}
