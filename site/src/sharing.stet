// Sharing out the browser's room. It doesn't say how much is left, so the only way to find out
// whether something fits is to try saving it.
import json { Json }
import storage

import ./chapters { Chapter }
import ./drafting { Draft }
import ./slots

// Saves the chapter first, then the draft, and then the earlier chapters, from the newest. After
// the settings, their originals get what's left, in the same order.
pub fn share_room() {
  (current, typed, earlier) =
    (copy slots.chapter.value, copy slots.draft.value, copy slots.earlier.value)
  (last_saved, last_typed) = (slots.chapter.stored(), slots.draft.stored())
  slots.earlier.save([])
  if last_typed is some(last) { slots.draft.save_bare(last) }
  slots.chapter.save_bare(current)
  if slots.chapter.has_failed {
    slots.draft.save_whole(Draft {})
    slots.chapter.save_bare(current)
  }

  // If the chapter didn't fit, a reload opens the last that did, so that needs no second copy.
  has_fitted = not slots.chapter.has_failed
  reopened = if has_fitted { some(current) } else { last_saved }
  if not has_fitted and reopened is some(last) { slots.chapter.save_bare(last) }
  slots.draft.save_bare(typed)
  fitted = fit_texts(earlier.filter(other => reopened?.text != other.text))
  fit_setting(slots.similarity)
  fit_setting(slots.listed)

  if reopened is some(kept) {
    slots.chapter.save_whole(kept)
    if slots.chapter.has_failed { slots.chapter.save_bare(kept) }
  }

  if not has_fitted { slots.chapter.save_whole(current) }
  slots.draft.save_whole(typed)
  if slots.draft.has_failed { slots.draft.save_bare(typed) }
  saved = fit_originals(fitted)
  slots.earlier.save(
    earlier.map(other => if saved.has(other) or reopened == other { other } else { other.bare() }),
    wholes: earlier.filter(other => not saved.has(other)),
  )

  fit_setting(slots.skips_dialogue)
}

// A setting that's saved already keeps its room.
fn fit_setting<T: Json + Copy + Owned>(slot: storage.slot<T>) {
  if slot.has_failed { slot.set(slot.value) }
}

// Returns the chapters whose texts were saved. One that's too big mustn't take the older ones with
// it.
fn fit_texts(chapters: [Chapter]) -> List<Chapter> {
  var fitted = List<Chapter>()
  for other in chapters {
    fitted.push(other)
    slots.earlier.save(fitted.map(it => it.bare()))
    if slots.earlier.has_failed { _ = fitted.pop() }
  }

  fitted
}

// Returns the chapters as they were saved.
fn fit_originals(chapters: [Chapter]) -> List<Chapter> {
  var fitted = chapters.map(it => it.bare())
  for i, other in chapters {
    if other.changed_from is none { continue }
    fitted[i] = other
    slots.earlier.save(fitted)
    if slots.earlier.has_failed { fitted[i] = other.bare() }
  }

  fitted
}
