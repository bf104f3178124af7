// What the writer has chosen. It's kept for the next visit.
import ./abbreviations
import ./runs { PatternMatch, Similarity, Slack }
import ./sharing { share_room }
import ./slots { Listed }

pub live similarity = slots.similarity.value
pub live skips_dialogue = slots.skips_dialogue.value
pub live listed = slots.listed.value.entries
pub live lacks_usual = abbreviations.restored(@listed) != @listed

pub fn set_slack(slack: Slack) { save_similarity(Similarity { ..@similarity, slack }) }

pub fn set_pattern(pattern: PatternMatch) { save_similarity(Similarity { ..@similarity, pattern }) }

// Making room for this could cost an original, and the switch mustn't change the list of changes.
pub fn set_skips_dialogue(skips: Bool) { slots.skips_dialogue.set(skips) }

pub fn restore_usual() { save_listed(abbreviations.restored(@listed)) }

pub fn set_listed(typed: [Text]) { save_listed(abbreviations.tidy(typed)) }

fn save_similarity(similarity: Similarity) {
  slots.similarity.set(similarity)
  if slots.similarity.has_failed { share_room() }
}

fn save_listed(entries: [Text]) {
  slots.listed.set(Listed { entries })
  if slots.listed.has_failed { share_room() }
}
