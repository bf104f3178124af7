// What the writer has chosen. It's kept for the next visit.
import json { Json }
import storage

import ./abbreviations
import ./keeping
import ./runs { PatternMatch, Similarity, Slack }

data Listed { entries: List<Text> }
Listed is Json

live saved_similarity = storage.slot("similarity", Similarity {})
live saved_skipping = storage.slot("skips_dialogue", false)
live saved_abbreviations = storage.slot("abbreviations", Listed { entries: abbreviations.usual })

pub live similarity = @saved_similarity.value
pub live skips_dialogue = @saved_skipping.value
pub live listed = @saved_abbreviations.value.entries
pub live lacks_usual = abbreviations.restored(@listed) != @listed

pub fn set_slack(slack: Slack) { save_similarity(Similarity { ..@similarity, slack }) }

pub fn set_pattern(pattern: PatternMatch) { save_similarity(Similarity { ..@similarity, pattern }) }

// Making room for this could cost an original, and the switch mustn't change the list of changes.
pub fn set_skips_dialogue(skips: Bool) { @saved_skipping.set(skips) }

pub fn restore_usual() { save_listed(abbreviations.restored(@listed)) }

pub fn set_listed(typed: [Text]) { save_listed(abbreviations.tidy(typed)) }

fn save_similarity(similarity: Similarity) {
  @saved_similarity.set(similarity)
  if @saved_similarity.has_failed { keeping.share_room() }
}

fn save_listed(entries: [Text]) {
  @saved_abbreviations.set(Listed { entries })
  if @saved_abbreviations.has_failed { keeping.share_room() }
}

// For when there may be room that there wasn't.
pub fn save_again() {
  if @saved_similarity.has_failed { @saved_similarity.set(@similarity) }
  if @saved_abbreviations.has_failed { @saved_abbreviations.set(Listed { entries: @listed }) }
}

// For when the originals have had their share of it.
pub fn save_switch_again() {
  if @saved_skipping.has_failed { @saved_skipping.set(@skips_dialogue) }
}
