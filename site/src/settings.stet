// What the writer has chosen. It's kept for the next visit.
import json { Json }
import storage

import ./abbreviations
import ./runs { PatternMatch, Similarity, Slack }

data Listed { entries: List<Text> }
Listed is Json

live saved_similarity = storage.slot("similarity", Similarity {})
live saved_abbreviations = storage.slot("abbreviations", Listed { entries: abbreviations.usual })

pub live similarity = @saved_similarity.value
pub live listed = @saved_abbreviations.value.entries
pub live lacks_usual = abbreviations.restored(@listed) != @listed

pub fn set_slack(slack: Slack) { @saved_similarity.set(Similarity { ..@similarity, slack }) }

pub fn set_pattern(pattern: PatternMatch) {
  @saved_similarity.set(Similarity { ..@similarity, pattern })
}

pub fn restore_usual() {
  @saved_abbreviations.set(Listed { entries: abbreviations.restored(@listed) })
}

pub fn set_listed(typed: [Text]) {
  @saved_abbreviations.set(Listed { entries: abbreviations.tidy(typed) })
}
