// What the writer has chosen. It's kept for the next visit.
import storage

import ./runs { PatternMatch, Similarity, Slack }

live saved_similarity = storage.slot("similarity", Similarity {})

pub live similarity = @saved_similarity.value

pub fn set_slack(slack: Slack) { @saved_similarity.set(Similarity { ..@similarity, slack }) }

pub fn set_pattern(pattern: PatternMatch) {
  @saved_similarity.set(Similarity { ..@similarity, pattern })
}
