// The offer to keep the line breaks that were taken out of the chapter as it came in.
import ./chapters { Chapter }

// `unjoined` is the chapter with all of them. `was_kept` is true if the writer already had the
// joined text, as the current chapter or an earlier one.
pub data Offer { unjoined: Chapter, was_kept: Bool }

var standing: Offer? = none

pub live is_standing = @standing is not none

pub fn make(offer: Offer) { @standing = offer }

pub fn take_up() -> Offer? { @standing.take() }

pub fn withdraw() { @standing = none }
