// How a tune in the menu is known, whether it's one of the nine or a player's own.
import ./classics { Classic }

pub type Entry = classic(Classic) | own(TuneId)

// Titles may repeat, so a tune is known by a random id, which no other tab will have chosen.
pub type TuneId = Text
