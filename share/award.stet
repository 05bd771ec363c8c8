// What a clerk decides about an award. A form shows the message that follows each `where`.

pub const max_ballot_size = 10

pub type AwardName = Text
  where not it.is_blank() and it.char_count() <= 80, "Name the award, in up to 80 characters."

pub type Guidance = Text where it.char_count() <= 600, "Keep this to 600 characters."
pub type BallotSize = Int where 1 <= it <= max_ballot_size, "Choose a number from 1 to 10."
pub type Places = Int where 1 <= it <= 20, "Choose a number from 1 to 20."

// These can be corrected until nominations are closed.
pub data Details { name: AwardName, guidance: Guidance = "", deadline: Moment? = none }

// These decide the count, so they're fixed before anyone nominates.
pub data Terms { ballot_size: BallotSize, places: Places }

pub type Stage = nominating | merging | published | called_off

// What a clerk goes by when they close an award or call it off. The clock isn't part of it, so
// one who is waiting for the deadline isn't stopped when it passes.
pub data Status { details: Details, stage: Stage }
