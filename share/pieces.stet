// A piece is one student's work on one assignment. It has numbered versions, and each verdict is on
// one of those.

pub type Writing = Text
  where it.char_count() <= 60_000, "That's too long. Keep it to 60,000 characters."

// Every version stays in the server's memory, and a piece is read whole, so each piece has limits.
pub const max_versions = 100
pub const max_text_bytes = 1_000_000

pub type Feedback = Text where it.char_count() <= 10_000, "Keep the feedback to 10,000 characters."

pub type Outcome = accepted | returned

// Where a piece stands, from the most finished to the least.
pub type Status = accepted | waiting | returned | not_started
