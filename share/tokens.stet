// Tokens ration late work and revisions.

pub const max_tokens = 20

// What a course gives each student, or all the extra ones that one student has been given.
pub type TokenCount = Int where 0 <= it <= max_tokens, "Enter 0 to 20."

// Whether an allowance may go from `was` to `allowance` once there's work. None means off.
pub fn is_no_stricter(was: TokenCount?, allowance: TokenCount?) -> Bool {
  // Whoever could afford something still can.
  claim result == every cost: Int {
    if (if was is some(had) { cost <= had }) {
      if allowance is some(has) { cost <= has }
    }
  }

  new = allowance else return true
  was is some(earlier) and new >= earlier
}
