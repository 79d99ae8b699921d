// Tokens ration late work and revisions. This has what one version costs.
import ./pieces { Status }
import ./syllabus { is_late }

pub const max_tokens = 20

// What a course gives each student, or all the extra ones that one student has been given.
pub type TokenCount = Int where 0 <= it <= max_tokens, "Enter 0 to 20."

// Whether an allowance may go from `was` to `allowance` once there's work. None means off.
pub fn is_no_stricter(was: TokenCount?, allowance: TokenCount?) -> Bool {
  // Whoever could afford something still can.
  claim result == every cost: Int {
    if (if was is some(had) { cost <= had }) {
      if allowance is some(has) { cost <= has }
    }
  }

  new = allowance else return true
  was is some(earlier) and new >= earlier
}

// What a version costs, and why. In a course without tokens, every version is `:free`.
pub table Price  | tokens: Int {
  free           | 0
  first_revision | 0
  lateness       | 1
  later_revision | 1
}

// The price of a piece's next version, in a course with tokens. `due` is the student's own.
pub fn price_at(now: Moment, due: Moment?, status: Status, has_revised: Bool) -> Price {
  spec costs = if status is :returned { has_revised } else { due is some(last) and now > last }
  claim result.tokens == if costs { 1 } else { 0 }
  claim (result is :first_revision | :later_revision) == (status is :returned)

  match status {
    :returned => if has_revised { :later_revision } else { :first_revision }
    else => if is_late(due, now) { :lateness } else { :free }
  }
}

// The code of the refusal for a version that costs more than its student was shown.
pub const cost_rose = "cost_rose"

// What one version cost when it was handed in.
pub data Receipt { number: Int, price: Price, handed_in_at: Moment }

// No refund is saved. A token that was paid for lateness is only spent while its version is late.
pub fn Receipt.is_spent(self, due: Moment?) -> Bool {
  claim result
    == (@price.tokens == 1
      and not (@price is :lateness and if due is some(last) { @handed_in_at <= last }))

  @price is :later_revision or (@price is :lateness and is_late(due, @handed_in_at))
}
