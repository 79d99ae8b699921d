// One student's tokens, in a course that has them.
import ./tokens { Price }

// `next_price` is what a version would cost now, and is none if the piece can't take one.
pub data Prospect { key assignment_id: Text, next_price: Price? }

// There's one prospect for each assignment.
pub data Budget { left: Int, prospects: List<Prospect> }

pub fn Budget.prospect(self, assignment_id: Str) -> Prospect? {
  @prospects.first_where(it => it.assignment_id == assignment_id)
}
