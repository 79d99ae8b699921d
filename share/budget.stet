// One student's tokens, in a course that has them.
import ./tokens { Price, Receipt }

// What one piece has cost, and what its next version would now. That's none if it can't take one.
pub data Prospect { key assignment_id: Text, title: Text, spent: List<Receipt>, next_price: Price? }

// There's one prospect for each assignment.
pub data Budget { allowance: Int, extra: Int, left: Int, prospects: List<Prospect> }

pub fn Budget.prospect(self, assignment_id: Str) -> Prospect? {
  @prospects.first_where(it => it.assignment_id == assignment_id)
}
