// One student's tokens in a course that has them, and which grades they can still afford.
import ./grades { Bundle, highest, KindId, Letter, Need }
import ./pieces { Status }
import ./tokens { Price, Receipt }

// What one piece has cost, and what its next version would now. That's none if it can't take one.
pub data Prospect {
  key assignment_id: Text,
  title: Text,
  kind: KindId,
  status: Status,
  spent: List<Receipt> = [],
  next_price: Price?,
}

// The tokens that it takes to have this accepted, at best. That's none if it's too late.
pub fn Prospect.cost(self) -> Int? {
  if @status is :accepted | :waiting { 0 } else { @next_price?.tokens }
}

// There's one prospect for each assignment.
pub data Budget {
  allowance: Int,
  extra: Int,
  left: Int,
  is_closed: Bool,
  prospects: List<Prospect>,
}

pub fn Budget.prospect(self, assignment_id: Str) -> Prospect? {
  @prospects.first_where(it => it.assignment_id == assignment_id)
}

// Whether the need can be met by paying for `paid` pieces, along with all the free ones. While the
// course is open, that includes any that it takes beyond those that are posted.
spec fn Budget.can_meet(self, need: Need, paid: Int) -> Bool {
  posted = @prospects.count(it => it.kind == need.kind)
  unposted = if @is_closed { 0 } else { max(0, need.count - posted) }
  0 <= paid <= @prospects.count(it => it.kind == need.kind and it.cost() == 1)
    and @prospects.count(it => it.kind == need.kind and it.cost() == 0) + unposted + paid
      >= need.count
}

fn Budget.fewest_for_need(self, need: Need) -> Int? {
  claim if result is some(fewest) { @can_meet(need, fewest) }
  claim every paid: Int {
    if @can_meet(need, paid) { result is some(fewest) and fewest <= paid }
  }

  costs = @prospects.filter(it => it.kind == need.kind).map(it => it.cost())
  wanted: Int = if @is_closed { need.count } else { min(need.count, costs.size) }
  paid = max(0, wanted - costs.count(cost => cost == 0))
  if paid > costs.count(cost => cost == 1) { none } else { paid }
}

// The fewest tokens that the rest of a bundle would take now. It's none if no number would do.
pub fn Budget.fewest_for(self, bundle: Bundle) -> Int? {
  costs = bundle.needs.map(need => @fewest_for_need(need))
  if costs.has(none) { none } else { costs.sum(cost => cost else panic("each need has a cost")) }
}

pub fn Budget.can_reach(self, bundle: Bundle) -> Bool {
  @fewest_for(bundle) is some(fewest) and fewest <= @left
}

pub fn Budget.highest_in_reach(self, bundles: [Bundle]) -> Letter? {
  claim if result is some(letter) {
    any bundle in bundles { bundle.letter == letter and @can_reach(bundle) }
  }

  claim every bundle in bundles {
    if @can_reach(bundle) {
      result is some(letter) and not bundle.letter.is_above(letter)
    }
  }

  highest(bundles.filter(bundle => @can_reach(bundle)))
}
