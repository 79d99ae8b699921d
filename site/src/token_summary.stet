// A student's tokens, what each was spent on and what's in reach, for them and for their
// instructor.
import locale
import ../../share/token_budget { Budget }
import ../../share/grades { Bundle }
import ../../share/standing { Standing }

pub view TokenSummary(budget: Budget, standing: Standing, children: view() = view() {}) {
  <section class="tokens">
    <hgroup>
      <h2>"{budget.left.with_noun("token", "tokens")} left"</h2>
      <p>
        "The course gives {budget.allowance}"
        if budget.extra > 0 { ", and the instructor has given {budget.extra} extra" }
        ". A late version costs one, and so does each revision of a piece after its first."
      </p>
    </hgroup>
    if standing.target_bundle() is some(target) {
      <Reach budget={budget} target={target} bundles={standing.scheme.bundles}/>
    }
    if budget.prospects.any(it => not it.spent.is_empty()) { <Spending budget={budget}/> }
    children()
  </section>
}

view Reach(budget: Budget, target: Bundle, bundles: List<Bundle>) {
  label = target.letter.label

  <div class="alert reach" class.warning={not budget.can_reach(target)}>
    <p>
      if budget.is_closed {
        "The course has closed, so only accepted and waiting work is in reach. "
      }
      if budget.fewest_for(target) is some(fewest) {
        "{label} would take {fewest.with_noun("token", "tokens")}"
        if not budget.is_closed { " if the rest were handed in now and accepted" }
        ". "
      }
      if not budget.can_reach(target) {
        <strong>"{label} is out of reach."</strong>
        match budget.highest_in_reach(bundles) {
          some(letter) => " The highest grade in reach is {letter.label}."
          none => " No grade is in reach."
        }
      }
    </p>
  </div>
}

view Spending(budget: Budget) {
  <h3>"Spent"</h3>
  <ul class="list" aria-label="Tokens spent">
    for piece in budget.prospects {
      for receipt in piece.spent key receipt.number {
        <li>
          <div>
            <strong>"{piece.title}, version {receipt.number}"</strong>
            <small>{locale.date_time(receipt.handed_in_at)}</small>
          </div>
          <span>
            if receipt.price is :lateness {
              "1 token for lateness"
            } else {
              "1 token for a revision"
            }
          </span>
        </li>
      }
    }
  </ul>
}
