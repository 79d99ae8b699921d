// A student's tokens and what each was spent on, for them and for their instructor.
import locale
import ../../share/budget { Budget }

pub view TokenSummary(budget: Budget, children: view() = view() {}) {
  <section class="tokens">
    <hgroup>
      <h2>"{budget.left.with_noun("token", "tokens")} left"</h2>
      <p>
        "The course gives {budget.allowance}"
        if budget.extra > 0 { ", and the instructor has given {budget.extra} extra" }
        ". A late version costs one, and so does each revision of a piece after its first."
      </p>
    </hgroup>
    if budget.prospects.any(it => not it.spent.is_empty()) { <Spending budget={budget}/> }
    children()
  </section>
}

view Spending(budget: Budget) {
  <ul class="list" aria-label="Tokens spent">
    for piece in budget.prospects {
      for receipt in piece.spent key receipt.number {
        <li>
          <div>
            <strong>"{piece.title}, version {receipt.number}"</strong>
            <small>{locale.date_time(receipt.handed_in_at)}</small>
          </div>
          <span>
            if receipt.price is :lateness { "1 token for lateness" } else { "1 token for a revision" }
          </span>
        </li>
      }
    }
  </ul>
}
