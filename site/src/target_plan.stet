// Draws a slot for each piece that a target takes, and fills the slots with the student's pieces
// that are nearest to being accepted. In a course with tokens, the cheaper ones go first.
import icons { Icon }
import locale
import ../../share/token_budget { Budget }
import ../../share/grades { Bundle, Need }
import ../../share/standing { Piece, Standing }
import ./bundle_card { color_of }
import ./status_badge { status_label }

pub view TargetPlan(course_id: Text, standing: Standing, budget: Budget?, target: Bundle) {
  <section>
    <header>
      <hgroup>
        <h2>"Your way to {target.letter.label}"</h2>
        <p>"Any assignment of the right kind can fill a slot. These are your nearest."</p>
      </hgroup>
      <a href="/courses/{course_id}/work">"All assignments"</a>
    </header>
    for need in target.needs if need.count > 0 key need.kind {
      <Slots course_id={course_id} standing={standing} budget={budget} need={need}/>
    }
  </section>
}

// Without tokens, everything is free.
fn cost_of(piece: Piece, budget: Budget?) -> Int? {
  tokens = budget else return 0
  tokens.prospect(piece.assignment_id)?.cost()
}

view Slots(course_id: Text, standing: Standing, budget: Budget?, need: Need) {
  nearest_first = standing.pieces.filter(piece => piece.kind == need.kind).sorted_by(piece => {
    cost = cost_of(piece, budget)
    (cost is none, cost else 0, Int(piece.status))
  })

  accepted = nearest_first.count(piece => piece.status is :accepted)

  <div class="plan kind-{color_of(standing.scheme, need.kind)}">
    <h3>
      "{min(accepted, need.count)} of {standing.scheme.describe([need])} accepted"
      if accepted > need.count {
        <small class="muted">", and {accepted - need.count} extra"</small>
      }
    </h3>
    <ul>
      for slot in 0..need.count {
        <li>
          if nearest_first.get(slot) is some(piece) {
            <FilledSlot course_id={course_id} piece={piece} cost={cost_of(piece, budget)}/>
          } else {
            <span class="slot unposted">"Not posted yet"</span>
          }
        </li>
      }
    </ul>
  </div>
}

view FilledSlot(course_id: Text, piece: Piece, cost: Int?) {
  <a class="slot {piece.status.name}" href="/courses/{course_id}/work/{piece.assignment_id}">
    <strong>{piece.title}</strong>
    <small>
      match piece.status {
        :accepted => <Icon name={icons.check}/>
        :waiting => <Icon name={icons.hourglass}/>
        :returned => <Icon name={icons.undo_2}/>
        :not_started => <Icon name={icons.pencil}/>
      }
      if piece.status is :not_started and piece.due is some(due) {
        "Due {locale.moment_date(due, :month_and_day)}"
      } else {
        {status_label(piece.status)}
      }
      if cost is some(tokens) and tokens > 0 { " · {tokens.with_noun("token", "tokens")}" }
    </small>
  </a>
}
