// An instructor's view of the whole class.
import fields
import server/backend { User }
import ../share/grades { Letter }
import ./access
import ./access { Member, Portfolio }
import ./progress { standing_of }
import ./state { State }

// `missing` is in words, and is blank for a student who has no target.
pub data RosterRow {
  key id: Text,
  name: Text,
  email: Text,
  earned: Letter?,
  target: Letter?,
  missing: Text,
  accepted: Int,
  waiting: Int,
  is_removed: Bool,
}

pub RosterRow is fields.Fields

export query list(user: User, db: State, course_id: Text) -> List<RosterRow> {
  instructor = access.instructor(db, user, course_id)
  member = instructor.as_member()
  instructor.portfolios(db).map(portfolio => row_for(db, member, portfolio))
}

fn row_for(db: State, member: Member, portfolio: Portfolio) -> RosterRow {
  standing = standing_of(db, member, portfolio)
  (target, accepted) = (standing.target_bundle(), standing.kinds(:accepted))
  RosterRow {
    id: portfolio.student_id,
    name: standing.student,
    email: portfolio.enrollment.email,
    earned: standing.earned(),
    target: target?.letter,
    missing: target.map(bundle => standing.scheme.describe(bundle.missing(accepted))) else "",
    accepted: accepted.size,
    waiting: standing.kinds(:waiting).size,
    is_removed: portfolio.enrollment.is_removed,
  }
}
