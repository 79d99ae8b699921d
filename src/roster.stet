// An instructor's view of the whole class.
import fields
import server/backend { Now, User }
import ../share/token_budget { Budget }
import ../share/grades { Letter }
import ../share/standing { Standing }
import ./access
import ./access { Member, Portfolio }
import ./budgets { budget_of }
import ./progress { is_as_saved, standing_of }
import ./state { State }

// `missing` is in words, and is blank for a student who has no target. `tokens_left` is none if the
// course's tokens are off.
pub data RosterRow {
  key id: Text,
  name: Text,
  email: Text,
  earned: Letter?,
  target: Letter?,
  missing: Text,
  accepted: Int,
  waiting: Int,
  tokens_left: Int?,
  is_out_of_reach: Bool,
  is_removed: Bool,
}

pub RosterRow is fields.Fields

// The row says just what the student's saved standing does.
spec fn RosterRow.is_right(self, db: State, course_id: Text) -> Bool {
  db.enrollments.row((course_id, @id)) is some(enrollment)
    and enrollment.email == @email
    and enrollment.is_removed == @is_removed
    and any standing: Standing {
      is_as_saved(standing, db, course_id, @id) and @sums_up(standing)
    }
}

spec fn RosterRow.sums_up(self, standing: Standing) -> Bool {
  shows_target = match standing.target_bundle() {
    some(bundle) => @target == standing.target
      and @missing == standing.scheme.describe(bundle.missing(standing.kinds(:accepted)))
    none => @target is none and @missing == ""
  }

  shows_target
    and @earned == standing.earned()
    and @accepted == standing.pieces.count(piece => piece.status == :accepted)
    and @waiting == standing.pieces.count(piece => piece.status == :waiting)
}

export query list(user: User, now: Now, db: State, course_id: Text) -> List<RosterRow> {
  claim succeeds == db.teaches(user.id, course_id)
  claim if succeeds { result.all_distinct(row => row.id) }
  claim if succeeds {
    every row in result { row.is_right(db, course_id) }
  }

  claim if succeeds {
    every id: Text {
      if db.enrollments.row((course_id, id)) is not none {
        any row in result { row.id == id }
      }
    }
  }

  instructor = access.instructor(db, user, course_id)
  rows_for(db, instructor.as_member(), instructor.portfolios(db), now)
}

pub fn rows_for(
  db: State,
  member: Member,
  portfolios: [Portfolio],
  now: Moment,
) -> List<RosterRow> {
  proved require every it in portfolios { member.course_id == it.course_id }
  proved require db.courses.row(member.course_id) == member.course
  claim result.size == portfolios.size
  claim every i, it in portfolios {
    standing_of(db, member, it) returns _
      and budget_of(db, member, it, now) returns _
      and identical(
        result[i],
        row_for(it, standing_of(db, member, it), budget_of(db, member, it, now)),
      )
  }

  portfolios.map(it => row_for(it, standing_of(db, member, it), budget_of(db, member, it, now)))
}

fn row_for(portfolio: Portfolio, standing: Standing, budget: Budget?) -> RosterRow {
  claim result.sums_up(standing)

  (target, accepted) = (standing.target_bundle(), standing.kinds(:accepted))
  RosterRow {
    id: portfolio.student_id,
    name: standing.student,
    email: portfolio.enrollment.email,
    earned: standing.earned(),
    target: target?.letter,
    missing: target.map(bundle => standing.scheme.describe(bundle.missing(accepted))) else "",
    accepted: accepted.size,
    waiting: standing.kinds(:waiting).size,
    tokens_left: budget?.left,
    is_out_of_reach: target is some(bundle) and budget?.can_reach(bundle) == false,
    is_removed: portfolio.enrollment.is_removed,
  }
}
