// Reading a student's tokens.
import server/backend { Now, User }
import ../share/budget { Budget, Prospect }
import ../share/pieces { max_versions }
import ../share/syllabus { Assignment }
import ./access
import ./access { Member, Portfolio }
import ./state { State }

// With no `student_id`, this is the user's own. It's none if the course's tokens are off.
export query one(user: User, now: Now, db: State, course_id: Text, student_id: Text?) -> Budget? {
  member = access.member(db, user, course_id)
  budget_of(db, member, access.portfolio(db, member, student_id else user.id), now)
}

pub fn budget_of(db: State, member: Member, portfolio: Portfolio, now: Moment) -> Budget? {
  left = try portfolio.tokens_left(db)
  is_closed = member.course.details.is_closed(now)
  prospects = member.assignments(db).map(it => prospect_for(db, portfolio, it, is_closed, now))
  Budget { left, prospects }
}

pub fn prospect_for(
  db: State,
  portfolio: Portfolio,
  assignment: Assignment,
  is_closed: Bool,
  now: Moment,
) -> Prospect {
  status = portfolio.status(db, assignment.id)
  is_over =
    is_closed or status is :accepted or portfolio.newest_number(db, assignment.id) >= max_versions
  Prospect {
    assignment_id: assignment.id,
    next_price: if is_over { none } else { portfolio.next_price(db, assignment.id, now) },
  }
}
