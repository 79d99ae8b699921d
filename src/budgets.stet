// The requests about tokens: reading a student's Budget, and giving them more. This file's name is
// in their addresses.
import calls { Seen }
import server/backend { Now, User }
import server/private_rows { Private }
import ../share/token_budget { Budget, Prospect }
import ../share/pieces { max_versions }
import ../share/syllabus { Assignment }
import ../share/tokens { max_tokens, TokenCount }
import ./access
import ./access { Member, Portfolio }
import ./state { owner_of_work, State, unsealed }

// With no `student_id`, this is the user's own. It's none if the course's tokens are off.
export query one(user: User, now: Now, db: State, course_id: Text, student_id: Text?) -> Budget? {
  // It's there for the student and their instructor, and for nobody else.
  spec student = student_id else user.id
  claim succeeds
    == (db.courses.has(course_id)
      and db.enrollments.has((course_id, student))
      and (db.teaches(user.id, course_id)
        or (student == user.id and db.attends(student, course_id))))

  claim if succeeds {
    (result is none) == (db.courses.row(course_id)?.details.allowance is none)
  }

  // The price that a form shows is the one that a hand-in would be charged.
  claim if succeeds and result is some(budget) {
    every it in budget.prospects {
      piece = (course_id, it.assignment_id, student)
      it.status == db.saved_status(piece)
        and if it.next_price is some(price) { price == db.saved_price(piece, now) }
    }
  }

  member = access.member(db, user, course_id)
  budget_of(db, member, access.portfolio(db, member, student_id else user.id), now)
}

pub fn budget_of(db: State, member: Member, portfolio: Portfolio, now: Moment) -> Budget? {
  (allowance, left) = (try member.course.details.allowance, try portfolio.tokens_left(db))
  is_closed = member.course.details.is_closed(now)
  prospects = member.assignments(db).map(it => prospect_for(db, portfolio, it, is_closed, now))
  Budget { allowance, extra: portfolio.extra_tokens(db), left, is_closed, prospects }
}

pub fn prospect_for(
  db: State,
  portfolio: Portfolio,
  assignment: Assignment,
  is_closed: Bool,
  now: Moment,
) -> Prospect {
  status = portfolio.status(db, assignment.id)
  is_over =
    is_closed or status is :accepted or portfolio.newest_number(db, assignment.id) >= max_versions
  Prospect {
    assignment_id: assignment.id,
    title: assignment.details.title,
    kind: assignment.details.kind,
    status,
    spent: portfolio.spent_on(db, assignment.id),
    next_price: if is_over { none } else { portfolio.next_price(db, assignment.id, now) },
  }
}

pub type Gift = Int where 1 <= it <= max_tokens, "Enter 1 to 20."

// `given` is how many extra they had. A gift can't be taken back, so it mustn't be made twice.
export mutation give(
  user: User,
  edit db: State,
  course_id: Text,
  student_id: Text,
  given: Seen<Int>,
  count: Gift,
) {
  // They get just that many more, in one private row.
  spec key = (course_id, student_id)
  claim identical(db, State { ..old db, extra_tokens: db.extra_tokens })
  claim if succeeds {
    db.extra_tokens.differs_only_at((old db).extra_tokens, key)
      and unsealed(db.extra_tokens.row(key)) is some(extra)
      and extra == (unsealed((old db).extra_tokens.row(key)) else 0) + count
  }

  instructor = access.instructor(db, user, course_id)
  had = access.portfolio(db, instructor.as_member(), student_id).extra_tokens(db)
  if instructor.course.details.allowance is none {
    fail calls.invalid("This course's tokens are off.")
  }

  given.check_unchanged(had, message: "They've been given tokens since this page was opened.")
  total = TokenCount.of(had + count) else fail calls.invalid(
    "A student can be given {max_tokens} extra tokens in all, and they've had {had}.",
    field: "count",
  )
  db.extra_tokens.put((course_id, student_id), Private(owner_of_work(course_id, student_id), total))
}
