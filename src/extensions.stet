// Giving one student longer for one assignment.
import calls { Edit }
import server/backend { Tx, User }
import server/private_rows { Private }
import ../share/syllabus { extended }
import ./access
import ./notice
import ./state { owner_of_work, State, unsealed }

// `due` is none until an extension has been given.
pub data Extension { due: Moment? }

export mutation give(
  user: User,
  edit db: State,
  edit tx: Tx,
  course_id: Text,
  assignment_id: Text,
  student_id: Text,
  change: Edit<Extension>,
) -> Extension {
  // It's saved as it was entered, in one private row, and isn't copied to where others could read
  // it.
  spec piece = (course_id, assignment_id, student_id)
  claim identical(db, State { ..old db, extensions: db.extensions })
  claim if succeeds {
    db.extensions.differs_only_at((old db).extensions, piece)
      and unsealed(db.extensions.row(piece)) == result.due
      and change.over(Extension { due: unsealed((old db).extensions.row(piece)) }) returns entered
      and entered == result
  }

  member = access.instructor(db, user, course_id).as_member()
  portfolio = access.portfolio(db, member, student_id)
  due = member.assignment(db, assignment_id).details.due
  if due is none {
    fail calls.invalid("This assignment has no due date to extend.")
  }

  was = portfolio.extension(db, assignment_id)
  until = change.over(Extension { due: was }).due
    else fail calls.invalid("Enter a time. An extension can't be removed.", field: "due")
  if was is not none and not notice.is_enough(was, until, tx.now) {
    fail calls.invalid(
      "An extension is only brought forward with 7 days' notice. Choose a time at least 7 days from now.",
      field: "due",
    )
  }

  if portfolio.would_make_late(db, assignment_id, extended(due, was), extended(due, until)) {
    fail notice.makes_work_late()
  }

  db.extensions.put(
    (course_id, assignment_id, student_id),
    Private(owner_of_work(course_id, student_id), until),
  )
  Extension { due: until }
}
