// A student's standing, and their choice of target.
import calls
import server/backend { User }
import server/private_rows { Private }
import ../share/grades { Letter }
import ../share/standing { Piece, Standing }
import ./access
import ./access { Member, Portfolio }
import ./account
import ./state { owner_of_work, State }

// With no `student_id`, this is the user's own standing.
export query standing(user: User, db: State, course_id: Text, student_id: Text?) -> Standing {
  member = access.member(db, user, course_id)
  standing_of(db, member, access.portfolio(db, member, student_id else user.id))
}

pub fn standing_of(db: State, member: Member, portfolio: Portfolio) -> Standing {
  pieces = member.assignments(db).map(assignment => Piece {
    assignment_id: assignment.id,
    title: assignment.details.title,
    kind: assignment.details.kind,
    due: assignment.details.due,
    status: portfolio.status(db, assignment.id),
    newest_number: portfolio.newest_number(db, assignment.id),
  })

  Standing {
    student: account.name_of(db, portfolio.student_id),
    scheme: member.course.scheme,
    target: portfolio.target(db),
    pieces,
  }
}

export mutation choose_target(user: User, edit db: State, course_id: Text, target: Letter) {
  if access.student(db, user, course_id).course.scheme.bundle(target) is none {
    fail calls.invalid("This course doesn't offer the grade {target.label}.")
  }

  db.targets.put((course_id, user.id), Private(owner_of_work(course_id, user.id), target))
}
