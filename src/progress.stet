// A student's standing, and their choice of target.
import calls
import server/backend { User }
import server/private_rows { Private }
import ../share/grades { Letter }
import ../share/standing { Piece, Standing }
import ../share/syllabus { extended }
import ./access
import ./access { Member, Portfolio }
import ./account
import ./state { owner_of_work, State, unsealed }

// The standing has the course's scheme, the student's target, and exactly one piece for each of the
// course's assignments, with its saved kind and status, and the student's own due date.
pub spec fn is_as_saved(standing: Standing, db: State, course_id: Text, student_id: Text) -> Bool {
  are_saved = every piece in standing.pieces {
    key = (course_id, piece.assignment_id, student_id)
    db.assignments.row((course_id, piece.assignment_id))?.details.kind == piece.kind
      and piece.due == db.saved_due(key)
      and piece.status == db.saved_status(key)
      and piece.newest_number == db.version_count(key)
  }

  none_left_out = every id: Text {
    if db.assignments.row((course_id, id)) is not none {
      any piece in standing.pieces { piece.assignment_id == id }
    }
  }

  db.courses.row(course_id)?.scheme == standing.scheme
    and unsealed(db.targets.row((course_id, student_id))) == standing.target
    and standing.pieces.all_distinct(piece => piece.assignment_id)
    and are_saved
    and none_left_out
}

// With no `student_id`, this is the user's own standing.
export query standing(user: User, db: State, course_id: Text, student_id: Text?) -> Standing {
  spec student = student_id else user.id
  claim if succeeds { is_as_saved(result, db, course_id, student) }
  claim if succeeds {
    db.enrollments.row((course_id, student))?.email == result.email
  }

  // It's there for the student and their instructor, and for nobody else.
  claim succeeds
    == (db.courses.has(course_id)
      and db.enrollments.has((course_id, student))
      and (db.teaches(user.id, course_id)
        or (student == user.id and db.attends(student, course_id))))

  member = access.member(db, user, course_id)
  standing_of(db, member, access.portfolio(db, member, student_id else user.id))
}

pub fn standing_of(db: State, member: Member, portfolio: Portfolio) -> Standing {
  proved require member.course_id == portfolio.course_id
  proved require db.courses.row(member.course_id) == member.course
  claim is_as_saved(result, db, portfolio.course_id, portfolio.student_id)
  claim result.email == portfolio.enrollment.email

  pieces = member.assignments(db).map(assignment => {
    extension = portfolio.extension(db, assignment.id)
    Piece {
      assignment_id: assignment.id,
      title: assignment.details.title,
      kind: assignment.details.kind,
      due: extended(assignment.details.due, extension),
      extension,
      status: portfolio.status(db, assignment.id),
      newest_number: portfolio.newest_number(db, assignment.id),
    }
  })

  Standing {
    student: account.name_of(db, portfolio.student_id),
    email: portfolio.enrollment.email,
    scheme: member.course.scheme,
    target: portfolio.target(db),
    pieces: pieces.sorted_by(it => (it.due is none, it.due else Moment.epoch())),
  }
}

export mutation choose_target(user: User, edit db: State, course_id: Text, target: Letter) {
  claim if succeeds { unsealed(db.targets.row((course_id, user.id))) == target }

  // Only one private row changes, so nothing is copied to where others could read it.
  claim identical(db, State { ..old db, targets: db.targets })
  claim if succeeds {
    db.targets.differs_only_at((old db).targets, (course_id, user.id))
  }

  if access.student(db, user, course_id).course.scheme.bundle(target) is none {
    fail calls.invalid("This course doesn't offer the grade {target.label}.")
  }

  db.targets.put((course_id, user.id), Private(owner_of_work(course_id, user.id), target))
}
