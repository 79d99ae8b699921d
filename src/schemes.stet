// Publishing a course's grades.
import calls { Edit }
import server/backend { User }
import ../share/scheme { Scheme }
import ../share/syllabus { Assignment }
import ./access
import ./state { Course, State }

export query published(user: User, db: State, course_id: Text) -> Scheme {
  access.member(db, user, course_id).course.scheme
}

// Whether it's too late to make a grade harder.
export query is_binding(user: User, db: State, course_id: Text) -> Bool {
  access.instructor(db, user, course_id).has_work(db)
}

export mutation publish(
  user: User,
  edit db: State,
  course_id: Text,
  change: Edit<Scheme>,
) -> Scheme {
  // `honoring_asks_no_more_by_name` relies on this.
  claim if succeeds {
    db.courses.row(course_id)?.scheme == result and result.names_every_need()
  }

  // What's published is what was entered.
  claim if succeeds and (old db).courses.row(course_id) is some(was) {
    change.over(was.scheme) returns typed and identical(result, typed.tidied())
  }

  // A name stands for just one kind, so "1 lab" says what will count.
  claim if succeeds
      and (old db).courses.row(course_id) is some(was)
      and was.scheme.has_clear_names() {
    result.has_clear_names()
  }

  instructor = access.instructor(db, user, course_id)
  course = instructor.course
  entered = change.over(course.scheme)
  if entered.problem(earlier: course.scheme) is some(problem) { fail calls.invalid(problem) }
  scheme = entered.tidied()
  check_keeps_kinds(scheme, instructor.as_member().assignments(db))
  if instructor.has_work(db) { check_honors(scheme, course.scheme) }

  db.courses.put(course_id, Course { ..course, scheme })
  scheme
}

fn check_keeps_kinds(scheme: Scheme, assignments: [Assignment]) {
  orphan = assignments.first_where(it => scheme.kind(it.details.kind) is none) else return
  fail calls.invalid(
    "A kind of work can't be removed while it has assignments, such as “{orphan.details.title}”."
  )
}

fn check_honors(scheme: Scheme, promised: Scheme) {
  if not scheme.keeps_names_of(promised) {
    fail calls.invalid("Work has been handed in, so no kind of work can be renamed.")
  }

  if not scheme.honors(promised) {
    fail calls.invalid("Work has been handed in, so no grade can be made harder or removed.")
  }
}
