// The rules that every change has to follow, whichever mutation makes it. If one is broken, nothing
// is saved. Each `proved require` also has `stet prove` show that no mutation can break that rule.
part of state

pub State is saved_state.Stored {
  keeps_members = true
  keeps_jobs = true
  staff_role = Role.admin.rank()  // Only an admin can call an export that takes `Staff`.

  fn rules(before: State, after: State, edit tx: saved_state.Tx) {
    // A new table won't compile until it's listed here, as a reminder to give it a rule.
    State { names: _, courses: _, enrollments: _, assignments: _ } = after

    kept_names =
      tx.keeps_rule("only an admin sets someone else's name", names_are_own(before, after, tx))
    proved require kept_names

    kept_courses = tx.keeps_rule(
      "only its instructor makes or changes a course",
      courses_are_own(before, after, tx),
    )
    proved require kept_courses

    kept_enrollments = tx.keeps_rule(
      "students enroll themselves and choose their own targets",
      enrollments_are_own(before, after, tx),
    )
    proved require kept_enrollments

    kept_assignments = tx.keeps_rule(
      "only a course's instructor sets its assignments",
      assignments_are_own(before, after, tx),
    )
    proved require kept_assignments
  }
}

fn names_are_own(before: State, after: State, tx: saved_state.Tx) -> Bool {
  tx.role >= Role.admin.rank()
    or after.names.all_changes(before.names, (id, _, _) => id == tx.user_id)
}

fn courses_are_own(before: State, after: State, tx: saved_state.Tx) -> Bool {
  after.courses.all_old_rows(before.courses, course => course.instructor_id == tx.user_id)
    and after.courses.all_new_values(
      before.courses,
      course => course.instructor_id,
      id => id == tx.user_id and tx.role >= Role.instructor.rank(),
    )
}

// All that an instructor can change is whether a student has been removed, and a student can't.
fn enrollments_are_own(before: State, after: State, tx: saved_state.Tx) -> Bool {
  after.enrollments.all_changes(before.enrollments, ((course_id, student_id), was, now) => {
    enrollment = now else return false
    if before.teaches(tx.user_id, course_id) {
      was is some(earlier) and earlier.target == enrollment.target
    } else {
      student_id == tx.user_id and enrollment.is_removed == (was?.is_removed else false)
    }
  })
}

fn assignments_are_own(before: State, after: State, tx: saved_state.Tx) -> Bool {
  after.assignments.all_changes(
    before.assignments,
    ((course_id, _), _, _) => before.teaches(tx.user_id, course_id),
  )
}
