// How students get into a course, and are removed from it.
import calls
import server/backend { After, Tx, User }
import ./access
import ./join_codes
import ./state { Course, database, Enrollment, State }
import ./wrong_codes { WrongCodes }

export query join_code(user: User, db: State, course_id: Text) -> Text {
  access.instructor(db, user, course_id).course.join_code
}

// The old code stops working, and those who joined by it stay.
export mutation replace_code(_: User, course_id: Text) -> After<NewCode, ()> {
  After(NewCode { course_id, join_code: join_codes.random() })
}

pub data NewCode { course_id: Text, join_code: Text }

pub NewCode is backend.Change {
  fn save(self, user: User, edit db: State, edit _tx: Tx) {
    course = access.instructor(db, user, @course_id).course
    db.courses.put(@course_id, Course { ..course, join_code: @join_code })
  }
}

// Returns the course's id. Joining a second time changes nothing.
export mutation join(user: User, code: Text) -> After<Joining, Text> {
  // Every code is put to the limit once, and goes no further unless that lets it through.
  claim WrongCodes.admit.calls.size == 1
  claim before WrongCodes.admit(user_id, _, _) { user_id == user.id }
  claim if succeeds { WrongCodes.admit(_, false, _) returned true }

  is_wrong = access.is_wrong_code(database.state(), code)
  if not WrongCodes.admit(user.id, is_wrong, Clock.monotonic()) {
    fail calls.invalid("You've tried too many wrong codes. Try again later.", field: "code")
  }

  if is_wrong { fail access.no_such_code() }
  After(Joining { code })
}

// Only this module can make one, so no other can look a code up without counting it.
pub type Joining { code: Text }

pub Joining is backend.Change {
  fn save(self, user: User, edit db: State, edit tx: Tx) -> Text {
    // A code enrolls them in the course that has it, and in no other.
    claim if succeeds {
      db.courses.row(result) is some(course)
        and join_codes.lookup_key(course.join_code) == join_codes.lookup_key(@code)
        and db.enrollments.row((result, user.id))?.is_removed == false
        and db.enrollments.differs_only_at((old db).enrollments, (result, user.id))
    }

    // Nobody new gets in from the closing time on.
    claim if succeeds and not (old db).enrollments.has((result, user.id)) {
      if db.courses.row(result)?.details.closes_at is some(closing) { old tx.now < closing }
    }

    course_id = access.course_to_join(db, user, @code, tx.now)
    if not db.enrollments.has((course_id, user.id)) {
      email = tx.members.get(user.id)?.name else panic("whoever is signed in has an account")
      db.enrollments.insert((course_id, user.id), Enrollment { email })
    }

    course_id
  }
}

// A student's work is kept, so letting them back in restores their grade.
export mutation set_removed(
  user: User,
  edit db: State,
  course_id: Text,
  student_id: Text,
  is_removed: Bool,
) {
  claim if succeeds {
    db.enrollments.row((course_id, student_id))?.is_removed == is_removed
      and db.enrollments.differs_only_at((old db).enrollments, (course_id, student_id))
  }

  _ = access.instructor(db, user, course_id)
  is_found = db.enrollments.update((course_id, student_id), enrollment => {
    enrollment.is_removed = is_removed
  })

  if not is_found { fail calls.not_found("That student isn't in this course.") }
}
