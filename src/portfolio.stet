// The only way to read a student's work.
part of access

// The right to read one student's target, work, verdicts, tokens and extensions in one course.
pub check Portfolio {
  pub readonly course_id: Text,
  pub readonly student_id: Text,
  pub readonly enrollment: Enrollment,
  reader: Reader,
}

pub fn portfolio(db: State, asker: Member, student_id: Str) -> Portfolio {
  claim if succeeds {
    asker.user_id == student_id or db.teaches(asker.user_id, asker.course_id)
  }

  claim if succeeds {
    result.reader.owner == owner_of_work(asker.course_id, student_id)
  }

  claim if db.teaches(asker.user_id, asker.course_id) or asker.user_id == student_id {
    succeeds == (db.enrollments.row((asker.course_id, student_id)) is not none)
  }

  course_id = asker.course_id
  if asker.user_id != student_id and not db.teaches(asker.user_id, course_id) {
    fail calls.forbidden("You can only see your own work.")
  }

  enrollment = db.enrollments.get((course_id, student_id))
    else fail calls.not_found("That's only there for the course's students.")
  reader = private_rows.read_as(owner_of_work(course_id, student_id))
  Portfolio { course_id, student_id, enrollment, reader }
}

// This includes the students who have been removed.
pub fn Instructor.portfolios(self, db: State) -> List<Portfolio> {
  claim if db.teaches(@course.instructor_id, @course_id) { succeeds }
  claim if succeeds { result.all_distinct(it => it.student_id) }
  claim if succeeds {
    every it in result {
      it.course_id == @course_id
        and db.enrollments.row((@course_id, it.student_id)) == it.enrollment
        and it.reader.owner == owner_of_work(@course_id, it.student_id)
    }
  }

  claim if succeeds {
    every id: Text {
      if db.enrollments.row((@course_id, id)) is not none {
        any it in result { it.student_id == id }
      }
    }
  }

  asker = @as_member()
  db.enrollments.all().under(@course_id).keys().map(key => portfolio(db, asker, key.1))
}

pub fn Instructor.current_portfolios(self, db: State) -> List<Portfolio> {
  claim if succeeds { result.all_distinct(it => it.student_id) }
  claim if succeeds {
    every it in result {
      it.course_id == @course_id
        and db.attends(it.student_id, @course_id)
        and db.enrollments.row((@course_id, it.student_id)) == it.enrollment
    }
  }

  claim if succeeds {
    every id: Text {
      if db.attends(id, @course_id) {
        any it in result { it.student_id == id }
      }
    }
  }

  @portfolios(db).filter(it => not it.enrollment.is_removed)
}

// Whether moving an assignment's due date would make anyone's work late, even a removed student's.
pub fn Instructor.would_make_late(
  self,
  db: State,
  assignment_id: Str,
  was: Moment?,
  due: Moment?,
) -> Bool {
  claim if succeeds {
    result == any id: Text {
      piece = (@course_id, assignment_id, id)
      extension = unsealed(db.extensions.row(piece))
      db.enrollments.has((@course_id, id))
        and db.is_made_late(piece, extended(was, extension), extended(due, extension))
    }
  }

  @portfolios(db).any(it => {
    extension = it.extension(db, assignment_id)
    it.would_make_late(db, assignment_id, extended(was, extension), extended(due, extension))
  })
}

// The same for one student's own due date. A token that has come back would be spent again too.
pub fn Portfolio.would_make_late(
  self,
  db: State,
  assignment_id: Str,
  was: Moment?,
  due: Moment?,
) -> Bool {
  claim result == db.is_made_late((@course_id, assignment_id, @student_id), was, due)

  db.receipts((@course_id, assignment_id, @student_id), @reader).any(
    it => (it.number == 1 or it.price is :lateness)
      and not is_late(was, it.handed_in_at)
      and is_late(due, it.handed_in_at)
  )
}

pub fn Portfolio.tokens_left(self, db: State) -> Int? {
  db.tokens_left(@course_id, @student_id, @reader)
}

pub fn Portfolio.extra_tokens(self, db: State) -> Int { db.extra(@course_id, @student_id, @reader) }

pub fn Portfolio.spent_on(self, db: State, assignment_id: Str) -> List<Receipt> {
  db.spent_on((@course_id, assignment_id, @student_id), @reader)
}

pub fn Portfolio.next_price(self, db: State, assignment_id: Str, now: Moment) -> Price {
  db.next_price((@course_id, assignment_id, @student_id), @reader, now)
}

pub fn Portfolio.extension(self, db: State, assignment_id: Str) -> Moment? {
  db.extension((@course_id, assignment_id, @student_id), @reader)
}

pub fn Portfolio.due(self, db: State, assignment_id: Str) -> Moment? {
  db.due((@course_id, assignment_id, @student_id), @reader)
}

pub fn Portfolio.target(self, db: State) -> Letter? {
  stored = try db.targets.get((@course_id, @student_id))
  stored.read(@reader) else panic("the reader is for someone else's target")
}

pub fn Portfolio.newest_number(self, db: State, assignment_id: Str) -> Int {
  db.newest_number((@course_id, assignment_id, @student_id))
}

pub fn Portfolio.version_numbers(self, db: State, assignment_id: Str) -> List<Int> {
  numbers_to(@newest_number(db, assignment_id))
}

pub fn Portfolio.text_bytes(self, db: State, assignment_id: Str) -> Int {
  db.text_bytes((@course_id, assignment_id, @student_id), @reader)
}

pub fn Portfolio.status(self, db: State, assignment_id: Str) -> Status {
  db.status((@course_id, assignment_id, @student_id), @reader)
}

pub fn Portfolio.version(self, db: State, assignment_id: Str, number: Int) -> Version? {
  stored = try db.versions.get((@course_id, assignment_id, @student_id, number))
  stored.read(@reader)
}

pub fn Portfolio.verdict_count(self, db: State, assignment_id: Str, number: Int) -> Int {
  db.verdicts.count_under((@course_id, assignment_id, @student_id, number))
}

// The verdicts on one version, oldest first.
pub fn Portfolio.verdicts(self, db: State, assignment_id: Str, number: Int) -> List<Verdict> {
  numbers_to(@verdict_count(db, assignment_id, number)).map(nth => {
    stored = db.verdicts.get((@course_id, assignment_id, @student_id, number, nth))
    copy (stored?.read(@reader) else panic("the verdicts have no gaps, and are the reader's"))
  })
}

// Private rows are fetched by number, since privacy.stet's proofs can't follow a walk over them.
fn numbers_to(last: Size) -> List<Int> { List.filled_by(last, i => i + 1) }
