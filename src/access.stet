// Who may see and do what. Queries and mutations get their rows from these functions, and don't
// test the user themselves.
part portfolio

import calls
import server/backend { User }
import server/private_rows { Reader }
import ../share/grades { Letter }
import ../share/pieces { Status }
import ../share/syllabus { Assignment, extended, is_late }
import ../share/tokens { Price, Receipt }
import ./join_codes
import ./roles { Role }
import ./state { Course, Enrollment, owner_of_work, State, unsealed, Verdict, Version }

pub fn may_make_courses(user: User) -> Bool { user.role >= Role.instructor.rank() }

pub fn check_may_make_courses(user: User) {
  if not may_make_courses(user) {
    fail calls.forbidden("Only an instructor can make a course. Ask an admin for that role.")
  }
}

pub fn is_wrong_code(db: State, code: Str) -> Bool {
  db.courses.count_by(it => it.join_code, join_codes.lookup_key(code)) == 0
}

pub fn no_such_code() -> calls.CallError {
  calls.invalid("No course has that code. Check it with your instructor.", field: "code")
}

// Returns the id of the course that has this code.
pub fn course_to_join(db: State, user: User, code: Str, now: Moment) -> Text {
  (course_id, course) =
    db.courses.find(it => it.join_code, join_codes.lookup_key(code)) else fail no_such_code()
  if db.teaches(user.id, course_id) {
    fail calls.forbidden("You teach that course, so you can't take it.")
  }

  if db.enrollments.get((course_id, user.id))?.is_removed == true {
    fail calls.forbidden("You were removed from that course. Its instructor can let you back in.")
  }

  if course.details.is_closed(now) and not db.attends(user.id, course_id) {
    fail calls.forbidden("That course has closed, so it isn't taking new students.")
  }

  course_id
}

// Someone who teaches or takes a course. Only this module can make a `check`, so a function that
// takes one knows that the test has passed.
pub check Member { pub readonly course_id: Text, pub readonly course: Course, user_id: Text }

pub fn Member.is_instructor(self) -> Bool { @course.instructor_id == @user_id }

fn find_member(db: State, user: User, course_id: Str) -> Member? {
  course = try db.courses.get(course_id)
  if course.instructor_id != user.id and not db.attends(user.id, course_id) { return none }
  Member { course_id, course, user_id: user.id }
}

// An outsider gets the same answer whether or not the course exists.
pub fn member(db: State, user: User, course_id: Str) -> Member {
  claim if succeeds { result.user_id == user.id and result.course_id == course_id }
  claim if succeeds {
    db.teaches(user.id, course_id) or db.attends(user.id, course_id)
  }

  // This reads the rows itself, so that a slip in `attends` can't change it too.
  claim succeeds
    == (db.courses.row(course_id) is some(course)
      and (course.instructor_id == user.id
        or db.enrollments.row((course_id, user.id))?.is_removed == false))

  find_member(db, user, course_id) else fail calls.not_found("You aren't in that course.")
}

pub fn student(db: State, user: User, course_id: Str) -> Member {
  found = member(db, user, course_id)
  if found.is_instructor() or not db.attends(user.id, course_id) {
    fail calls.forbidden("That's only for the course's students.")
  }

  found
}

// The courses that the user is in, newest first.
pub fn memberships(db: State, user: User) -> List<Member> {
  taught = db.courses.all_with_key(it => it.instructor, user.id).keys()
  taken = db.enrollments.all_with_key(it => it.student, user.id).keys().map(key => key.0)
  (taught + taken).sorted().reversed().filter_map(course_id => find_member(db, user, course_id))
}

// The soonest due come first, and those with no date come last, in the order that they were posted.
pub fn Member.assignments(self, db: State) -> List<Assignment> {
  claim result.all_distinct(it => it.id)
  claim every it in result {
    db.assignments.row((@course_id, it.id))?.details == it.details
  }

  claim every id: Text {
    if db.assignments.row((@course_id, id)) is not none {
      any it in result { it.id == id }
    }
  }

  posted = db.assignments.all()
    .under(@course_id)
    .to_list()
    .map(((key, saved)) => Assignment { id: key.1, details: saved.details })
  posted.sorted_by(it => (it.details.due is none, it.details.due else Moment.epoch()))
}

pub fn Member.assignment(self, db: State, id: Str) -> Assignment {
  details = db.assignments.get((@course_id, id))?.details
    else fail calls.not_found("That assignment isn't in the course. It may have been deleted.")
  Assignment { id, details }
}

// The course's own instructor.
pub check Instructor { pub readonly course_id: Text, pub readonly course: Course }

pub fn instructor(db: State, user: User, course_id: Str) -> Instructor {
  claim if succeeds { db.courses.row(result.course_id)?.instructor_id == user.id }

  course = member(db, user, course_id).course
  if course.instructor_id != user.id {
    fail calls.forbidden("That's only for the course's instructor.")
  }

  Instructor { course_id, course }
}

pub fn Instructor.as_member(self) -> Member {
  Member { course_id: @course_id, course: @course, user_id: @course.instructor_id }
}

pub fn Instructor.has_work(self, db: State) -> Bool { db.versions.count_under(@course_id) > 0 }

pub fn Instructor.has_work_for(self, db: State, assignment_id: Str) -> Bool {
  db.versions.count_under((@course_id, assignment_id)) > 0
}
