// Who may see and do what. Queries and mutations get their rows from these functions, and don't
// test the user themselves.
import calls
import server/backend { User }
import ./roles { Role }
import ./state { Course, State }

pub fn may_make_courses(user: User) -> Bool { user.role >= Role.instructor.rank() }

pub fn check_may_make_courses(user: User) {
  if not may_make_courses(user) {
    fail calls.forbidden("Only an instructor can make a course. Ask an admin for that role.")
  }
}

// Someone who is in a course. Only this module can make a `check`, so no export can skip the test.
pub check Member { pub readonly course_id: Text, pub readonly course: Course }

// The courses that the user is in, newest first.
pub fn memberships(db: State, user: User) -> List<Member> {
  db.courses
    .all_with_key(it => it.instructor, user.id)
    .reversed()
    .to_list()
    .map(((course_id, course)) => Member { course_id, course })
}

// An outsider gets the same answer whether or not the course exists.
pub fn member(db: State, user: User, course_id: Str) -> Member {
  if db.courses.get(course_id) is some(course) and course.instructor_id == user.id {
    return Member { course_id, course }
  }

  fail calls.not_found("You aren't in that course.")
}

// The course's own instructor.
pub check Instructor { pub readonly course_id: Text, pub readonly course: Course }

pub fn instructor(db: State, user: User, course_id: Str) -> Instructor {
  claim if succeeds { db.courses.row(result.course_id)?.instructor_id == user.id }

  course = member(db, user, course_id).course
  if course.instructor_id != user.id {
    fail calls.forbidden("That's only for the course's instructor.")
  }

  Instructor { course_id, course }
}
