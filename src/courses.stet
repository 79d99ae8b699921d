// Making courses, and listing them.
import server/backend { Tx, User }
import ../share/syllabus { CourseDetails }
import ./access
import ./access { Member }
import ./account
import ./state { Course, State }

pub data CourseSummary { key id: Text, details: CourseDetails, instructor: Text }

pub data Home { courses: List<CourseSummary>, may_make_courses: Bool }

fn summarize(db: State, member: Member) -> CourseSummary {
  CourseSummary {
    id: member.course_id,
    details: member.course.details,
    instructor: account.name_of(db, member.course.instructor_id),
  }
}

export query mine(user: User, db: State) -> Home {
  Home {
    courses: access.memberships(db, user).map(member => summarize(db, member)),
    may_make_courses: access.may_make_courses(user),
  }
}

export mutation create(user: User, edit db: State, edit tx: Tx, details: CourseDetails) -> Text {
  access.check_may_make_courses(user)
  id = tx.new_id()
  db.courses.insert(id, Course { instructor_id: user.id, details })
  id
}

export query one(user: User, db: State, course_id: Text) -> CourseSummary {
  summarize(db, access.member(db, user, course_id))
}
