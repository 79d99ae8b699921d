// Making courses, listing them, and their settings.
import calls { Edit }
import server/backend { After, Now, Tx, User }
import ../share/syllabus { CourseDetails }
import ../share/tokens { is_no_stricter }
import ./access
import ./access { Member }
import ./account
import ./join_codes
import ./notice
import ./state { Course, State }

pub data CourseSummary {
  key id: Text,
  details: CourseDetails,
  instructor: Text,
  is_teaching: Bool,
  is_closed: Bool,
}

pub data Home { courses: List<CourseSummary>, may_make_courses: Bool }

fn summarize(db: State, member: Member, now: Moment) -> CourseSummary {
  CourseSummary {
    id: member.course_id,
    details: member.course.details,
    instructor: account.name_of(db, member.course.instructor_id),
    is_teaching: member.is_instructor(),
    is_closed: member.course.details.is_closed(now),
  }
}

export query mine(user: User, now: Now, db: State) -> Home {
  Home {
    courses: access.memberships(db, user).map(member => summarize(db, member, now)),
    may_make_courses: access.may_make_courses(user),
  }
}

export query one(user: User, now: Now, db: State, course_id: Text) -> CourseSummary {
  summarize(db, access.member(db, user, course_id), now)
}

// A transaction can't draw random numbers, so the code is made first, and `save` is the
// transaction.
export mutation create(_: User, details: CourseDetails) -> After<NewCourse, Text> {
  After(NewCourse { details, join_code: join_codes.random() })
}

pub data NewCourse { details: CourseDetails, join_code: Text }

pub NewCourse is backend.Change {
  fn save(self, user: User, edit db: State, edit tx: Tx) -> Text {
    access.check_may_make_courses(user)
    id = tx.new_id()
    db.courses.insert(id, Course {
      instructor_id: user.id,
      details: @details,
      join_code: @join_code,
    })

    id
  }
}

export mutation update(
  user: User,
  edit db: State,
  edit tx: Tx,
  course_id: Text,
  change: Edit<CourseDetails>,
) -> CourseDetails {
  instructor = access.instructor(db, user, course_id)
  course = instructor.course
  details = change.over(course.details)
  if instructor.has_work(db) {
    notice.check(course.details.closes_at, details.closes_at, tx.now, "closes_at")
    if not is_no_stricter(course.details.allowance, details.allowance) {
      fail calls.invalid(
        "Work has been handed in, so tokens can't be lowered or turned on.",
        field: "allowance",
      )
    }
  }

  db.courses.put(course_id, Course { ..course, details })
  details
}
