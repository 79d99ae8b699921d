// Publishing a course's grades.
import calls { Edit }
import server/backend { User }
import ../share/scheme { Scheme }
import ./access
import ./state { Course, State }

export query published(user: User, db: State, course_id: Text) -> Scheme {
  access.member(db, user, course_id).course.scheme
}

export mutation publish(
  user: User,
  edit db: State,
  course_id: Text,
  change: Edit<Scheme>,
) -> Scheme {
  course = access.instructor(db, user, course_id).course
  entered = change.over(course.scheme)
  if entered.problem() is some(problem) { fail calls.invalid(problem) }
  scheme = entered.tidied()
  db.courses.put(course_id, Course { ..course, scheme })
  scheme
}
