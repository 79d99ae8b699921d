// Sets up a course for the other files' scenes.
import calls { Edit }
import test_tabs { BrowserTab }
import server/scenarios { TestClient }
import ../share/grades { KindId }
import ../share/scheme { Scheme, usual_scheme }
import ../share/syllabus { AssignmentDetails, CourseDetails }
import ./assignments
import ./courses
import ./enrollment
import ./people { invited }
import ./schemes

pub data Classroom { id: Text, instructor: TestClient }

pub fn unpublished_course(name: Str = "Ida") -> Classroom {
  (instructor, _) = invited(name, :instructor)
  id = instructor.send(Server.courses.create(CourseDetails { title: "Ecology with {name}" }))
  Classroom { id, instructor }
}

pub fn published_course(name: Str = "Ida") -> Classroom {
  course = unpublished_course(name)
  course.publish(usual_scheme())
  course
}

pub fn Classroom.publish(self, scheme: Scheme) {
  current = @instructor.send(Server.schemes.published(@id))
  _ = @instructor.send(Server.schemes.publish(@id, Edit.of(current, scheme)))
}

// Opens one of the course's screens as its instructor.
pub fn Classroom.open(self, section: Str) -> BrowserTab {
  @instructor.open_tab("/courses/{@id}/{section}")
}

pub fn Classroom.code(self) -> Text { @instructor.send(Server.enrollment.join_code(@id)) }

// Posts an assignment, and returns its id.
pub fn Classroom.post(self, title: Str, kind: KindId, due: Moment? = none) -> Text {
  @instructor.send(Server.assignments.add(@id, AssignmentDetails { title, kind, due }))
}

pub data Learner { id: Text, course_id: Text, client: TestClient }

pub fn Classroom.enroll(self, name: Str) -> Learner {
  (client, id) = invited(name)
  Learner { id, course_id: client.send(Server.enrollment.join(@code())), client }
}

pub fn Learner.open(self, section: Str) -> BrowserTab {
  @client.open_tab("/courses/{@course_id}/{section}")
}
