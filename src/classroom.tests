// Sets up a course for the other files' scenes.
import calls { Edit, ExportCall, Seen }
import test_tabs { BrowserTab }
import time
import server/scenarios { move_clock, TestClient, wait }
import ../share/grades { bundle_of, essay, KindId, lab, Letter }
import ../share/pieces { Outcome }
import ../share/scheme { Scheme, scheme_of, usual_scheme }
import ../share/standing { Standing }
import ../share/syllabus { Assignment, AssignmentDetails, CourseDetails }
import ../share/tokens { TokenCount }
import ./assignments
import ./batches { Shown }
import ./budgets
import ./courses
import ./enrollment
import ./extensions { Extension }
import ./handing_in
import ./people { invited }
import ./progress
import ./schemes
import ./verdicts { Reading }
import ./work { History }

// Takes a day and a time in 2027, such as "03-08T12:00".
pub fn at(day_and_time: Str) -> Moment {
  time.parse("2027-{day_and_time}:00Z") else panic("that's a time")
}

pub fn set_clock(day_and_time: Str) { move_clock(at(day_and_time) - Clock.now()) }

pub data Classroom { id: Text, instructor: TestClient }

pub fn unpublished_course(name: Str = "Ida") -> Classroom {
  (instructor, _) = invited(name, :instructor)
  id = instructor.send(Server.courses.create(CourseDetails { title: "Ecology with {name}" }))
  Classroom { id, instructor }
}

pub fn published_course(name: Str = "Ida") -> Classroom {
  course = unpublished_course(name)
  course.publish(usual_scheme())
  course
}

// Returns the course, and the ids of Labs 1, 2 and 3 and of the essay, which has no due date.
pub fn ecology(allowance: TokenCount? = 2) -> (Classroom, List<Text>, Text) {
  course = unpublished_course()
  course.publish(scheme_of([bundle_of(:a, 3, 1), bundle_of(:b, 2, 1), bundle_of(:c, 1, 0)]))
  course.close_at(at("03-31T12:00"))
  course.set_allowance(allowance)
  labs = [(1, "03-01T12:00"), (2, "03-08T12:00"), (3, "03-15T12:00")].map(
    ((number, due)) => course.post("Lab {number}", lab, due: at(due))
  )
  wolves = course.post("Wolves", essay)
  (course, labs, wolves)
}

pub fn Classroom.publish(self, scheme: Scheme) {
  current = @instructor.send(Server.schemes.published(@id))
  _ = @instructor.send(Server.schemes.publish(@id, Edit.of(current, scheme)))
}

// Opens one of the course's screens as its instructor.
pub fn Classroom.open(self, section: Str) -> BrowserTab {
  @instructor.open_tab("/courses/{@id}/{section}")
}

pub fn Classroom.code(self) -> Text { @instructor.send(Server.enrollment.join_code(@id)) }

pub fn Classroom.close_at(self, closes_at: Moment?) {
  details = @instructor.send(Server.courses.one(@id)).details
  _ = @instructor.send(Server.courses.update(@id, Edit.of(details, CourseDetails {
    ..details,
    closes_at,
  })))
}

pub fn Classroom.set_allowance(self, allowance: TokenCount?) {
  details = @instructor.send(Server.courses.one(@id)).details
  change = Edit.of(details, CourseDetails { ..details, allowance })
  _ = @instructor.send(Server.courses.update(@id, change))
}

// Gives the notice that a course with work takes, and waits until it has closed.
pub fn Classroom.close_after_notice(self) {
  @close_at(Clock.now() + 169h)
  wait(169h)
}

// Posts an assignment, and returns its id.
pub fn Classroom.post(self, title: Str, kind: KindId, due: Moment? = none) -> Text {
  @instructor.send(Server.assignments.add(@id, AssignmentDetails { title, kind, due }))
}

pub fn Classroom.assignment(self, id: Str) -> Assignment {
  posted = @instructor.send(Server.assignments.list(@id))
  posted.first_where(it => it.assignment.id == id)?.assignment else panic("it was posted")
}

pub fn Classroom.set_due(self, id: Str, due: Moment?) {
  details = @assignment(id).details
  change = Edit.of(details, AssignmentDetails { ..details, due })
  _ = @instructor.send(Server.assignments.update(@id, id, change))
}

pub fn Classroom.delete(self, id: Str) {
  @instructor.send(Server.assignments.delete(@id, Seen.of(@assignment(id))))
}

pub data Learner { id: Text, name: Text, course_id: Text, client: TestClient }

pub fn Classroom.enroll(self, name: Str) -> Learner {
  (client, id) = invited(name)
  Learner { id, name, course_id: client.send(Server.enrollment.join(@code())), client }
}

pub fn Classroom.enroll_each(self, names: [Str]) -> List<Learner> {
  names.map(name => @enroll(name))
}

pub fn Classroom.set_removed(self, student: Learner, is_removed: Bool) {
  @instructor.send(Server.enrollment.set_removed(@id, student.id, is_removed))
}

pub fn Classroom.remove(self, student: Learner) { @set_removed(student, true) }

pub fn Classroom.let_back_in(self, student: Learner) { @set_removed(student, false) }

pub fn Learner.open(self, section: Str) -> BrowserTab {
  @client.open_tab("/courses/{@course_id}/{section}")
}

pub fn Learner.aim_for(self, target: Letter) {
  @client.send(Server.progress.choose_target(@course_id, target))
}

pub fn Learner.history(self, assignment_id: Str) -> History {
  @client.send(Server.work.history(@course_id, assignment_id, none))
}

// How many verdicts each of their versions has.
pub fn Learner.verdict_counts(self, assignment_id: Str) -> List<Int> {
  @history(assignment_id).versions.map(it => Int(it.verdicts.size))
}

pub fn Learner.standing(self) -> Standing {
  @client.send(Server.progress.standing(@course_id, none))
}

pub fn Learner.tokens_left(self) -> Int? {
  @client.send(Server.budgets.one(@course_id, none))?.left
}

// The call that would give them this many more.
pub fn Learner.giving_tokens(self, count: Int) -> ExportCall<()> {
  given: Int = @client.send(Server.budgets.one(@course_id, none))?.extra else 0
  Server.budgets.give(@course_id, @id, Seen.of(given), count)
}

// The call that would give them an extension, or change the one that they have.
pub fn Learner.extending(self, assignment_id: Str, due: Moment?) -> ExportCall<Extension> {
  was = @standing().pieces.first_where(it => it.assignment_id == assignment_id)?.extension
  change = Edit.of(Extension { due: was }, Extension { due })
  Server.extensions.give(@course_id, assignment_id, @id, change)
}

pub fn Classroom.extend(self, student: Learner, assignment_id: Str, due: Moment?) {
  _ = @instructor.send(student.extending(assignment_id, due))
}

pub type Attachment = calls.Upload<10_000_000>

pub fn text_file(name: Str, contents: Str) -> Attachment {
  calls.Upload { client_file_name: name, client_content_type: "text/plain", bytes: contents.bytes }
}

// The call that their page would make now, if it showed that cost.
pub fn Learner.handing_in(
  self,
  assignment_id: Str,
  text: Str,
  cost: Int = 0,
  file: Attachment? = none,
) -> ExportCall<()> {
  follows = Seen<Int>.of(@history(assignment_id).versions.size)
  Server.handing_in.send(@course_id, assignment_id, follows, cost, text, file)
}

pub fn Learner.hand_in(
  self,
  assignment_id: Str,
  text: Str = "My answer.",
  cost: Int = 0,
  file: Attachment? = none,
) {
  @client.send(@handing_in(assignment_id, text, cost: cost, file: file))
}

pub fn padding(words: Int) -> Text { " frog".repeat(words) }

// Each hands in "Notes by NAME." and that many more words. Five pieces of 300 make a waiting page
// that's several screens long.
pub fn hand_in_by_turns(students: [Learner], assignment_id: Str, more_words: Int = 300) {
  for student in students {
    student.hand_in(assignment_id, "Notes by {student.name}.{padding(more_words)}")
    wait(1s)
  }
}

// The call that would mark the version of theirs that's newest now.
pub fn Learner.marking(
  self,
  assignment_id: Str,
  outcome: Outcome,
  feedback: Str,
) -> ExportCall<()> {
  newest = copy (@history(assignment_id).versions.last() else panic("nothing was handed in"))
  reading = Reading {
    course_id: @course_id,
    assignment_id,
    student_id: @id,
    number: newest.number,
    verdict_count: newest.verdicts.size,
  }

  Server.verdicts.give(Seen.of(reading), outcome, feedback)
}

pub fn Classroom.mark(
  self,
  student: Learner,
  assignment_id: Str,
  outcome: Outcome,
  feedback: Str = "My feedback.",
) {
  @instructor.send(student.marking(assignment_id, outcome, feedback))
}

// The call that "Accept all" would make, on a page that's opened now.
pub fn Classroom.accepting_all(self, assignment_id: Str, feedback: Str = "") -> ExportCall<Int> {
  shown = @instructor.send(Server.batches.waiting(@id, assignment_id)).entries
    .map(it => Shown { student_id: it.piece.student_id, number: it.version.number })
  Server.batches.accept(@id, assignment_id, shown, feedback)
}

// Has the student hand in each of these, and the instructor accept it.
pub fn Classroom.accept(self, student: Learner, assignment_ids: [Text]) {
  for id in assignment_ids {
    student.hand_in(id)
    @mark(student, id, :accepted)
  }
}
