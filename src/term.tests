// Whole courses, run at random or through crashes.
import server/scenarios { kill, start }
import ../share/grades { essay, lab, Letter }
import ../share/pieces { Outcome, Status }
import ./classroom { Classroom, Learner, published_course }
import ./main { play }
import ./marking
import ./progress
import ./roster

with scenarios

// The first three assignments are labs, and the last two are essays.
type Position = Int where 0 <= it <= 4

type Event = hand_in | mark(Outcome) | mark_while_revising(Outcome) | hand_in_and_accept

// This is `usual_scheme` written out by hand, and shares no code with the server.
fn model_grade(statuses: [Status]) -> Letter? {
  labs = statuses[..3].count(status => status is :accepted)
  essays = statuses[3..].count(status => status is :accepted)
  if labs == 3 and essays == 2 { return Letter.a }
  if labs >= 2 and essays >= 1 { return Letter.b }
  if labs >= 2 { Letter.c } else { none }
}

table model_status(before: Status, event: Event) -> Status {
  :not_started | :mark(_) or :mark_while_revising(_)     => :not_started
  _            | :mark(:accepted) or :hand_in_and_accept => :accepted
  _            | :mark(:returned)                        => :returned
  :accepted    | :mark_while_revising(:returned)         => :returned
  :accepted    | _                                       => :accepted
  _            | _                                       => :waiting
}

fn act(course: Classroom, student: Learner, id: Str, event: Event, text: Str) {
  status = student.history(id).status
  if status is :not_started and event is :mark(_) | :mark_while_revising(_) { return }
  match event {
    :hand_in => try_to_hand_in(student, id, text)
    :mark(outcome) => course.mark(student, id, outcome)
    :mark_while_revising(outcome) => {
      on_older_version = student.marking(id, outcome, "Noted.")
      try_to_hand_in(student, id, text)
      course.instructor.send(on_older_version)
    }
    :hand_in_and_accept => {
      try_to_hand_in(student, id, text)
      course.mark(student, id, :accepted)
    }
  }
}

fn try_to_hand_in(student: Learner, id: Str, text: Str) {
  student.hand_in(id, text) catch e { expect e.message.starts_with("This has been accepted") }
}

fn check_against_model(course: Classroom, student: Learner, ids: [Text], statuses: [Status]) {
  standing = student.client.send(Server.progress.standing(course.id, none))
  expect standing.pieces.map(piece => piece.status) == statuses
  expect course.instructor.send(Server.roster.list(course.id))[0].earned == model_grade(statuses)

  waiting = course.instructor.send(Server.marking.list(course.id))
  expect waiting.size == statuses.count(status => status is :waiting)
  for piece in waiting {
    var if_accepted: List<Status> = copy statuses
    if_accepted[ids.find(piece.assignment_id) else panic("it was posted")] = :accepted
    expect (piece.effect is :completes(_)) == (model_grade(if_accepted) != model_grade(statuses))
  }
}

test "grades and the marking list follow a plain model, and last through a restart" (
  events: [(Position, Event); 14],
) {
  set_time_limit(5m)
  play(() => {
    course = published_course()
    (ann, ids) =
      (course.enroll("Ann"), [lab, lab, lab, essay, essay].map(kind => course.post("Work", kind)))
    var statuses = List.filled(5, Status.not_started)
    for step, (position, event) in events {
      act(course, ann, ids[position], event, "Draft {step}")
      statuses[position] = model_status(statuses[position], event)
      check_against_model(course, ann, ids, statuses)
    }

    kill()
    start([])
    check_against_model(course, ann, ids, statuses)
  })
}

test "a verdict and a revision are each saved once, even if the server crashes or its disk fails" {
  set_time_limit(5m)
  play(() => {
    course = published_course()
    (ann, pond) = (course.enroll("Ann"), course.post("Pond", lab))
    ann.hand_in(pond, "Frogs.")
    (returning, revising) =
      (ann.marking(pond, :returned, "Look again."), ann.handing_in(pond, "Toads."))
    instructor = course.instructor.with_header("idempotency-key", "the-verdict")
    student = ann.client.with_header("idempotency-key", "the-revision")
    _ = simulate(() => (instructor.post_call(returning), student.post_call(revising)))
    instructor.send(returning)
    student.send(revising)
    expect ann.history(pond).versions.map(it => it.verdicts.size) == [1, 0]
  })
}
