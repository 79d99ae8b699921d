// These tests break each rule on purpose. The mutations never do, so nothing else would notice if a
// rule were weakened or removed.

// Ida teaches the course "bio". Ann takes it, and Rex has been removed from it.
fn sample_state() -> State {
  var sample = State {}
  sample.courses.insert("bio", course_of("ida"))
  sample.enrollments.insert(("bio", "ann"), Enrollment {})
  sample.enrollments.insert(("bio", "rex"), Enrollment { is_removed: true })
  sample
}

fn course_of(instructor_id: Str) -> Course {
  Course { instructor_id, details: CourseDetails { title: "Biology" }, join_code: instructor_id }
}

fn is_allowed(user_id: Str, role: Role = :student, make_edit: fn(edit State)) -> Bool {
  before = sample_state()
  var after = copy before, tx = saved_state.fake_tx(user_id, Moment.epoch(), role.rank())
  make_edit(edit after)
  saved_state.run_rules(before, after, edit tx)
  tx.broken_rule is none
}

test "only an admin sets someone else's name" {
  expect is_allowed("ann", db => db.names.put("ann", "Ann"))
  expect is_allowed("bo", :admin, db => db.names.put("ann", "Ann"))
  expect not is_allowed("bo", :instructor, db => db.names.put("ann", "Ann"))
}

test "only its instructor makes or changes a course" {
  expect is_allowed("jo", :instructor, db => db.courses.put("art", course_of("jo")))
  expect not is_allowed("jo", :student, db => db.courses.put("art", course_of("jo")))
  expect not is_allowed("jo", :admin, db => db.courses.put("art", course_of("ida")))
  expect not is_allowed("jo", :admin, db => db.courses.put("bio", course_of("jo")))
}

test "students enroll themselves and choose their own targets" {
  (aiming, removed) = (Enrollment { target: :a }, Enrollment { is_removed: true })
  expect is_allowed("bo", db => db.enrollments.put(("bio", "bo"), aiming))
  expect is_allowed("ann", db => db.enrollments.put(("bio", "ann"), aiming))
  expect is_allowed("ida", db => db.enrollments.put(("bio", "ann"), removed))
  expect not is_allowed(each("ida", "bo"), db => db.enrollments.put(("bio", "ann"), aiming))
  expect not is_allowed("ida", db => db.enrollments.put(("bio", "ida"), Enrollment {}))
  expect not is_allowed("rex", db => db.enrollments.put(("bio", "rex"), Enrollment {}))
  expect not is_allowed("rex", db => db.enrollments.remove(("bio", "rex")))
}

test "only a course's instructor sets its assignments" {
  moss = SavedAssignment { details: AssignmentDetails { title: "Moss", kind: 1 } }
  expect is_allowed("ida", db => db.assignments.put(("bio", "moss"), moss))
  expect not is_allowed("ann", :admin, db => db.assignments.put(("bio", "moss"), moss))
}
