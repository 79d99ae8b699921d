// These tests break each rule on purpose. The mutations never do, so nothing else would notice if a
// rule were weakened or removed.

// Ida teaches the course "bio".
fn sample_state() -> State {
  var sample = State {}
  sample.courses.insert("bio", course_of("ida"))
  sample
}

fn course_of(instructor_id: Str) -> Course {
  Course { instructor_id, details: CourseDetails { title: "Biology" } }
}

fn is_allowed(user_id: Str, role: Role = :student, make_edit: fn(edit State)) -> Bool {
  before = sample_state()
  var after = copy before, tx = saved_state.fake_tx(user_id, Moment.epoch(), role.rank())
  make_edit(edit after)
  saved_state.run_rules(before, after, edit tx)
  tx.broken_rule is none
}

test "only an admin sets someone else's name" {
  expect is_allowed("ann", db => db.names.put("ann", "Ann"))
  expect is_allowed("bo", :admin, db => db.names.put("ann", "Ann"))
  expect not is_allowed("bo", :instructor, db => db.names.put("ann", "Ann"))
}

test "only its instructor makes or changes a course" {
  expect is_allowed("jo", :instructor, db => db.courses.put("art", course_of("jo")))
  expect not is_allowed("jo", :student, db => db.courses.put("art", course_of("jo")))
  expect not is_allowed("jo", :admin, db => db.courses.put("art", course_of("ida")))
  expect not is_allowed("jo", :admin, db => db.courses.put("bio", course_of("jo")))
}
