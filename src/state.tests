// These tests break each rule on purpose. The mutations never do, so nothing else would notice if a
// rule were weakened or removed.
import ../share/grades { bundle_of, essay, KindId, lab }
import ../share/scheme { renamed, scheme_of }

// Ida teaches the course "bio". Ann takes it, and Rex has been removed from it. Ann's "moss" is
// accepted, her "pond" is waiting, and nobody has started "soil".
fn sample_state() -> State {
  var sample = State {}
  set_labs_for_a(edit sample, 3)
  sample.enrollments.insert(("bio", "ann"), Enrollment {})
  sample.enrollments.insert(("bio", "rex"), Enrollment { is_removed: true })
  for id in ["moss", "pond", "soil"] { put_assignment(edit sample, id, lab) }
  for id in ["moss", "pond"] { put_version(edit sample, id, "ann", 1) }
  put_verdict(edit sample, "moss", "ann", 1, :accepted)
  sample
}

fn put_target(edit db: State, student_id: Str, target: Letter) {
  db.targets.put(("bio", student_id), Private(owner_of_work("bio", student_id), target))
}

fn put_assignment(edit db: State, id: Str, kind: KindId) {
  db.assignments.put(("bio", id), SavedAssignment {
    details: AssignmentDetails { title: "A title", kind },
  })
}

fn put_version(
  edit db: State,
  assignment_id: Str,
  student_id: Str,
  number: Int,
  text: Str = "Words",
  price: Price = :free,
) {
  version = Version { text, handed_in_at: Moment.epoch(), price }
  db.versions.put(
    ("bio", assignment_id, student_id, number),
    Private(owner_of_work("bio", student_id), version),
  )
}

fn put_verdict(
  edit db: State,
  assignment_id: Str,
  student_id: Str,
  number: Int,
  outcome: Outcome,
  verdict_number: Int = 1,
) {
  verdict = Verdict { outcome, feedback: "", given_at: Moment.epoch() }
  db.verdicts.put(
    ("bio", assignment_id, student_id, number, verdict_number),
    Private(owner_of_work("bio", student_id), verdict),
  )
}

fn set_labs_for_a(edit db: State, labs: Int) {
  db.courses.put("bio", Course { ..course_of("ida"), scheme: scheme_of([bundle_of(:a, labs, 0)]) })
}

fn course_of(instructor_id: Str) -> Course {
  Course { instructor_id, details: CourseDetails { title: "Biology" }, join_code: instructor_id }
}

fn is_allowed(user_id: Str, role: Role = :student, make_edit: fn(edit State)) -> Bool {
  is_allowed_from(sample_state(), user_id, role, make_edit)
}

fn is_allowed_from(
  before: State,
  user_id: Str,
  role: Role = :student,
  make_edit: fn(edit State),
) -> Bool {
  var after = copy before, tx = saved_state.fake_tx(user_id, Moment.epoch(), role.rank())
  make_edit(edit after)
  saved_state.run_rules(before, after, edit tx)
  tx.broken_rule is none
}

test "only an admin sets someone else's name" {
  expect is_allowed("ann", db => db.names.put("ann", "Ann"))
  expect is_allowed("bo", :admin, db => db.names.put("ann", "Ann"))
  expect not is_allowed("bo", :instructor, db => db.names.put("ann", "Ann"))
}

test "only its instructor makes or changes a course" {
  expect is_allowed("jo", :instructor, db => db.courses.put("art", course_of("jo")))
  expect not is_allowed("jo", :student, db => db.courses.put("art", course_of("jo")))
  expect not is_allowed("jo", :admin, db => db.courses.put("art", course_of("ida")))
  expect not is_allowed("jo", :admin, db => db.courses.put("bio", course_of("jo")))
}

test "students enroll themselves, and only their instructor removes them" {
  (readdressed, removed) = (Enrollment { email: "x@example.com" }, Enrollment { is_removed: true })
  expect is_allowed("bo", db => db.enrollments.put(("bio", "bo"), Enrollment {}))
  expect is_allowed("ida", db => db.enrollments.put(("bio", "ann"), removed))
  expect not is_allowed("bo", db => db.enrollments.put(("bio", "ann"), removed))
  expect not is_allowed(
    each("ida", "ann", "bo"),
    db => db.enrollments.put(("bio", "ann"), readdressed),
  )
  expect not is_allowed("ida", db => db.enrollments.put(("bio", "ida"), Enrollment {}))
  expect not is_allowed("rex", db => db.enrollments.put(("bio", "rex"), Enrollment {}))
  expect not is_allowed("rex", db => db.enrollments.remove(("bio", "rex")))
}

test "nobody joins a closed course" {
  var before = sample_state()
  set_closing(edit before, Moment.epoch() + 1ms)
  expect is_allowed_from(before, "bo", db => db.enrollments.put(("bio", "bo"), Enrollment {}))
  set_closing(edit before, Moment.epoch())
  expect not is_allowed_from(before, "bo", db => db.enrollments.put(("bio", "bo"), Enrollment {}))
  expect is_allowed_from(before, "ida", db => db.enrollments.put(("bio", "rex"), Enrollment {}))
}

test "students choose their own targets" {
  expect is_allowed("ann", db => put_target(edit db, "ann", :a))
  expect not is_allowed(each("ida", "bo", ""), db => put_target(edit db, "ann", :a))
  expect not is_allowed("rex", db => put_target(edit db, "rex", :a))
}

test "an old target can't be changed or lost as it's moved" {
  var unmoved = sample_state()
  unmoved.enrollments.put(("bio", "ann"), Enrollment { old_target: :a })
  moved: Letter? = each(some(Letter.a), some(Letter.b), none)
  expect (moved == Letter.a) == is_allowed_from(unmoved, "", db => {
    db.enrollments.put(("bio", "ann"), Enrollment {})
    if moved is some(target) { put_target(edit db, "ann", target) }
  })
}

test "a target, gift of tokens, extension, version or verdict is private to its student" {
  owner = each("bio/bo", "art/ann")
  version = Version { text: "Words", handed_in_at: Moment.epoch() }
  verdict = Verdict { outcome: :accepted, feedback: "", given_at: Moment.epoch() }
  expect not is_allowed("ann", db => db.enrollments.put(("bio", "ann"), Enrollment {
    old_target: :a,
  }))

  expect not is_allowed("ann", db => db.targets.put(("bio", "ann"), Private(owner, Letter.a)))
  expect not is_allowed(
    "ida",
    db => db.extra_tokens.put(("bio", "ann"), Private<TokenCount>(owner, 1)),
  )
  expect not is_allowed(
    "ida",
    db => db.extensions.put(("bio", "soil", "ann"), Private(owner, Moment.epoch())),
  )
  expect not is_allowed(
    "ann",
    db => db.versions.put(("bio", "soil", "ann", 1), Private(owner, version)),
  )
  expect not is_allowed(
    "ida",
    db => db.verdicts.put(("bio", "pond", "ann", 1, 1), Private(owner, verdict)),
  )
}

test "only a course's instructor sets its assignments" {
  expect is_allowed("ida", db => put_assignment(edit db, "bees", lab))
  expect not is_allowed("ann", :admin, db => put_assignment(edit db, "bees", lab))
}

test "no grade gets harder once work has been handed in" {
  expect is_allowed("ida", db => set_labs_for_a(edit db, 2))
  expect not is_allowed("ida", db => set_labs_for_a(edit db, 4))
  expect not is_allowed("ida", db => db.courses.put("bio", course_of("ida")))
  expect not is_allowed("ida", db => db.courses.remove("bio"))
  expect not is_allowed("ida", db => {
    _ = db.courses.update("bio", course => {
      course.scheme = renamed(course.scheme, lab, "thesis")
    })
  })

  var unstarted = State {}
  set_labs_for_a(edit unstarted, 3)
  expect is_allowed_from(unstarted, "ida", db => set_labs_for_a(edit db, 4))
}

// An A takes all three of the sample's labs, so this has a fourth.
fn with_spare_lab() -> State {
  var sample = sample_state()
  put_assignment(edit sample, "tide", lab)
  sample
}

test "no grade is put out of reach once work has been handed in" {
  expect not is_allowed("ida", db => put_assignment(edit db, "soil", essay))
  expect not is_allowed("ida", db => db.assignments.remove(("bio", "soil")))
  expect is_allowed_from(with_spare_lab(), "ida", db => db.assignments.remove(("bio", "soil")))
}

fn set_closing(edit db: State, closes_at: Moment?) {
  _ = db.courses.update("bio", course => { course.details.closes_at = closes_at })
}

test "a course that has work closes sooner only with 7 days' notice" {
  week = Moment.epoch() + 168h
  var before = sample_state()
  set_closing(edit before, each(none, some(week), some(week + 24h)))
  expect is_allowed_from(before, "ida", db => set_closing(edit db, week))
  expect not is_allowed_from(before, "ida", db => set_closing(edit db, week - 1ms))

  var unstarted = State {}
  set_labs_for_a(edit unstarted, 3)
  expect is_allowed_from(unstarted, "ida", db => set_closing(edit db, Moment.epoch()))
}

fn set_due(edit db: State, id: Str, due: Moment?) {
  _ = db.assignments.update(("bio", id), assignment => { assignment.details.due = due })
}

test "an assignment that has work is due sooner only with 7 days' notice" {
  week = Moment.epoch() + 168h
  expect is_allowed("ida", db => set_due(edit db, "pond", week))
  expect not is_allowed("ida", db => set_due(edit db, "pond", week - 1ms))
  expect is_allowed("ida", db => set_due(edit db, "soil", Moment.epoch()))
}

test "a piece that was on time never becomes late" {
  // The clock has been set back by a month since this came.
  (author, handed_in_at) = (each("ann", "rex"), Moment.epoch() + 720h)
  var before = sample_state()
  before.versions.put(("bio", "soil", author, 1), Private(owner_of_work("bio", author), Version {
    text: "Words",
    handed_in_at,
  }))

  expect is_allowed_from(before, "ida", db => set_due(edit db, "soil", handed_in_at))
  expect not is_allowed_from(before, "ida", db => set_due(edit db, "soil", handed_in_at - 1ms))

  set_due(edit before, "soil", handed_in_at - 1ms)
  expect is_allowed_from(before, "ida", db => set_due(edit db, "soil", handed_in_at - 1h))
}

fn set_allowance(edit db: State, allowance: Int?) {
  _ = db.courses.update("bio", course => { course.details.allowance = allowance })
}

fn with_tokens(allowance: Int) -> State {
  var sample = sample_state()
  set_allowance(edit sample, allowance)
  sample
}

test "once a course with tokens has work, every assignment is due sooner only with notice" {
  week = Moment.epoch() + 168h
  expect is_allowed_from(with_tokens(2), "ida", db => set_due(edit db, "soil", week))
  expect not is_allowed_from(with_tokens(2), "ida", db => set_due(edit db, "soil", week - 1ms))
}

test "tokens aren't lowered or turned on once work has been handed in" {
  expect is_allowed_from(with_tokens(2), "ida", db => set_allowance(edit db, each(some(3), none)))
  expect not is_allowed_from(with_tokens(2), "ida", db => set_allowance(edit db, 1))
  expect not is_allowed("ida", db => set_allowance(edit db, 20))
}

fn put_extra(edit db: State, extra: TokenCount) {
  db.extra_tokens.put(("bio", "ann"), Private(owner_of_work("bio", "ann"), extra))
}

test "only the instructor gives extra tokens, and nobody takes them back" {
  var before = with_tokens(2)
  put_extra(edit before, 2)
  expect is_allowed_from(before, "ida", db => put_extra(edit db, 3))
  expect not is_allowed_from(before, each("ann", "jo"), :admin, db => put_extra(edit db, 3))
  expect not is_allowed_from(before, "ida", db => put_extra(edit db, 1))
  expect not is_allowed_from(before, "ida", db => db.extra_tokens.remove(("bio", "ann")))
}

fn extend(edit db: State, student_id: Str, until: Moment) {
  db.extensions.put(("bio", "soil", student_id), Private(owner_of_work("bio", student_id), until))
}

test "only the instructor gives an extension, which stays, and ends sooner only with 7 days' notice" {
  week = Moment.epoch() + 168h
  expect is_allowed("ida", db => extend(edit db, "ann", Moment.epoch()))
  expect not is_allowed(each("ann", "jo"), :admin, db => extend(edit db, "ann", week))

  var before = sample_state()
  extend(edit before, "ann", week + 24h)
  expect is_allowed_from(before, "ida", db => extend(edit db, "ann", week))
  expect not is_allowed_from(before, "ida", db => extend(edit db, "ann", week - 1ms))
  expect not is_allowed_from(before, "ida", db => db.extensions.remove(("bio", "soil", "ann")))
}

test "a piece that was on time by an extension never becomes late" {
  // The clock has been set back by a month since this came.
  handed_in_at = Moment.epoch() + 720h
  var before = sample_state()
  before.versions.put(("bio", "soil", "ann", 1), Private(owner_of_work("bio", "ann"), Version {
    text: "Words",
    handed_in_at,
  }))

  set_due(edit before, "soil", Moment.epoch())
  extend(edit before, "ann", handed_in_at + 1h)
  expect is_allowed_from(before, "ida", db => extend(edit db, "ann", handed_in_at))
  expect not is_allowed_from(before, "ida", db => extend(edit db, "ann", handed_in_at - 1ms))
}

test "a token that came back stays" {
  // The clock has been set back by a month since this replacement came.
  handed_in_at = Moment.epoch() + 720h
  var before = with_tokens(2)
  put_version(edit before, "soil", "ann", 1)
  before.versions.put(("bio", "soil", "ann", 2), Private(owner_of_work("bio", "ann"), Version {
    text: "Words",
    handed_in_at,
    price: :lateness,
  }))

  expect is_allowed_from(before, "ida", db => set_due(edit db, "soil", handed_in_at))
  expect not is_allowed_from(before, "ida", db => set_due(edit db, "soil", handed_in_at - 1ms))
  set_due(edit before, "soil", Moment.epoch())
  extend(edit before, "ann", handed_in_at)
  expect not is_allowed_from(before, "ida", db => extend(edit db, "ann", handed_in_at - 1ms))
}

test "a version has its price, which its student can pay" {
  (allowance, price) = (each(0, 1), each(Price.all))
  var before = with_tokens(allowance)
  set_due(edit before, "soil", Moment.epoch() - 1ms)
  expect is_allowed_from(before, "ann", db => put_version(edit db, "soil", "ann", 1, price: price))
    == (allowance == 1 and price is :lateness)
  expect is_allowed("ann", db => put_version(edit db, "soil", "ann", 1, price: price))
    == (price is :free)
}

test "an assignment that has work stays, and keeps its kind" {
  before = with_spare_lab()
  expect is_allowed_from(before, "ida", db => put_assignment(edit db, "soil", essay))
  expect not is_allowed_from(before, "ida", db => put_assignment(edit db, "pond", essay))
  expect not is_allowed_from(before, "ida", db => db.assignments.remove(("bio", "pond")))
}

test "students hand in their own work, to an open course of theirs" {
  expect is_allowed("ann", db => put_version(edit db, "pond", "ann", 2))
  expect not is_allowed("ann", db => put_version(edit db, "pond", "ann", 3))
  expect not is_allowed("ann", db => put_version(edit db, "bees", "ann", 1))
  expect not is_allowed("ida", db => put_version(edit db, "soil", "ann", 1))

  outsider = each("rex", "bo")
  expect not is_allowed(outsider, db => put_version(edit db, "soil", outsider, 1))

  var closed = sample_state()
  set_closing(edit closed, Moment.epoch())
  expect not is_allowed_from(closed, "ann", db => put_version(edit db, "pond", "ann", 2))
}

test "only the instructor marks, and only a version that was already there" {
  expect is_allowed("ida", db => put_verdict(edit db, "pond", "ann", 1, :accepted))
  expect not is_allowed("ida", db => put_verdict(edit db, "pond", "ann", 2, :accepted))
  expect is_allowed("ida", db => put_verdict(edit db, "moss", "ann", 1, :returned, 2))
  expect not is_allowed("ida", db => put_verdict(edit db, "moss", "ann", 1, :returned, each(0, 3)))
  expect not is_allowed(
    each("ann", "jo"),
    :admin,
    db => put_verdict(edit db, "pond", "ann", 1, :accepted),
  )

  var with_own_work = sample_state()
  put_version(edit with_own_work, "pond", "ida", 1)
  expect not is_allowed_from(
    with_own_work,
    "ida",
    db => put_verdict(edit db, "pond", "ida", 1, :accepted),
  )
}

test "no version or verdict is changed or erased" {
  expect not is_allowed("ann", db => put_version(edit db, "pond", "ann", 1, text: "Other words"))
  expect not is_allowed("ann", db => db.versions.remove(("bio", "pond", "ann", 1)))
  expect not is_allowed("ida", db => put_verdict(edit db, "moss", "ann", 1, :returned))
  expect not is_allowed("ida", db => db.verdicts.remove(("bio", "moss", "ann", 1, 1)))
}

test "accepted work isn't replaced" {
  expect not is_allowed("ann", db => put_version(edit db, "moss", "ann", 2))
}

test "no piece outgrows its limits" {
  var many = sample_state()
  for number in 1..=99 { put_version(edit many, "soil", "ann", number) }
  expect is_allowed_from(many, "ann", db => put_version(edit db, "soil", "ann", 100))
  put_version(edit many, "soil", "ann", 100)
  expect not is_allowed_from(many, "ann", db => put_version(edit db, "soil", "ann", 101))

  // Each frog is four bytes, so four of these leave room for 10,000 more.
  var long = sample_state()
  for number in 1..=4 {
    put_version(edit long, "soil", "ann", number, text: "🐸".repeat(60_000))
  }

  frogs = each(10_000, 10_001)
  text = "🐸".repeat(frogs)
  expect is_allowed_from(long, "ann", db => put_version(edit db, "soil", "ann", 5, text: text))
    == (frogs == 10_000)
  put_version(edit long, "soil", "ann", 5, text: text)
  expect is_allowed_from(long, "ann", db => put_version(edit db, "soil", "ann", 6, text: ""))
}

test "a release would refuse to start on rows that are numbered out of order" {
  var db = sample_state()
  expect db.has_no_gaps()
  match each(1..=3) {
    1 => put_version(edit db, "pond", "ann", 3)
    2 => put_verdict(edit db, "moss", "ann", 1, :returned, verdict_number: 3)
    else => put_verdict(edit db, "pond", "ann", 2, :accepted)
  }

  expect not db.has_no_gaps()
}
