// The rules that every change has to follow, whichever mutation makes it. If one is broken, nothing
// is saved. Each `proved require` also has `stet prove` show that no mutation can break that rule.
// They're grouped by subject, and each rule's test is a function below its group.
part of state

pub State is saved_state.Stored {
  keeps_members = true
  keeps_jobs = true
  keeps_files = true
  staff_role = Role.admin.rank()  // Only an admin can call an export that takes `Staff`.

  fn rules(before: State, after: State, edit tx: saved_state.Tx) {
    // A new table won't compile until it's listed here, as a reminder to give it a rule.
    State {
      names: _,
      courses: _,
      enrollments: _,
      targets: _,
      extra_tokens: _,
      assignments: _,
      extensions: _,
      versions: _,
      verdicts: _,
    } = after

    // Without a `proved require` of its own, this couldn't pass the others on to each mutation.
    kept_owners = tx.keeps_rule(
      "a target, gift of tokens, extension, version or verdict is private to its student",
      rows_are_private(before, after) and adds_no_old_target(before, after),
    )
    proved require kept_owners

    keep_rules_on_people(before, after, edit tx)
    keep_rules_on_courses(before, after, edit tx)
    keep_rules_on_dates(before, after, edit tx)
    keep_rules_on_tokens(before, after, edit tx)
    keep_rules_on_work(before, after, edit tx)
  }

  // Every change is proved to keep the numbering. So the rows only have to be walked as a new
  // release starts, when `before` is empty.
  fn invariants(before: State, after: State, edit checks: saved_state.Checks) {
    has_no_gaps = before.versions.size() > 0 or after.has_no_gaps()
    checks.guard_rule("versions and verdicts are numbered in order", has_no_gaps)
    proved require if before.is_numbered_in_order() and has_no_gaps and checks.have_passed() {
      after.is_numbered_in_order()
    }
  }
}

// Some rules have to look inside private rows. A claim in main.stet refuses any use of this that
// doesn't come by way of `State.rules`, so no request can borrow it, or a helper that calls it.
fn rules_reader(course_id: Str, student_id: Str) -> Reader {
  private_rows.read_as(owner_of_work(course_id, student_id))
}

fn rows_are_private(before: State, after: State) -> Bool {
  after.targets.all_changes(before.targets, (key, _, now) => is_private(now, key.0, key.1))
    and after.extra_tokens.all_changes(
      before.extra_tokens,
      (key, _, now) => is_private(now, key.0, key.1),
    )
    and after.extensions.all_changes(
      before.extensions,
      (key, _, now) => is_private(now, key.0, key.2),
    )
    and after.versions.all_changes(before.versions, (key, _, now) => is_private(now, key.0, key.2))
    and after.verdicts.all_changes(before.verdicts, (key, _, now) => is_private(now, key.0, key.2))
}

fn is_private<T>(row: Private<T>?, course_id: Str, student_id: Str) -> Bool {
  stored = row else return true
  stored.owner == owner_of_work(course_id, student_id)
}

fn keep_rules_on_people(before: State, after: State, edit tx: saved_state.Tx) {
  kept_names =
    tx.keeps_rule("only an admin sets someone else's name", names_are_own(before, after, tx))
  proved require kept_names

  kept_enrollments = tx.keeps_rule(
    "students enroll themselves, and only their instructor removes them",
    enrollments_are_own(before, after, tx),
  )
  proved require kept_enrollments

  kept_closed = tx.keeps_rule("nobody joins a closed course", joins_are_in_time(before, after, tx))
  proved require kept_closed

  kept_targets =
    tx.keeps_rule("students choose their own targets", targets_are_own(before, after, tx))
  proved require kept_targets
}

fn names_are_own(before: State, after: State, tx: saved_state.Tx) -> Bool {
  tx.role >= Role.admin.rank()
    or after.names.all_changes(before.names, (id, _, _) => id == tx.user_id)
}

// A student only adds their own row, and an instructor only changes whether they've been removed.
fn enrollments_are_own(before: State, after: State, tx: saved_state.Tx) -> Bool {
  after.enrollments.all_changes(before.enrollments, ((course_id, student_id), was, now) => {
    enrollment = now else return false
    if clears_moved_target(after, (course_id, student_id), was, enrollment) { return true }
    if before.teaches(tx.user_id, course_id) {
      was is some(earlier)
        and enrollment == Enrollment { ..earlier, is_removed: enrollment.is_removed }
    } else {
      student_id == tx.user_id and was is none and not enrollment.is_removed
    }
  })
}

fn joins_are_in_time(before: State, after: State, tx: saved_state.Tx) -> Bool {
  after.enrollments.all_changes(before.enrollments, ((course_id, _), was, _) => {
    was is not none
      or (before.courses.get(course_id) is some(course) and not course.details.is_closed(tx.now))
  })
}

fn targets_are_own(before: State, after: State, tx: saved_state.Tx) -> Bool {
  after.targets.all_changes(before.targets, ((course_id, student_id), _, now) => {
    row = now else return false
    (student_id == tx.user_id and before.attends(student_id, course_id))
      or copies_old_target(before, (course_id, student_id), row)
  })
}

fn keep_rules_on_courses(before: State, after: State, edit tx: saved_state.Tx) {
  kept_courses = tx.keeps_rule(
    "only its instructor makes or changes a course",
    courses_are_own(before, after, tx),
  )
  proved require kept_courses

  kept_assignments = tx.keeps_rule(
    "only a course's instructor sets its assignments",
    assignments_are_own(before, after, tx),
  )
  proved require kept_assignments

  kept_promises = tx.keeps_rule(
    "no grade gets harder once work has been handed in",
    grades_get_no_harder(before, after),
  )
  proved require kept_promises

  kept_in_reach = tx.keeps_rule(
    "no grade is put out of reach once work has been handed in",
    grades_stay_in_reach(before, after),
  )
  proved require kept_in_reach

  kept_kinds = tx.keeps_rule(
    "an assignment that has work stays, and keeps its kind",
    work_keeps_its_kind(before, after),
  )
  proved require kept_kinds
}

fn courses_are_own(before: State, after: State, tx: saved_state.Tx) -> Bool {
  after.courses.all_old_rows(before.courses, course => course.instructor_id == tx.user_id)
    and after.courses.all_new_values(
      before.courses,
      course => course.instructor_id,
      id => id == tx.user_id and tx.role >= Role.instructor.rank(),
    )
}

fn assignments_are_own(before: State, after: State, tx: saved_state.Tx) -> Bool {
  after.assignments.all_changes(
    before.assignments,
    ((course_id, _), _, _) => before.teaches(tx.user_id, course_id),
  )
}

fn grades_get_no_harder(before: State, after: State) -> Bool {
  after.courses.all_changes(before.courses, (id, was, now) => {
    promised = was?.scheme else return true
    before.versions.count_under(id) == 0
      or (now is some(course) and (course.scheme == promised or course.scheme.honors(promised)))
  })
}

// A grade is in reach if a student would earn it by having every assignment accepted.
fn grades_stay_in_reach(before: State, after: State) -> Bool {
  after.assignments.all_changes(before.assignments, ((course_id, _), was, _) => {
    if was is none or before.versions.count_under(course_id) == 0 { return true }
    course = before.courses.get(course_id) else return false
    (posted, left) = (before.posted_kinds(course_id), after.posted_kinds(course_id))
    course.scheme.bundles.all(bundle => bundle.is_complete(left) or not bundle.is_complete(posted))
  })
}

fn work_keeps_its_kind(before: State, after: State) -> Bool {
  after.assignments.all_changes(before.assignments, (key, was, now) => {
    kind = was?.details.kind else return true
    before.versions.count_under(key) == 0 or now?.details.kind == kind
  })
}

fn keep_rules_on_dates(before: State, after: State, edit tx: saved_state.Tx) {
  kept_closings = tx.keeps_rule(
    "a course that has work closes sooner only with 7 days' notice",
    closings_have_notice(before, after, tx),
  )
  proved require kept_closings

  kept_due_dates = tx.keeps_rule(
    "an assignment is due sooner only with 7 days' notice, once it or its course with tokens has work",
    due_dates_have_notice(before, after, tx),
  )
  proved require kept_due_dates

  kept_extensions = tx.keeps_rule(
    "only the instructor gives an extension, which stays, and ends sooner only with 7 days' notice",
    extensions_are_allowed(before, after, tx),
  )
  proved require kept_extensions

  kept_on_time = tx.keeps_rule(
    "a piece that was on time never becomes late, and a token that came back stays",
    nothing_is_made_late(before, after),
  )
  proved require kept_on_time
}

fn closings_have_notice(before: State, after: State, tx: saved_state.Tx) -> Bool {
  after.courses.all_changes(before.courses, (id, was, now) => {
    announced = was?.details else return true
    before.versions.count_under(id) == 0
      or notice.is_enough(announced.closes_at, now?.details.closes_at, tx.now)
  })
}

fn due_dates_have_notice(before: State, after: State, tx: saved_state.Tx) -> Bool {
  after.assignments.all_changes(before.assignments, (key, was, now) => {
    announced = was?.details else return true
    has_tokens = before.courses.get(key.0)?.details.allowance is not none
    is_binding = before.versions.count_under(key) > 0
      or (has_tokens and before.versions.count_under(key.0) > 0)
    not is_binding or notice.is_enough(announced.due, now?.details.due, tx.now)
  })
}

fn extensions_are_allowed(before: State, after: State, tx: saved_state.Tx) -> Bool {
  after.extensions.all_changes(before.extensions, ((course_id, _, student_id), was, now) => {
    reader = rules_reader(course_id, student_id)
    until = now?.read(reader) else return false
    before.teaches(tx.user_id, course_id)
      and (was is none or notice.is_enough(was?.read(reader), until, tx.now))
  })
}

fn nothing_is_made_late(before: State, after: State) -> Bool {
  due_dates_are_fair = after.assignments.all_changes(before.assignments, (key, was, now) => {
    was is none or now is none or all_stay_on_time(before, after, key.0, key.1)
  })

  extensions_are_fair = after.extensions.all_changes(before.extensions, (piece, _, now) => {
    is_private(now, piece.0, piece.2) and stays_on_time(before, after, piece)
  })

  due_dates_are_fair and extensions_are_fair
}

// A removed student keeps their enrollment, so this covers their work too.
fn all_stay_on_time(before: State, after: State, course_id: Text, assignment_id: Text) -> Bool {
  claim result == after.keeps_all_on_time(before, course_id, assignment_id)

  before.enrollments.all().under(course_id).keys().all(((_, student_id)) => {
    stays_on_time(before, after, (course_id, assignment_id, student_id))
  })
}

// A first version would make its piece late, and one that paid for lateness would cost again.
fn stays_on_time(before: State, after: State, piece: PieceKey) -> Bool {
  claim result == not before.is_made_late(piece, before.saved_due(piece), after.saved_due(piece))

  reader = rules_reader(piece.0, piece.2)
  (was, due) = (before.due(piece, reader), after.due(piece, reader))
  before.receipts(piece, reader).all(it => {
    is_made_late = not is_late(was, it.handed_in_at) and is_late(due, it.handed_in_at)
    not (is_made_late and (it.number == 1 or it.price is :lateness))
  })
}

fn keep_rules_on_tokens(before: State, after: State, edit tx: saved_state.Tx) {
  kept_allowances = tx.keeps_rule(
    "tokens aren't lowered or turned on once work has been handed in",
    allowances_get_no_stricter(before, after),
  )
  proved require kept_allowances

  kept_gifts = tx.keeps_rule(
    "only the instructor gives extra tokens, and nobody takes them back",
    gifts_are_allowed(before, after, tx),
  )
  proved require kept_gifts

  kept_paid = tx.keeps_rule(
    "a version has its price, which its student can pay",
    versions_are_paid_for(before, after, tx),
  )
  proved require kept_paid
}

fn allowances_get_no_stricter(before: State, after: State) -> Bool {
  after.courses.all_changes(before.courses, (id, was, now) => {
    announced = was?.details else return true
    before.versions.count_under(id) == 0
      or is_no_stricter(announced.allowance, now?.details.allowance)
  })
}

fn gifts_are_allowed(before: State, after: State, tx: saved_state.Tx) -> Bool {
  after.extra_tokens.all_changes(before.extra_tokens, ((course_id, student_id), was, now) => {
    reader = rules_reader(course_id, student_id)
    extra = now?.read(reader) else return false
    before.teaches(tx.user_id, course_id) and extra >= (was?.read(reader) else 0)
  })
}

fn versions_are_paid_for(before: State, after: State, tx: saved_state.Tx) -> Bool {
  after.versions.all_changes(before.versions, ((course_id, id, student_id, _), _, now) => {
    reader = rules_reader(course_id, student_id)
    price = now?.read(reader)?.price else return false
    price == before.next_price((course_id, id, student_id), reader, tx.now)
      and (price.tokens == 0
        or (before.tokens_left(course_id, student_id, reader) is some(left)
          and price.tokens <= left))
  })
}

fn keep_rules_on_work(before: State, after: State, edit tx: saved_state.Tx) {
  kept_hand_ins = tx.keeps_rule(
    "students hand in their own work, to an open course of theirs",
    hand_ins_are_allowed(before, after, tx),
  )
  proved require kept_hand_ins

  kept_verdicts = tx.keeps_rule(
    "only the instructor marks, and only a version that was already there",
    verdicts_are_allowed(before, after, tx),
  )
  proved require kept_verdicts

  kept_history = tx.keeps_rule(
    "no version or verdict is changed or erased",
    work_is_only_added_to(before, after),
  )
  proved require kept_history

  kept_accepted = tx.keeps_rule("accepted work isn't replaced", accepted_work_stays(before, after))
  proved require kept_accepted

  kept_small = tx.keeps_rule("no piece outgrows its limits", pieces_stay_small(before, after))
  proved require kept_small
}

fn hand_ins_are_allowed(before: State, after: State, tx: saved_state.Tx) -> Bool {
  after.versions.all_changes(
    before.versions,
    ((course_id, assignment_id, student_id, number), _, _) => {
      course = before.courses.get(course_id) else return false
      student_id == tx.user_id
        and before.attends(student_id, course_id)
        and not course.details.is_closed(tx.now)
        and before.assignments.has((course_id, assignment_id))
        and number == before.newest_number((course_id, assignment_id, student_id)) + 1
    },
  )
}

// No verdict can be waiting for a version that hasn't come, so each new version starts unmarked.
fn verdicts_are_allowed(before: State, after: State, tx: saved_state.Tx) -> Bool {
  after.verdicts.all_changes(
    before.verdicts,
    ((course_id, assignment_id, student_id, number, verdict_number), _, _) => {
      version = (course_id, assignment_id, student_id, number)
      before.teaches(tx.user_id, course_id)
        and student_id != tx.user_id
        and before.versions.has(version)
        and verdict_number == before.verdicts.count_under(version) + 1
    },
  )
}

fn work_is_only_added_to(before: State, after: State) -> Bool {
  after.versions.all_old_rows(before.versions, _ => false)
    and after.verdicts.all_old_rows(before.verdicts, _ => false)
}

fn accepted_work_stays(before: State, after: State) -> Bool {
  after.versions.all_changes(before.versions, ((course_id, id, student_id, _), _, _) => {
    before.status((course_id, id, student_id), rules_reader(course_id, student_id)) != :accepted
  })
}

// A piece from before there were limits may be over them, and can still take a file.
fn pieces_stay_small(before: State, after: State) -> Bool {
  after.versions.all_changes(before.versions, ((course_id, id, student_id, number), _, now) => {
    reader = rules_reader(course_id, student_id)
    added = now?.read(reader)?.text.size else return false
    earlier = before.text_bytes((course_id, id, student_id), reader)
    number <= max_versions and (added == 0 or earlier + added <= max_text_bytes)
  })
}

fn State.has_no_gaps(self) -> Bool {
  claim if result { @is_numbered_in_order() }

  versions_have_none = @versions.keys_in(:all).all(key => {
    count = @versions.count_under((key.0, key.1, key.2))
    1 <= key.3 <= count and @versions.has((key.0, key.1, key.2, count))
  })

  verdicts_have_none = @verdicts.keys_in(:all).all(key => {
    count = @verdicts.count_under((key.0, key.1, key.2, key.3))
    1 <= key.4 <= count
      and @verdicts.has((key.0, key.1, key.2, key.3, count))
      and @versions.has((key.0, key.1, key.2, key.3))
  })

  versions_have_none and verdicts_have_none
}

// The first release kept each target in its enrollment, where any code could read it. A start moves
// those to private rows (old_targets.stet), and does that as nobody. So these three let anyone copy
// an old target as it is, and clear it once it has a private row, but never add one.

fn copies_old_target(before: State, key: (Text, Text), row: Private<Letter>) -> Bool {
  before.enrollments.get(key)?.old_target is some(target) and row == Private(row.owner, target)
}

fn clears_moved_target(after: State, key: (Text, Text), was: Enrollment?, now: Enrollment) -> Bool {
  was is some(earlier)
    and now == Enrollment { ..earlier, old_target: none }
    and after.targets.has(key)
}

fn adds_no_old_target(before: State, after: State) -> Bool {
  after.enrollments.all_new_values(before.enrollments, it => it.old_target, it => it is none)
}
