// What the saved versions and verdicts mean. The claims about grades are stated by `saved_status`,
// and nothing here runs.
part of state

pub spec fn State.saved_status(self, piece: PieceKey) -> Status {
  (course_id, assignment_id, student_id) = piece
  newest = @version_count(piece)
  last = @verdict_count((course_id, assignment_id, student_id, newest))
  match unsealed(@verdicts.row((course_id, assignment_id, student_id, newest, last)))?.outcome {
    _ if newest == 0 => :not_started
    some(:accepted) => :accepted
    some(:returned) => :returned
    none => :waiting
  }
}

// The later of the assignment's due date and the student's extension.
pub spec fn State.saved_due(self, piece: PieceKey) -> Moment? {
  due = try @assignments.row((piece.0, piece.1))?.details.due
  if unsealed(@extensions.row(piece)) is some(until) and until > due { until } else { due }
}

// Whether going from one due date to the other makes the piece late, or a version that paid for
// lateness late again.
pub spec fn State.is_made_late(self, piece: PieceKey, was: Moment?, due: Moment?) -> Bool {
  opaque

  any i in 0..@version_count(piece) {
    unsealed(@versions.row((piece.0, piece.1, piece.2, i + 1))) is some(version)
      and (i == 0 or version.price is :lateness)
      and (if was is some(last) { version.handed_in_at <= last })
      and due is some(sooner)
      and version.handed_in_at > sooner
  }
}

pub spec fn State.keeps_all_on_time(self, before: State, course_id: Text, id: Text) -> Bool {
  opaque

  every student_id: Text {
    piece = (course_id, id, student_id)
    if before.enrollments.has((course_id, student_id)) {
      not before.is_made_late(piece, before.saved_due(piece), @saved_due(piece))
    }
  }
}

// A proof's numbers have no limit, and these have to fit in a key.
pub spec fn State.version_count(self, piece: PieceKey) -> Int {
  min(@versions.count_in(:under(piece)), Int.max_value())
}

pub spec fn State.verdict_count(self, version: VersionKey) -> Int {
  min(@verdicts.count_in(:under(version)), Int.max_value())
}

// What's in a private row. Only a claim can call this.
pub spec fn unsealed<T: Copy>(row: Private<T>?) -> T? {
  stored = try row
  stored.read(private_rows.read_as(stored.owner))
}

// `saved_status` counts rows to find the newest version and its last verdict. That's right as long
// as each count is also the highest number. This also says that each verdict has its version, and
// `State.invariants` keeps it true.
pub spec fn State.is_numbered_in_order(self) -> Bool {
  versions_are = every key: VersionKey {
    count = @version_count((key.0, key.1, key.2))
    if @versions.row(key) is not none {
      1 <= key.3 <= count and @versions.row((key.0, key.1, key.2, count)) is not none
    }
  }

  verdicts_are = every key: VerdictKey {
    count = @verdict_count((key.0, key.1, key.2, key.3))
    if @verdicts.row(key) is not none {
      1 <= key.4 <= count
        and @verdicts.row((key.0, key.1, key.2, key.3, count)) is not none
        and @versions.row((key.0, key.1, key.2, key.3)) is not none
    }
  }

  versions_are and verdicts_are
}

pub proof fn new_state_is_numbered_in_order() { claim State {}.is_numbered_in_order() }

pub spec fn State.has_only_added_verdict(self, before: State, key: VerdictKey) -> Bool {
  identical(self, State { ..before, verdicts: @verdicts })
    and @verdicts.differs_only_at(before.verdicts, key)
    and before.verdicts.row(key) is none
    and @verdicts.row(key) is not none
}

pub spec fn State.has_only_added_version(self, before: State, key: VersionKey) -> Bool {
  identical(self, State { ..before, versions: @versions })
    and @versions.differs_only_at(before.versions, key)
    and before.versions.row(key) is none
    and @versions.row(key) is not none
}

pub proof fn next_version_keeps_order(before: State, after: State, key: VersionKey) {
  require before.is_numbered_in_order() and after.has_only_added_version(before, key)
  require key.3 == before.version_count((key.0, key.1, key.2)) + 1
  claim after.is_numbered_in_order()

  revised = (key.0, key.1, key.2)
  prove after.version_count(revised) == key.3
  prove every other: PieceKey {
    if other != revised { after.version_count(other) == before.version_count(other) }
  }

  prove every other: VersionKey {
    count = after.version_count((other.0, other.1, other.2))
    if after.versions.row(other) is not none {
      1 <= other.3 <= count and after.versions.row((other.0, other.1, other.2, count)) is not none
    }
  } by {
    cases (other.0, other.1, other.2) == revised
  }
}

pub proof fn next_verdict_keeps_order(before: State, after: State, key: VerdictKey) {
  require before.is_numbered_in_order() and after.has_only_added_verdict(before, key)
  require before.versions.row((key.0, key.1, key.2, key.3)) is not none
  require key.4 == before.verdict_count((key.0, key.1, key.2, key.3)) + 1
  claim after.is_numbered_in_order()

  marked = (key.0, key.1, key.2, key.3)
  prove after.verdict_count(marked) == key.4
  prove every other: VersionKey {
    if other != marked { after.verdict_count(other) == before.verdict_count(other) }
  }

  prove every other: VerdictKey {
    version = (other.0, other.1, other.2, other.3)
    count = after.verdict_count(version)
    if after.verdicts.row(other) is not none {
      1 <= other.4 <= count
        and after.verdicts.row((other.0, other.1, other.2, other.3, count)) is not none
        and after.versions.row(version) is not none
    }
  } by {
    cases (other.0, other.1, other.2, other.3) == marked
  }
}

// The rest says what a status means without counting anything.

pub spec fn State.is_newest(self, key: VersionKey) -> Bool {
  @versions.row(key) is not none and every number: Int {
    if number > key.3 { @versions.row((key.0, key.1, key.2, number)) is none }
  }
}

pub spec fn State.is_last(self, key: VerdictKey) -> Bool {
  @verdicts.row(key) is not none and every number: Int {
    if number > key.4 { @verdicts.row((key.0, key.1, key.2, key.3, number)) is none }
  }
}

// So an acceptance counts until it's corrected, and no longer.
pub proof fn last_verdict_on_newest_version_stands(db: State, key: VerdictKey) {
  require db.is_numbered_in_order()
  require db.is_newest((key.0, key.1, key.2, key.3)) and db.is_last(key)

  spec status = db.saved_status((key.0, key.1, key.2))
  spec outcome = unsealed(db.verdicts.row(key))?.outcome
  claim if outcome is some(:accepted) { status is :accepted } else { status is :returned }
}

// This holds whatever was said of the older versions.
pub proof fn unmarked_newest_version_waits(db: State, key: VersionKey) {
  require db.is_numbered_in_order() and db.is_newest(key)
  require every number: Int {
    db.verdicts.row((key.0, key.1, key.2, key.3, number)) is none
  }

  claim db.saved_status((key.0, key.1, key.2)) is :waiting
}

pub proof fn piece_with_no_version_is_not_started(db: State, key: PieceKey) {
  require every number: Int { db.versions.row((key.0, key.1, key.2, number)) is none }
  claim db.saved_status(key) is :not_started
}
