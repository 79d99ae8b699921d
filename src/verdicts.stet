// Accepting a version, or returning it for revision.
import calls { Seen }
import server/backend { Tx, User }
import server/private_rows { Private }
import ../share/pieces { Feedback, Outcome }
import ./access
import ./state { owner_of_work, State, unsealed, Verdict, VerdictKey }

// The version that the instructor has read, and how many verdicts it had then.
pub data Reading {
  course_id: Text,
  assignment_id: Text,
  student_id: Text,
  number: Int,
  verdict_count: Int,
}

// If a newer version has come meanwhile, the verdict is still saved, and the piece stands as it
// did.
export mutation give(
  user: User,
  edit db: State,
  edit tx: Tx,
  reading: Seen<Reading>,
  outcome: Outcome,
  feedback: Feedback,
) {
  // The verdicts on every other version stay as they were, so a newer revision stays unmarked.
  spec version_read = (
    reading.value.course_id,
    reading.value.assignment_id,
    reading.value.student_id,
    reading.value.number,
  )
  claim every key: VerdictKey {
    if (key.0, key.1, key.2, key.3) != version_read {
      identical(db.verdicts.row(key), (old db).verdicts.row(key))
    }
  }

  // It's saved as it was given, in one private row, and isn't copied to where others could read it.
  claim if succeeds {
    (course, assignment, student, version) = version_read
    added: VerdictKey = (course, assignment, student, version, reading.value.verdict_count + 1)
    given = Verdict { outcome, feedback, given_at: old tx.now }
    db.has_only_added_verdict(old db, added)
      and identical(db.verdicts.row(added), some(Private(owner_of_work(course, student), given)))
  }

  // A verdict on the newest version settles the piece, and one on an older version doesn't.
  spec piece = (version_read.0, version_read.1, version_read.2)
  claim if succeeds and version_read.3 == db.version_count(piece) {
    if outcome is :accepted {
      db.saved_status(piece) is :accepted
    } else {
      db.saved_status(piece) is :returned
    }
  } else {
    db.saved_status(piece) == (old db).saved_status(piece)
  }

  // The instructor isn't refused if they've seen the earlier verdicts, and explain a return.
  claim if (old db).teaches(user.id, piece.0)
      and user.id != piece.2
      and (old db).enrollments.has((piece.0, piece.2))
      and (old db).versions.row(version_read)?.owner == owner_of_work(piece.0, piece.2)
      and reading.value.verdict_count == (old db).verdict_count(version_read)
      and (outcome is :accepted or not feedback.is_blank()) {
    succeeds
  }

  Reading { course_id, assignment_id, student_id, number, .. } = reading.value
  portfolio = access.portfolio(db, access.instructor(db, user, course_id).as_member(), student_id)
  if student_id == user.id { fail calls.forbidden("You can't mark your own work.") }
  if portfolio.version(db, assignment_id, number) is none {
    fail calls.not_found("That version hasn't been handed in.")
  }

  verdict_count = portfolio.verdict_count(db, assignment_id, number)
  reading.check_unchanged(
    Reading { ..reading.value, verdict_count },
    message: "This version has been marked since you opened it.",
  )
  if outcome is :returned and feedback.is_blank() {
    fail calls.invalid("Say what needs to change, so that they can revise it.", field: "feedback")
  }

  verdict = Verdict { outcome, feedback, given_at: tx.now }
  db.verdicts.insert(
    (course_id, assignment_id, student_id, number, verdict_count + 1),
    Private(owner_of_work(course_id, student_id), verdict),
  )
  prove db.version_count(piece) > 0
  prove db.verdict_count(version_read) == verdict_count + 1
  prove unsealed(
    db.verdicts.row((course_id, assignment_id, student_id, number, verdict_count + 1))
  )?.outcome == outcome
  spec newest = (course_id, assignment_id, student_id, db.version_count(piece))
  prove if newest.3 != number { db.verdict_count(newest) == (old db).verdict_count(newest) }
  prove if (old db).is_numbered_in_order() { db.is_numbered_in_order() } by {
    state.next_verdict_keeps_order(
      old db,
      db,
      (course_id, assignment_id, student_id, number, verdict_count + 1),
    )
  }
}
