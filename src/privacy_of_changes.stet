// The same for mutations.
part of privacy

data DryRun<T, E> { reply: Reply<T, E>, db: State }

inline fn dry_run<T: Owned, E: Owned>(
  take db: State,
  take tx: Tx,
  mutation: fn(edit State, edit Tx) -> T fails E,
) -> DryRun<T, E> fails nothing {
  // allow(lost-edit): a dry run saves nothing.
  reply = reply_to(() => mutation(edit db, edit tx))
  DryRun { reply, db }
}

// The user gets the same reply in both worlds, and still can't tell them apart afterward. The store
// saves nothing after a refusal.
spec fn end_alike<T, E>(one: DryRun<T, E>, other: DryRun<T, E>, user: User) -> Bool {
  identical(one.reply, other.reply)
    and (one.reply is :refusal(_) or look_alike(one.db, other.db, user.id))
}

inline fn Worlds.run_in_both<T: Owned, E: Owned>(
  self,
  tx: Tx,
  mutation: fn(User, edit State, edit Tx) -> T fails E,
) -> (DryRun<T, E>, DryRun<T, E>) fails nothing {
  one = dry_run(copy @one, copy tx, (db, own_tx) => mutation(@user, edit db, edit own_tx))
  other = dry_run(copy @other, copy tx, (db, own_tx) => mutation(@user, edit db, edit own_tx))
  (one, other)
}

// A proof that needs steps about the two runs calls `run_in_both` and `end_alike` itself.
inline fn Worlds.change_alike<T: Owned, E: Owned>(
  self,
  tx: Tx,
  mutation: fn(User, edit State, edit Tx) -> T fails E,
) -> ProofOnly<Bool> fails nothing {
  (one, other) = @run_in_both(tx, mutation)
  proof_only(end_alike(one, other, @user))
}

pub fn choosing_a_target_tells_nothing(
  worlds: Worlds,
  tx: Tx,
  course_id: Text,
  target: Letter,
) -> ProofOnly<Bool> {
  claim result

  worlds.change_alike(tx, (user, db, _) => progress.choose_target(user, edit db, course_id, target))
}

// This is for the change that `handing_in.send` returns.
pub fn handing_in_tells_nothing(
  worlds: Worlds,
  tx: Tx,
  hand_in: HandIn,
  file: SavedFile?,
) -> ProofOnly<Bool> fails nothing {
  claim result

  (one, other) =
    worlds.run_in_both(tx, (user, db, own_tx) => hand_in.save(user, edit db, edit own_tx, file))

  // These are all the private rows that decide the reply, and they're the user's own.
  spec piece = (hand_in.course_id, hand_in.assignment_id, worlds.user.id)
  spec newest = (piece.0, piece.1, piece.2, worlds.one.version_count(piece))
  proof statuses_agree(worlds.one, worlds.other, hand_in.course_id, worlds.user.id)
  proof prices_agree(worlds.one, worlds.other, piece, tx.now)
  prove worlds.one.saved_status(piece) == worlds.other.saved_status(piece)
  prove worlds.other.version_count(piece) == newest.3
  prove identical(worlds.one.versions.row(newest), worlds.other.versions.row(newest))
  proof {
    if access.student(worlds.one, worlds.user, hand_in.course_id) returns member {
      if access.portfolio(worlds.one, member, worlds.user.id) returns portfolio {
        own_balances_agree(worlds.one, worlds.other, portfolio)
        text_bytes_agree(worlds.one, worlds.other, portfolio, hand_in.assignment_id)
      }
    }
  }

  prove identical(one.reply, other.reply)
  if one.reply is :answer(_) {
    key: VersionKey =
      (hand_in.course_id, hand_in.assignment_id, worlds.user.id, hand_in.follows.value + 1)
    proof same_change_keeps_worlds_alike(worlds, one.db, other.db, :version(key))
  }

  proof_only(end_alike(one, other, worlds.user))
}

pub fn marking_tells_nothing(
  worlds: Worlds,
  tx: Tx,
  reading: Seen<Reading>,
  outcome: Outcome,
  feedback: Feedback,
) -> ProofOnly<Bool> fails nothing {
  claim result

  (one, other) = worlds.run_in_both(
    tx,
    (user, db, own_tx) => verdicts.give(user, edit db, edit own_tx, reading, outcome, feedback),
  )
  Reading { course_id, assignment_id, student_id, number, verdict_count } = reading.value
  spec version = (course_id, assignment_id, student_id, number)

  // Anyone but the instructor is refused before these are read.
  prove if worlds.one.teaches(worlds.user.id, course_id) {
    identical(worlds.one.versions.row(version), worlds.other.versions.row(version))
      and worlds.one.verdicts.count_in(:under(version))
        == worlds.other.verdicts.count_in(:under(version))
  }

  prove identical(one.reply, other.reply) by { cases worlds.one.teaches(worlds.user.id, course_id) }
  if one.reply is :answer(_) {
    key: VerdictKey = (course_id, assignment_id, student_id, number, verdict_count + 1)
    proof same_change_keeps_worlds_alike(worlds, one.db, other.db, :verdict(key))
  }

  proof_only(end_alike(one, other, worlds.user))
}

pub fn accepting_a_batch_tells_nothing(
  worlds: Worlds,
  tx: Tx,
  course_id: Text,
  id: Text,
  shown: List<Shown>,
  feedback: Feedback,
) -> ProofOnly<Bool> fails nothing {
  claim result

  (one, other) = worlds.run_in_both(tx, (user, db, own_tx) => {
    batches.accept(user, edit db, edit own_tx, course_id, id, shown, feedback)
  })

  proof {
    if access.instructor(worlds.one, worlds.user, course_id) returns instructor {
      pieces_to_accept_agree(worlds.one, worlds.other, instructor, id, shown)
      if one.reply is :answer(_)
          and batches.still_waiting(worlds.one, instructor, id, shown) returns pieces {
        given = Verdict { outcome: :accepted, feedback, given_at: tx.now }
        batch = PrivateChange.batch(course_id, id, pieces, given)
        same_change_keeps_worlds_alike(worlds, one.db, other.db, batch)
      }
    }
  }

  prove identical(one.reply, other.reply)
  proof_only(end_alike(one, other, worlds.user))
}

pub fn extending_tells_nothing(
  worlds: Worlds,
  tx: Tx,
  piece: PieceKey,
  change: Edit<Extension>,
) -> ProofOnly<Bool> fails nothing {
  claim result

  (course_id, id, student_id) = piece
  (one, other) = worlds.run_in_both(tx, (user, db, own_tx) => {
    extensions.give(user, edit db, edit own_tx, course_id, id, student_id, change)
  })

  proof {
    if worlds.one.teaches(worlds.user.id, course_id) {
      own_lateness_agrees(worlds.one, worlds.other, piece)
    }
  }

  prove if worlds.one.teaches(worlds.user.id, course_id) {
    identical(worlds.one.extensions.row(piece), worlds.other.extensions.row(piece))
  }

  prove identical(one.reply, other.reply) by { cases worlds.one.teaches(worlds.user.id, course_id) }
  if one.reply is :answer(_) {
    proof same_change_keeps_worlds_alike(worlds, one.db, other.db, :extension(piece))
  }

  proof_only(end_alike(one, other, worlds.user))
}

pub fn giving_tokens_tells_nothing(
  worlds: Worlds,
  tx: Tx,
  course_id: Text,
  student_id: Text,
  given: Seen<Int>,
  count: budgets.Gift,
) -> ProofOnly<Bool> {
  claim result

  worlds.change_alike(
    tx,
    (user, db, _) => budgets.give(user, edit db, course_id, student_id, given, count),
  )
}

pub fn publishing_tells_nothing(
  worlds: Worlds,
  tx: Tx,
  course_id: Text,
  change: Edit<Scheme>,
) -> ProofOnly<Bool> {
  claim result

  worlds.change_alike(tx, (user, db, _) => schemes.publish(user, edit db, course_id, change))
}

pub fn posting_tells_nothing(
  worlds: Worlds,
  tx: Tx,
  course_id: Text,
  details: AssignmentDetails,
) -> ProofOnly<Bool> {
  claim result

  worlds.change_alike(
    tx,
    (user, db, own_tx) => assignments.add(user, edit db, edit own_tx, course_id, details),
  )
}

pub fn editing_an_assignment_tells_nothing(
  worlds: Worlds,
  tx: Tx,
  course_id: Text,
  id: Text,
  change: Edit<AssignmentDetails>,
) -> ProofOnly<Bool> {
  claim result

  (one, other) = worlds.run_in_both(
    tx,
    (user, db, own_tx) => assignments.update(user, edit db, edit own_tx, course_id, id, change),
  )
  proof {
    if access.instructor(worlds.one, worlds.user, course_id) returns instructor {
      if worlds.one.assignments.row((course_id, id)) is some(saved) {
        if change.over(saved.details) returns details {
          lateness_agrees(worlds.one, worlds.other, instructor, id, saved.details.due, details.due)
        }
      }
    }
  }

  prove identical(one.db.assignments, other.db.assignments)
  prove identical(one.db.posted_kinds(course_id), other.db.posted_kinds(course_id))
  prove identical(one.reply, other.reply)
  proof_only(end_alike(one, other, worlds.user))
}

pub fn deleting_tells_nothing(
  worlds: Worlds,
  tx: Tx,
  course_id: Text,
  seen: Seen<Assignment>,
) -> ProofOnly<Bool> {
  claim result

  (one, other) =
    worlds.run_in_both(tx, (user, db, _) => assignments.delete(user, edit db, course_id, seen))
  prove identical(one.db.assignments, other.db.assignments)
  prove identical(one.db.posted_kinds(course_id), other.db.posted_kinds(course_id))
  prove identical(one.reply, other.reply)
  proof_only(end_alike(one, other, worlds.user))
}

// This is for the change that `courses.create` returns. It only compares the public rows afterward,
// since a proof doesn't know that no work is saved under a new id.
pub fn making_a_course_tells_nothing(worlds: Worlds, tx: Tx, change: NewCourse) -> ProofOnly<Bool> {
  claim result

  (one, other) =
    worlds.run_in_both(tx, (user, db, own_tx) => change.save(user, edit db, edit own_tx))
  proof_only(identical(one.reply, other.reply) and same_public_rows(one.db, other.db))
}

// This is for the change that `enrollment.replace_code` returns.
pub fn replacing_a_code_tells_nothing(worlds: Worlds, tx: Tx, change: NewCode) -> ProofOnly<Bool> {
  claim result

  worlds.change_alike(tx, (user, db, own_tx) => change.save(user, edit db, edit own_tx))
}

pub fn editing_a_course_tells_nothing(
  worlds: Worlds,
  tx: Tx,
  course_id: Text,
  change: Edit<CourseDetails>,
) -> ProofOnly<Bool> {
  claim result

  worlds.change_alike(
    tx,
    (user, db, own_tx) => courses.update(user, edit db, edit own_tx, course_id, change),
  )
}

// This is for the change that `enrollment.join` returns.
pub fn joining_tells_nothing(worlds: Worlds, tx: Tx, change: Joining) -> ProofOnly<Bool> {
  claim result

  worlds.change_alike(tx, (user, db, own_tx) => change.save(user, edit db, edit own_tx))
}

pub fn removing_tells_nothing(
  worlds: Worlds,
  tx: Tx,
  course_id: Text,
  student_id: Text,
  is_removed: Bool,
) -> ProofOnly<Bool> {
  claim result

  worlds.change_alike(
    tx,
    (user, db, _) => enrollment.set_removed(user, edit db, course_id, student_id, is_removed),
  )
}
