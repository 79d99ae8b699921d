// Proves that a student's target, work, verdicts, tokens and extensions make no difference to what
// anyone is told, apart from that student and their instructor. Nothing calls this code. Add a
// proof for each new export.
part privacy_lemmas
part privacy_of_changes

import calls { Edit, Seen }
import server/backend { Now, Tx, User }
import server/backend_uploads { Change, SavedFile }
import server/private_rows { Private, Reader }
import ../share/grades { Letter }
import ../share/pieces { Feedback, Outcome }
import ../share/scheme { Scheme }
import ../share/syllabus { Assignment, AssignmentDetails, CourseDetails, extended }
import ../share/tokens { TokenCount }
import ./access
import ./access { Member, Portfolio }
import ./account
import ./assignments
import ./batches { Shown }
import ./budgets
import ./courses { NewCourse }
import ./enrollment { Joining, NewCode }
import ./extensions { Extension }
import ./handing_in { HandIn }
import ./marking
import ./marking_order { WaitingPiece }
import ./progress
import ./roster
import ./schemes
import ./state { PieceKey, State, unsealed, Verdict, VerdictKey, Version, VersionKey }
import ./verdicts { Reading }
import ./work

// Two states that the user mustn't be able to tell apart.
pub type Worlds { user: User, one: State, other: State }
  claim look_alike(@one, @other, @user.id)

// This doesn't call `teaches`, or a mistake there would change the rule along with the code.
spec fn look_alike(a: State, b: State, user_id: Text) -> Bool {
  same_public_rows(a, b) and every course_id: Text {
    same_portfolio(a, b, course_id, user_id)
      and if a.courses.row(course_id)?.instructor_id == user_id { same_class(a, b, course_id) }
  }
}

spec fn same_public_rows(a: State, b: State) -> Bool {
  identical(a, State {
    ..b,
    targets: a.targets,
    extra_tokens: a.extra_tokens,
    extensions: a.extensions,
    versions: a.versions,
    verdicts: a.verdicts,
  })
}

spec fn same_portfolio(a: State, b: State, course_id: Text, student_id: Text) -> Bool {
  identical(a.targets.row((course_id, student_id)), b.targets.row((course_id, student_id)))
    and identical(
      a.extra_tokens.row((course_id, student_id)),
      b.extra_tokens.row((course_id, student_id)),
    )
    and every id: Text {
      piece = (course_id, id, student_id)
      identical(a.extensions.row(piece), b.extensions.row(piece))
        and a.versions.count_in(:under(piece)) == b.versions.count_in(:under(piece))
        and every number: Int {
          version = (course_id, id, student_id, number)
          identical(a.versions.row(version), b.versions.row(version))
            and a.verdicts.count_in(:under(version)) == b.verdicts.count_in(:under(version))
            and every nth: Int {
              verdict = (course_id, id, student_id, number, nth)
              identical(a.verdicts.row(verdict), b.verdicts.row(verdict))
            }
        }
    }
}

spec fn same_class(a: State, b: State, course_id: Text) -> Bool {
  a.versions.count_in(:under(course_id)) == b.versions.count_in(:under(course_id))
    and (every id: Text {
      a.versions.count_in(:under((course_id, id))) == b.versions.count_in(:under((course_id, id)))
    })
    and every student_id: Text { same_portfolio(a, b, course_id, student_id) }
}

// One of a student's private rows. With none, it's removed.
pub type Secret =
  | target(Private<Letter>?)
  | extra_tokens(Private<TokenCount>?)
  | extension(assignment_id: Text, row: Private<Moment>?)
  | version(assignment_id: Text, number: Int, row: Private<Version>?)
  | verdict(assignment_id: Text, number: Int, nth: Int, row: Private<Verdict>?)

// Adding, changing or removing any row of a student's gives two such worlds for every outsider.
pub fn worlds_for(
  user: User,
  db: State,
  course_id: Text,
  student_id: Text,
  secret: Secret,
) -> Worlds? {
  claim (result is none)
    == (user.id == student_id or db.courses.row(course_id)?.instructor_id == user.id)

  if user.id == student_id or db.teaches(user.id, course_id) { return none }
  var other = copy db
  match secret {
    :target(row) => {
      key = (course_id, student_id)
      if row is some(it) { other.targets.put(key, it) } else { other.targets.remove(key) }
    }
    :extra_tokens(row) => {
      key = (course_id, student_id)
      if row is some(it) { other.extra_tokens.put(key, it) } else { other.extra_tokens.remove(key) }
    }
    :extension(id, row) => {
      key = (course_id, id, student_id)
      if row is some(it) { other.extensions.put(key, it) } else { other.extensions.remove(key) }
    }
    :version(id, number, row) => {
      key = (course_id, id, student_id, number)
      if row is some(it) { other.versions.put(key, it) } else { other.versions.remove(key) }
    }
    :verdict(id, number, nth, row) => {
      key = (course_id, id, student_id, number, nth)
      if row is some(it) { other.verdicts.put(key, it) } else { other.verdicts.remove(key) }
    }
  }

  Worlds { user, one: copy db, other }
}

// A refusal can give a secret away too, so those are compared as well.
type Reply<T, E> = answer(T) | refusal(E)

inline fn reply_to<T: Owned, E: Owned>(call: fn() -> T fails E) -> Reply<T, E> {
  :answer(call() catch refusal { return :refusal(refusal) })
}

inline fn Worlds.answer_alike<T: Owned, E: Owned>(
  self,
  query: fn(User, State) -> T fails E,
) -> ProofOnly<Bool> fails nothing {
  one = reply_to(() => query(@user, @one))
  other = reply_to(() => query(@user, @other))
  proof_only(identical(one, other))
}

pub fn name_tells_nothing(worlds: Worlds) -> ProofOnly<Bool> {
  claim result

  worlds.answer_alike((user, db) => account.my_name(user, db))
}

pub fn course_list_tells_nothing(worlds: Worlds, now: Now) -> ProofOnly<Bool> {
  claim result

  worlds.answer_alike((user, db) => courses.mine(user, now, db))
}

pub fn course_tells_nothing(worlds: Worlds, now: Now, course_id: Text) -> ProofOnly<Bool> {
  claim result

  worlds.answer_alike((user, db) => courses.one(user, now, db, course_id))
}

pub fn join_code_tells_nothing(worlds: Worlds, course_id: Text) -> ProofOnly<Bool> {
  claim result

  worlds.answer_alike((user, db) => enrollment.join_code(user, db, course_id))
}

// This is all that `enrollment.join` reads before it returns its change.
pub fn trying_a_code_tells_nothing(worlds: Worlds, code: Text) -> ProofOnly<Bool> {
  claim result

  worlds.answer_alike((_, db) => access.is_wrong_code(db, code))
}

pub fn scheme_tells_nothing(worlds: Worlds, course_id: Text) -> ProofOnly<Bool> {
  claim result

  worlds.answer_alike((user, db) => schemes.published(user, db, course_id))
}

pub fn is_binding_tells_nothing(worlds: Worlds, course_id: Text) -> ProofOnly<Bool> {
  claim result

  worlds.answer_alike((user, db) => schemes.is_binding(user, db, course_id))
}

pub fn standing_tells_nothing(
  worlds: Worlds,
  course_id: Text,
  student_id: Text?,
) -> ProofOnly<Bool> {
  claim result

  proof standings_agree(worlds.one, worlds.other, worlds.user, course_id, student_id)
  worlds.answer_alike((user, db) => progress.standing(user, db, course_id, student_id))
}

pub fn budget_tells_nothing(
  worlds: Worlds,
  now: Now,
  course_id: Text,
  student_id: Text?,
) -> ProofOnly<Bool> {
  claim result

  proof budgets_agree(worlds.one, worlds.other, worlds.user, now, course_id, student_id)
  worlds.answer_alike((user, db) => budgets.one(user, now, db, course_id, student_id))
}

pub fn history_tells_nothing(
  worlds: Worlds,
  course_id: Text,
  id: Text,
  student_id: Text?,
) -> ProofOnly<Bool> {
  claim result

  proof histories_agree(worlds.one, worlds.other, worlds.user, course_id, id, student_id)
  worlds.answer_alike((user, db) => work.history(user, db, course_id, id, student_id))
}

pub fn attachment_tells_nothing(worlds: Worlds, key: VersionKey) -> ProofOnly<Bool> {
  claim result

  prove if worlds.user.id == key.2 or worlds.one.teaches(worlds.user.id, key.0) {
    identical(worlds.one.versions.row(key), worlds.other.versions.row(key))
  }

  worlds.answer_alike((user, db) => work.attachment(user, db, key.0, key.1, key.2, key.3))
}

pub fn tallies_tell_nothing(worlds: Worlds, course_id: Text) -> ProofOnly<Bool> {
  claim result

  proof tallies_agree(worlds.one, worlds.other, worlds.user, course_id)
  worlds.answer_alike((user, db) => assignments.list(user, db, course_id))
}

pub fn roster_tells_nothing(worlds: Worlds, now: Now, course_id: Text) -> ProofOnly<Bool> {
  claim result

  proof rosters_agree(worlds.one, worlds.other, worlds.user, now, course_id)
  worlds.answer_alike((user, db) => roster.list(user, now, db, course_id))
}

pub fn marking_list_tells_nothing(worlds: Worlds, course_id: Text) -> ProofOnly<Bool> {
  claim result

  proof marking_lists_agree(worlds.one, worlds.other, worlds.user, course_id)
  worlds.answer_alike((user, db) => marking.list(user, db, course_id))
}

pub fn batch_tells_nothing(worlds: Worlds, course_id: Text, id: Text) -> ProofOnly<Bool> {
  claim result

  proof batches_agree(worlds.one, worlds.other, worlds.user, course_id, id)
  worlds.answer_alike((user, db) => batches.waiting(user, db, course_id, id))
}
