// Handing in a piece, and reading its history.
import calls { Seen }
import unicode
import server/backend { Tx, User }
import server/private_rows { Private }
import ../share/pieces { Outcome, Status, Writing }
import ../share/syllabus { Assignment }
import ./access
import ./access { Portfolio }
import ./state { owner_of_work, State }

pub data Verdict { outcome: Outcome, feedback: Text, given_at: Moment }

// The verdicts are oldest first, and the last one stands.
pub data Version { key number: Int, text: Writing, handed_in_at: Moment, verdicts: List<Verdict> }

// The versions are oldest first.
pub data History { assignment: Assignment, status: Status, versions: List<Version> }

// With no `student_id`, this is the user's own piece.
export query history(
  user: User,
  db: State,
  course_id: Text,
  assignment_id: Text,
  student_id: Text?,
) -> History {
  member = access.member(db, user, course_id)
  portfolio = access.portfolio(db, member, student_id else user.id)
  var versions = List<Version>()
  for number in 1..=portfolio.newest_number(db, assignment_id) {
    versions.push(shown_version(db, portfolio, assignment_id, number))
  }

  History {
    assignment: member.assignment(db, assignment_id),
    status: portfolio.status(db, assignment_id),
    versions,
  }
}

fn shown_version(db: State, portfolio: Portfolio, assignment_id: Str, number: Int) -> Version {
  saved = portfolio.version(db, assignment_id, number) else panic("version numbers have no gaps")
  verdicts = portfolio.verdicts(db, assignment_id, number)
    .map(it => Verdict { outcome: it.outcome, feedback: it.feedback, given_at: it.given_at })
  Version { number, text: saved.text, handed_in_at: saved.handed_in_at, verdicts }
}

// `follows` is the newest version that the student knew of. Without it, a request that was held up
// could become the newest version, in place of one that they sent later.
export mutation hand_in(
  user: User,
  edit db: State,
  edit tx: Tx,
  course_id: Text,
  assignment_id: Text,
  follows: Seen<Int>,
  text: Writing,
) {
  member = access.student(db, user, course_id)
  portfolio = access.portfolio(db, member, user.id)
  _ = member.assignment(db, assignment_id)
  if member.course.details.is_closed(tx.now) {
    fail calls.invalid("This course has closed, so no more work can be handed in.")
  }

  newest = portfolio.newest_number(db, assignment_id)
  follows.check_unchanged(
    newest,
    message: "You've handed in another version since this page was opened.",
  )
  if portfolio.status(db, assignment_id) is :accepted {
    fail calls.invalid("This has been accepted, so there's nothing more to hand in.")
  }

  version = state.Version { text, handed_in_at: tx.now }
  check_is_new(version, portfolio.version(db, assignment_id, newest))
  db.versions.insert(
    (course_id, assignment_id, user.id, newest + 1),
    Private(owner_of_work(course_id, user.id), version),
  )
}

fn check_is_new(version: state.Version, previous: state.Version?) {
  text = unicode.trim(version.text)
  if text.is_empty() { fail calls.invalid("There's nothing to hand in yet.") }
  if previous is some(last) and unicode.trim(last.text) == text {
    fail calls.invalid("This is the same as your last version.")
  }
}
