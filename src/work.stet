// Reading a piece: its versions, their attachments and their verdicts.
import calls
import server/backend { Request, User }
import server/backend_uploads
import server/http
import ../share/pieces { Outcome, Status, Writing }
import ../share/syllabus { Assignment }
import ./access
import ./access { Portfolio }
import ./state { database, State, unsealed, VersionKey }

pub data Verdict { outcome: Outcome, feedback: Text, given_at: Moment }

// The verdicts are oldest first, and the last one stands.
pub data Version {
  key number: Int,
  text: Writing,
  attachment_name: Text?,
  handed_in_at: Moment,
  verdicts: List<Verdict>,
}

// A verdict names a version by its number, so what's shown under a number has to be that version.
pub spec fn Version.is_as_saved(self, db: State, key: VersionKey) -> Bool {
  verdicts_are = @verdicts.size == db.verdict_count(key) and every i, shown in @verdicts {
    unsealed(db.verdicts.row((key.0, key.1, key.2, key.3, i + 1))) is some(given)
      and (shown.outcome, shown.feedback, shown.given_at)
        == (given.outcome, given.feedback, given.given_at)
  }

  unsealed(db.versions.row(key)) is some(saved)
    and @number == key.3
    and @text == saved.text
    and @attachment_name == saved.attachment?.name
    and @handed_in_at == saved.handed_in_at
    and verdicts_are
}

// The versions are oldest first, and the assignment has the student's own due date.
pub data History {
  course_id: Text,
  student_id: Text,
  assignment: Assignment,
  status: Status,
  versions: List<Version>,
}

// With no `student_id`, this is the user's own piece.
export query history(
  user: User,
  db: State,
  course_id: Text,
  assignment_id: Text,
  student_id: Text?,
) -> History {
  spec piece = (course_id, assignment_id, student_id else user.id)
  claim if succeeds {
    (result.course_id, result.assignment.id, result.student_id) == piece
      and result.assignment.details.due == db.saved_due(piece)
      and result.status == db.saved_status(piece)
      and result.versions.size == db.version_count(piece)
  }

  claim if succeeds {
    every i, version in result.versions {
      version.is_as_saved(db, (piece.0, piece.1, piece.2, i + 1))
    }
  }

  member = access.member(db, user, course_id)
  portfolio = access.portfolio(db, member, student_id else user.id)
  versions = portfolio.version_numbers(db, assignment_id)
    .map(number => shown_version(db, portfolio, assignment_id, number))
  var assignment = member.assignment(db, assignment_id)
  assignment.details.due = portfolio.due(db, assignment_id)
  History {
    course_id,
    student_id: portfolio.student_id,
    assignment,
    status: portfolio.status(db, assignment_id),
    versions,
  }
}

pub fn shown_version(db: State, portfolio: Portfolio, assignment_id: Str, number: Int) -> Version {
  claim result.is_as_saved(db, (portfolio.course_id, assignment_id, portfolio.student_id, number))

  saved = portfolio.version(db, assignment_id, number) else panic("version numbers have no gaps")
  verdicts = portfolio.verdicts(db, assignment_id, number)
    .map(it => Verdict { outcome: it.outcome, feedback: it.feedback, given_at: it.given_at })
  Version {
    number,
    text: saved.text,
    attachment_name: saved.attachment?.name,
    handed_in_at: saved.handed_in_at,
    verdicts,
  }
}

pub fn send_attachment(
  caller: http.SignedIn<Text>,
  edit out: http.Stream,
  request: Request,
  course_id: Str,
  assignment_id: Str,
  student_id: Str,
  number: Int,
) {
  folder = database.upload_folder()
  backend_uploads.send(request, caller, database.state(), folder, edit out, (db, user) => {
    attachment(user, db, course_id, assignment_id, student_id, number)
  })
}

pub fn attachment(
  user: User,
  db: State,
  course_id: Str,
  assignment_id: Str,
  student_id: Str,
  number: Int,
) -> backend_uploads.SavedFile {
  spec saved = unsealed(db.versions.row((course_id, assignment_id, student_id, number)))
  claim if succeeds { identical(saved?.attachment, some(result)) }

  portfolio = access.portfolio(db, access.member(db, user, course_id), student_id)
  portfolio.version(db, assignment_id, number)?.attachment else fail calls.not_found()
}
