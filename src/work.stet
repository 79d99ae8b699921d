// Reading a piece: its versions, their attachments and their verdicts.
import calls
import server/backend { Request, User }
import server/backend_uploads
import server/http
import ../share/pieces { Outcome, Status, Writing }
import ../share/syllabus { Assignment }
import ./access
import ./access { Portfolio }
import ./state { database, State }

pub data Verdict { outcome: Outcome, feedback: Text, given_at: Moment }

// The verdicts are oldest first, and the last one stands.
pub data Version {
  key number: Int,
  text: Writing,
  attachment_name: Text?,
  handed_in_at: Moment,
  verdicts: List<Verdict>,
}

// The versions are oldest first.
pub data History {
  course_id: Text,
  student_id: Text,
  assignment: Assignment,
  status: Status,
  versions: List<Version>,
}

// With no `student_id`, this is the user's own piece.
export query history(
  user: User,
  db: State,
  course_id: Text,
  assignment_id: Text,
  student_id: Text?,
) -> History {
  member = access.member(db, user, course_id)
  portfolio = access.portfolio(db, member, student_id else user.id)
  versions = portfolio.version_numbers(db, assignment_id)
    .map(number => shown_version(db, portfolio, assignment_id, number))
  History {
    course_id,
    student_id: portfolio.student_id,
    assignment: member.assignment(db, assignment_id),
    status: portfolio.status(db, assignment_id),
    versions,
  }
}

pub fn shown_version(db: State, portfolio: Portfolio, assignment_id: Str, number: Int) -> Version {
  saved = portfolio.version(db, assignment_id, number) else panic("version numbers have no gaps")
  verdicts = portfolio.verdicts(db, assignment_id, number)
    .map(it => Verdict { outcome: it.outcome, feedback: it.feedback, given_at: it.given_at })
  Version {
    number,
    text: saved.text,
    attachment_name: saved.attachment?.name,
    handed_in_at: saved.handed_in_at,
    verdicts,
  }
}

pub fn send_attachment(
  caller: http.SignedIn<Text>,
  edit out: http.Stream,
  request: Request,
  course_id: Str,
  assignment_id: Str,
  student_id: Str,
  number: Int,
) {
  folder = database.upload_folder()
  backend_uploads.send(request, caller, database.state(), folder, edit out, (db, user) => {
    attachment(user, db, course_id, assignment_id, student_id, number)
  })
}

pub fn attachment(
  user: User,
  db: State,
  course_id: Str,
  assignment_id: Str,
  student_id: Str,
  number: Int,
) -> backend_uploads.SavedFile {
  portfolio = access.portfolio(db, access.member(db, user, course_id), student_id)
  portfolio.version(db, assignment_id, number)?.attachment else fail calls.not_found()
}
