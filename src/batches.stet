// One assignment's waiting work, which its instructor reads on one page and accepts in one go.
import calls { Seen }
import server/backend { Tx, User }
import ../share/pieces { Feedback }
import ./access
import ./access { Instructor, Member }
import ./marking
import ./marking_order { WaitingPiece }
import ./state { State }
import ./verdicts { Reading }
import ./work { Version }

// A row of the marking list, with the version that it names.
pub data Entry { piece: WaitingPiece, version: Version }

pub data Batch { title: Text, entries: List<Entry> }

// Names the version of a student's piece that a page has shown.
pub data Shown { student_id: Text, number: Int }

export query waiting(user: User, db: State, course_id: Text, assignment_id: Text) -> Batch {
  member = access.instructor(db, user, course_id).as_member()
  title = member.assignment(db, assignment_id).details.title
  pieces = marking.list(user, db, course_id).filter(it => it.assignment_id == assignment_id)
  Batch { title, entries: pieces.map(piece => entry_for(db, member, piece)) }
}

fn entry_for(db: State, member: Member, piece: WaitingPiece) -> Entry {
  portfolio = access.portfolio(db, member, piece.student_id)
  Entry { piece, version: work.shown_version(db, portfolio, piece.assignment_id, piece.number) }
}

// Returns how many were accepted. A verdict is only for a version that was read, so this goes by
// what the page showed, and not by all that's waiting now.
export mutation accept(
  user: User,
  edit db: State,
  edit tx: Tx,
  course_id: Text,
  assignment_id: Text,
  shown: List<Shown>,
  feedback: Feedback,
) -> Int {
  instructor = access.instructor(db, user, course_id)
  _ = instructor.as_member().assignment(db, assignment_id)
  pieces = still_waiting(db, instructor, assignment_id, shown)
  for piece in pieces {
    Shown { student_id, number } = piece
    reading = Reading { course_id, assignment_id, student_id, number, verdict_count: 0 }
    verdicts.give(user, edit db, edit tx, Seen.of(reading), :accepted, feedback) catch _ {
      panic("its instructor can accept a piece that's waiting")
    }
  }

  pieces.size
}

// This leaves out any that have been marked or revised since, or whose students have been removed.
fn still_waiting(
  db: State,
  instructor: Instructor,
  assignment_id: Str,
  shown: [Shown],
) -> List<Shown> {
  on_the_page = Set.of(shown)
  instructor.current_portfolios(db)
    .filter(it => it.status(db, assignment_id) is :waiting)
    .map(it => Shown { student_id: it.student_id, number: it.newest_number(db, assignment_id) })
    .filter(it => on_the_page.has(it))
}
