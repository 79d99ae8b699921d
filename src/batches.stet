// One assignment's waiting work, which its instructor reads on one page.
import server/backend { User }
import ./access
import ./access { Member }
import ./marking
import ./marking_order { WaitingPiece }
import ./state { State }
import ./work { Version }

// A row of the marking list, with the version that it names.
pub data Entry { piece: WaitingPiece, version: Version }

pub data Batch { title: Text, entries: List<Entry> }

// Names the version of a student's piece that a page has shown.
pub data Shown { student_id: Text, number: Int }

export query waiting(user: User, db: State, course_id: Text, assignment_id: Text) -> Batch {
  member = access.instructor(db, user, course_id).as_member()
  title = member.assignment(db, assignment_id).details.title
  pieces = marking.list(user, db, course_id).filter(it => it.assignment_id == assignment_id)
  Batch { title, entries: pieces.map(piece => entry_for(db, member, piece)) }
}

fn entry_for(db: State, member: Member, piece: WaitingPiece) -> Entry {
  portfolio = access.portfolio(db, member, piece.student_id)
  Entry { piece, version: work.shown_version(db, portfolio, piece.assignment_id, piece.number) }
}
