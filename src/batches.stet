// The waiting page's requests. A batch is one assignment's waiting work, which its instructor reads
// there and accepts in one go. This file's name is in the requests' addresses.
import calls { Seen }
import server/backend { Tx, User }
import server/private_rows { Private }
import ../share/pieces { Feedback }
import ./access
import ./access { Instructor, Member, Portfolio }
import ./marking
import ./marking_order { WaitingPiece }
import ./state { owner_of_work, PieceKey, State, Verdict, VerdictKey, VersionKey }
import ./verdicts { Reading }
import ./work { Version }

// A row of the marking list, with the version that it names.
pub data Entry { piece: WaitingPiece, version: Version }

pub data Batch { title: Text, entries: List<Entry> }

// Names the version of a student's piece that a page has shown.
pub data Shown { student_id: Text, number: Int }

export query waiting(user: User, db: State, course_id: Text, assignment_id: Text) -> Batch {
  claim succeeds
    == (db.teaches(user.id, course_id) and db.assignments.has((course_id, assignment_id)))

  // It's this assignment's part of the marking list, in the same order.
  claim if succeeds {
    marking.list(user, db, course_id) returns all
      and identical(
        result.entries.map(it => it.piece),
        all.filter(it => it.assignment_id == assignment_id),
      )
  }

  // A verdict goes by the student and the number, so what's shown with those has to be that
  // version.
  claim if succeeds {
    every it in result.entries {
      it.version.is_as_saved(db, (course_id, assignment_id, it.piece.student_id, it.piece.number))
    }
  }

  member = access.instructor(db, user, course_id).as_member()
  title = member.assignment(db, assignment_id).details.title
  pieces = marking.list(user, db, course_id).filter(it => it.assignment_id == assignment_id)
  Batch { title, entries: entries_for(db, member, pieces) }
}

// This stands apart from the choosing, so that privacy.stet can compare two runs of it.
pub fn entries_for(db: State, member: Member, pieces: [WaitingPiece]) -> List<Entry> {
  claim if succeeds {
    result.size == pieces.size and every i, it in pieces {
      entry_for(db, member, it) returns _ and identical(result[i], entry_for(db, member, it))
    }
  }

  pieces.map(piece => entry_for(db, member, piece))
}

pub fn entry_for(db: State, member: Member, piece: WaitingPiece) -> Entry {
  portfolio = access.portfolio(db, member, piece.student_id)
  Entry { piece, version: work.shown_version(db, portfolio, piece.assignment_id, piece.number) }
}

// The version is one that was shown, and it's what a current student is waiting for a verdict on.
pub spec fn is_to_accept(
  db: State,
  course_id: Text,
  assignment_id: Text,
  shown: [Shown],
  key: VersionKey,
) -> Bool {
  piece = (key.0, key.1, key.2)
  (key.0, key.1) == (course_id, assignment_id)
    and shown.has(Shown { student_id: key.2, number: key.3 })
    and db.attends(key.2, course_id)
    and db.saved_status(piece) is :waiting
    and db.version_count(piece) == key.3
}

// Returns how many were accepted. A verdict is only for a version that was read, so this goes by
// what the page showed, and not by all that's waiting now.
export mutation accept(
  user: User,
  edit db: State,
  edit tx: Tx,
  course_id: Text,
  assignment_id: Text,
  shown: List<Shown>,
  feedback: Feedback,
) -> Int {
  claim succeeds
    == ((old db).teaches(user.id, course_id)
      and (old db).assignments.has((course_id, assignment_id)))

  // Each version that's to be accepted gets the row that it would alone, and nothing else changes.
  spec given = Verdict { outcome: :accepted, feedback, given_at: old tx.now }
  claim identical(db, State { ..old db, verdicts: db.verdicts })
  claim if succeeds {
    every key: VerdictKey {
      if key.4 == 1
          and is_to_accept(old db, course_id, assignment_id, shown, (key.0, key.1, key.2, key.3)) {
        identical(db.verdicts.row(key), some(Private(owner_of_work(key.0, key.2), given)))
      } else {
        identical(db.verdicts.row(key), (old db).verdicts.row(key))
      }
    }
  }

  claim if succeeds {
    db.verdicts.count_in(:all) == (old db).verdicts.count_in(:all) + result
  }

  // Those pieces are then accepted, and every other stands as it did.
  claim if succeeds {
    every piece: PieceKey {
      newest = (piece.0, piece.1, piece.2, (old db).version_count(piece))
      if is_to_accept(old db, course_id, assignment_id, shown, newest) {
        db.saved_status(piece) is :accepted
      } else {
        db.saved_status(piece) == (old db).saved_status(piece)
      }
    }
  }

  // Nothing that the page didn't show is marked.
  claim every key: VerdictKey {
    if not shown.has(Shown { student_id: key.2, number: key.3 }) {
      identical(db.verdicts.row(key), (old db).verdicts.row(key))
    }
  }

  instructor = access.instructor(db, user, course_id)
  _ = instructor.as_member().assignment(db, assignment_id)
  pieces = still_waiting(db, instructor, assignment_id, shown)
  accept_each(user, edit db, edit tx, course_id, assignment_id, pieces, feedback)
  prove every piece: PieceKey {
    newest = Shown { student_id: piece.2, number: (old db).version_count(piece) }
    if (piece.0, piece.1) == (course_id, assignment_id)
        and pieces.has(newest)
        and newest.number > 0 {
      db.saved_status(piece) is :accepted
    }
  } by {
    marked_piece_is_accepted(db, old db, course_id, assignment_id, pieces, given, piece)
  }

  pieces.size
}

// Each piece is marked by the same code as one that's accepted alone.
fn accept_each(
  user: User,
  edit db: State,
  edit tx: Tx,
  course_id: Text,
  assignment_id: Text,
  pieces: [Shown],
  feedback: Feedback,
) {
  spec given = Verdict { outcome: :accepted, feedback, given_at: old tx.now }
  claim has_only_marked(db, old db, course_id, assignment_id, pieces, given)
  claim db.verdicts.count_in(:all) == (old db).verdicts.count_in(:all) + pieces.size
  claim every it in pieces { it.student_id != user.id }
  claim if (old db).is_numbered_in_order() { db.is_numbered_in_order() }
  claim identical(tx, old tx)

  for done, piece in pieces {
    invariant has_only_marked(db, old db, course_id, assignment_id, pieces[..done], given)
    invariant db.verdicts.count_in(:all) == (old db).verdicts.count_in(:all) + done
    invariant every it in pieces[..done] { it.student_id != user.id }
    invariant if (old db).is_numbered_in_order() { db.is_numbered_in_order() }
    invariant identical(tx, old tx)

    Shown { student_id, number } = piece
    reading = Reading { course_id, assignment_id, student_id, number, verdict_count: 0 }
    spec before = db
    verdicts.give(user, edit db, edit tx, Seen.of(reading), :accepted, feedback) catch _ {
      panic("its instructor can accept a piece that's waiting")
    }

    spec marked = (course_id, assignment_id, student_id, number)
    prove before.verdicts.count_in(:under(marked)) == 0
      and db.verdicts.count_in(:under(marked)) == 1
    prove before.versions.row(marked) is not none
    prove every other: VersionKey {
      if other != marked {
        db.verdicts.count_in(:under(other)) == before.verdicts.count_in(:under(other))
      }
    }
  }
}

// This leaves out any that have been marked or revised since, or whose students have been removed.
pub fn still_waiting(
  db: State,
  instructor: Instructor,
  assignment_id: Str,
  shown: [Shown],
) -> List<Shown> {
  claim if succeeds {
    every it: Shown {
      key = (instructor.course_id, assignment_id, it.student_id, it.number)
      result.has(it) == is_to_accept(db, instructor.course_id, assignment_id, shown, key)
    }
  }

  on_the_page = Set.of(shown)
  waiting_versions(db, instructor.current_portfolios(db), assignment_id).filter_map(it => {
    version = try it
    if on_the_page.has(version) { some(version) } else { none }
  })
}

// For each student, this has the version that's waiting, if one is.
pub fn waiting_versions(db: State, portfolios: [Portfolio], assignment_id: Str) -> List<Shown?> {
  claim result.size == portfolios.size
  claim every i, it in portfolios {
    piece = (it.course_id, assignment_id, it.student_id)
    result[i]
      == if db.saved_status(piece) is :waiting {
        some(Shown { student_id: it.student_id, number: db.version_count(piece) })
      } else {
        none
      }
  }

  portfolios.map(it => {
    if it.status(db, assignment_id) is not :waiting { return none }
    some(Shown { student_id: it.student_id, number: it.newest_number(db, assignment_id) })
  })
}

// Each of these versions had no verdict and now has this one, and nothing else has changed.
pub spec fn has_only_marked(
  db: State,
  before: State,
  course_id: Text,
  assignment_id: Text,
  pieces: [Shown],
  given: Verdict,
) -> Bool {
  rows_are = every key: VerdictKey {
    if (key.0, key.1, key.4) == (course_id, assignment_id, 1)
        and pieces.has(Shown { student_id: key.2, number: key.3 }) {
      before.verdicts.row(key) is none
        and identical(db.verdicts.row(key), some(Private(owner_of_work(key.0, key.2), given)))
    } else {
      identical(db.verdicts.row(key), before.verdicts.row(key))
    }
  }

  counts_are = every key: VersionKey {
    (had, has) = (before.verdicts.count_in(:under(key)), db.verdicts.count_in(:under(key)))
    if (key.0, key.1) == (course_id, assignment_id)
        and pieces.has(Shown { student_id: key.2, number: key.3 }) {
      before.versions.row(key) is not none and had == 0 and has == 1
    } else {
      has == had
    }
  }

  identical(db, State { ..before, verdicts: db.verdicts }) and rows_are and counts_are
}

proof fn marked_piece_is_accepted(
  db: State,
  before: State,
  course_id: Text,
  assignment_id: Text,
  pieces: [Shown],
  given: Verdict,
  piece: PieceKey,
) {
  require has_only_marked(db, before, course_id, assignment_id, pieces, given)
    and given.outcome is :accepted

  spec number = before.version_count(piece)
  spec is_marked = (piece.0, piece.1) == (course_id, assignment_id)
    and pieces.has(Shown { student_id: piece.2, number })
    and number > 0
  claim if is_marked { db.saved_status(piece) is :accepted }

  if is_marked {
    prove db.version_count(piece) == number
    prove db.verdict_count((piece.0, piece.1, piece.2, number)) == 1
    prove state.unsealed(db.verdicts.row((piece.0, piece.1, piece.2, number, 1))) == given
  }
}
