// The list of work that's waiting for an instructor.
import server/backend { User }
import ../share/standing { Standing }
import ../share/syllabus { is_late }
import ./access
import ./access { Member, Portfolio }
import ./marking_order { effect_of_accepting, in_marking_order, is_in_marking_order, WaitingPiece }
import ./progress { is_as_saved, standing_of }
import ./state { State, unsealed }

// The piece is waiting, and is shown as its newest version, with the effect that it would have on
// the student's saved standing. It's late if its first version came after their own due date.
spec fn is_right(piece: WaitingPiece, db: State, course_id: Text) -> Bool {
  opaque

  key = (course_id, piece.assignment_id, piece.student_id)
  db.saved_status(key) is :waiting
    and piece.number == db.version_count(key)
    and unsealed(db.versions.row((key.0, key.1, key.2, piece.number)))?.handed_in_at
      == piece.handed_in_at
    and unsealed(db.versions.row((key.0, key.1, key.2, 1))) is some(first)
    and piece.is_late == (db.saved_due(key) is some(due) and first.handed_in_at > due)
    and db.assignments.row((course_id, piece.assignment_id)) is some(assignment)
    and any standing: Standing {
      is_as_saved(standing, db, course_id, piece.student_id)
        and piece.effect.is_right_for(standing, assignment.details.kind)
    }
}

spec fn has_all_waiting(
  pieces: [WaitingPiece],
  db: State,
  course_id: Text,
  student_id: Text,
) -> Bool {
  every id: Text {
    if db.assignments.row((course_id, id)) is not none
        and db.saved_status((course_id, id, student_id)) is :waiting {
      any piece in pieces { piece.student_id == student_id and piece.assignment_id == id }
    }
  }
}

export query list(user: User, db: State, course_id: Text) -> List<WaitingPiece> {
  claim succeeds == db.teaches(user.id, course_id)
  claim if succeeds { is_in_marking_order(result) }

  // It has each waiting piece of each student who is still in the course, once, and nothing else.
  claim if succeeds {
    result.all_distinct(piece => (piece.student_id, piece.assignment_id))
  }

  claim if succeeds {
    every piece in result {
      db.attends(piece.student_id, course_id) and is_right(piece, db, course_id)
    }
  }

  claim if succeeds {
    every id: Text {
      if db.attends(id, course_id) { has_all_waiting(result, db, course_id, id) }
    }
  }

  // Each piece has its own author's address.
  claim if succeeds {
    every piece in result {
      db.enrollments.row((course_id, piece.student_id))?.email == piece.email
    }
  }

  instructor = access.instructor(db, user, course_id)
  portfolios = instructor.current_portfolios(db)
  pieces = waiting_in_all(db, instructor.as_member(), portfolios)
  prove every piece in pieces {
    db.attends(piece.student_id, course_id) and is_right(piece, db, course_id)
  }

  prove every id: Text {
    if db.attends(id, course_id) { has_all_waiting(pieces, db, course_id, id) }
  }

  in_marking_order(pieces)
}

fn waiting_in_all(db: State, member: Member, portfolios: [Portfolio]) -> List<WaitingPiece> {
  proved require every it in portfolios { member.course_id == it.course_id }
  proved require db.courses.row(member.course_id) == member.course
  proved require portfolios.all_distinct(it => it.student_id)
  claim result.all_distinct(piece => (piece.student_id, piece.assignment_id))
  claim every piece in result {
    any it in portfolios {
      it.student_id == piece.student_id and it.enrollment.email == piece.email
    }
  }

  claim every piece in result { is_right(piece, db, member.course_id) }
  claim every it in portfolios { has_all_waiting(result, db, member.course_id, it.student_id) }

  joined(waiting_by_student(db, member, portfolios))
}

// This stands apart from the joining, so that privacy.stet can compare two runs of it.
pub fn waiting_by_student(
  db: State,
  member: Member,
  portfolios: [Portfolio],
) -> List<List<WaitingPiece>> {
  proved require every it in portfolios { member.course_id == it.course_id }
  proved require db.courses.row(member.course_id) == member.course
  claim result.size == portfolios.size
  claim every i, it in portfolios {
    waiting_in(db, member, it) returns _ and identical(result[i], waiting_in(db, member, it))
  }

  portfolios.map(portfolio => waiting_in(db, member, portfolio))
}

fn joined(take groups: List<List<WaitingPiece>>) -> List<WaitingPiece> {
  proved require every group in groups { group.all_distinct(piece => piece.assignment_id) }
  proved require every later in 0..groups.size {
    every earlier in 0..later {
      every a in groups[earlier] {
        every b in groups[later] { a.student_id != b.student_id }
      }
    }
  }

  claim result.all_distinct(piece => (piece.student_id, piece.assignment_id))
  claim every piece in result {
    any group in old groups { group.has(piece) }
  }

  claim every group in old groups {
    every piece in group { result.has(piece) }
  }

  var pieces = List<WaitingPiece>()
  for done, group in take groups {
    invariant pieces.all_distinct(piece => (piece.student_id, piece.assignment_id))
    invariant every piece in pieces {
      any i in 0..done { (old groups)[i].has(piece) }
    }

    invariant every i in 0..done {
      every piece in (old groups)[i] { pieces.has(piece) }
    }

    pieces.append(group)
  }

  pieces
}

pub fn waiting_in(db: State, member: Member, portfolio: Portfolio) -> List<WaitingPiece> {
  proved require member.course_id == portfolio.course_id
  proved require db.courses.row(member.course_id) == member.course
  claim result.all_distinct(piece => piece.assignment_id)
  claim every piece in result { piece.student_id == portfolio.student_id }
  claim every piece in result { piece.email == portfolio.enrollment.email }
  claim every piece in result { is_right(piece, db, member.course_id) }
  claim has_all_waiting(result, db, member.course_id, portfolio.student_id)

  standing = standing_of(db, member, portfolio)
  standing.pieces.filter(piece => piece.status is :waiting).map(piece => {
    first = portfolio.version(db, piece.assignment_id, 1) else panic("version numbers have no gaps")
    newest = portfolio.version(db, piece.assignment_id, piece.newest_number)
      else panic("a piece that's waiting has a version")
    WaitingPiece {
      student_id: portfolio.student_id,
      student: standing.student,
      email: standing.email,
      assignment_id: piece.assignment_id,
      title: piece.title,
      kind: standing.scheme.kind(piece.kind)?.singular else panic("an assignment's kind stays"),
      number: piece.newest_number,
      handed_in_at: newest.handed_in_at,
      is_late: is_late(piece.due, first.handed_in_at),
      effect: effect_of_accepting(standing, piece.kind),
    }
  })
}
