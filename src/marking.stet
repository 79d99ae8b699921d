// The list of work that's waiting for an instructor.
import server/backend { User }
import ./access
import ./access { Member, Portfolio }
import ./marking_order { effect_of_accepting, in_marking_order, WaitingPiece }
import ./progress { standing_of }
import ./state { State }

export query list(user: User, db: State, course_id: Text) -> List<WaitingPiece> {
  instructor = access.instructor(db, user, course_id)
  member = instructor.as_member()
  in_marking_order(instructor.current_portfolios(db).flat_map(it => waiting_in(db, member, it)))
}

fn waiting_in(db: State, member: Member, portfolio: Portfolio) -> List<WaitingPiece> {
  standing = standing_of(db, member, portfolio)
  standing.pieces.filter(piece => piece.status is :waiting).map(piece => {
    newest = portfolio.version(db, piece.assignment_id, piece.newest_number)
      else panic("a piece that's waiting has a version")
    WaitingPiece {
      student_id: portfolio.student_id,
      student: standing.student,
      assignment_id: piece.assignment_id,
      title: piece.title,
      kind: standing.scheme.kind(piece.kind)?.singular else "",
      number: piece.newest_number,
      handed_in_at: newest.handed_in_at,
      effect: effect_of_accepting(standing, piece.kind),
    }
  })
}
