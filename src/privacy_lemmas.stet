// The steps of privacy.stet's proofs. Each says that a function gives the same answer in two
// worlds.
part of privacy

proof fn verdicts_agree(a: State, b: State, portfolio: Portfolio, id: Text, number: Int) {
  require same_portfolio(a, b, portfolio.course_id, portfolio.student_id)
  claim if portfolio.verdicts(a, id, number) returns x {
    if portfolio.verdicts(b, id, number) returns y { identical(x, y) }
  }
}

proof fn versions_agree(a: State, b: State, portfolio: Portfolio, id: Text, number: Int) {
  require same_portfolio(a, b, portfolio.course_id, portfolio.student_id)
  claim if work.shown_version(a, portfolio, id, number) returns x {
    if work.shown_version(b, portfolio, id, number) returns y { identical(x, y) }
  }

  verdicts_agree(a, b, portfolio, id, number)
}

proof fn statuses_agree(a: State, b: State, course_id: Text, student_id: Text) {
  require same_portfolio(a, b, course_id, student_id)
  claim every id: Text {
    a.saved_status((course_id, id, student_id)) == b.saved_status((course_id, id, student_id))
  }
}

proof fn text_bytes_agree(a: State, b: State, portfolio: Portfolio, id: Text) {
  require same_portfolio(a, b, portfolio.course_id, portfolio.student_id)
  claim if portfolio.text_bytes(a, id) returns x {
    if portfolio.text_bytes(b, id) returns y { x == y }
  }
}

proof fn standings_of_agree(a: State, b: State, member: Member, portfolio: Portfolio) {
  require same_public_rows(a, b) and same_portfolio(a, b, portfolio.course_id, portfolio.student_id)
  require member.course_id == portfolio.course_id
    and a.courses.row(member.course_id) == member.course
  claim if progress.standing_of(a, member, portfolio) returns x {
    if progress.standing_of(b, member, portfolio) returns y { identical(x, y) }
  }

  statuses_agree(a, b, portfolio.course_id, portfolio.student_id)
}

proof fn waiting_pieces_agree(a: State, b: State, member: Member, portfolio: Portfolio) {
  require same_public_rows(a, b) and same_portfolio(a, b, portfolio.course_id, portfolio.student_id)
  require member.course_id == portfolio.course_id
    and a.courses.row(member.course_id) == member.course
  claim if marking.waiting_in(a, member, portfolio) returns x {
    if marking.waiting_in(b, member, portfolio) returns y { identical(x, y) }
  }

  standings_of_agree(a, b, member, portfolio)
}

proof fn standings_agree(a: State, b: State, user: User, course_id: Text, student_id: Text?) {
  require look_alike(a, b, user.id)
  claim if progress.standing(user, a, course_id, student_id) returns x {
    if progress.standing(user, b, course_id, student_id) returns y { identical(x, y) }
  }

  if access.member(a, user, course_id) returns member {
    if access.portfolio(a, member, student_id else user.id) returns portfolio {
      standings_of_agree(a, b, member, portfolio)
    }
  }
}

proof fn histories_agree(
  a: State,
  b: State,
  user: User,
  course_id: Text,
  id: Text,
  student_id: Text?,
) {
  require look_alike(a, b, user.id)
  claim if work.history(user, a, course_id, id, student_id) returns x {
    if work.history(user, b, course_id, id, student_id) returns y { identical(x, y) }
  }

  if access.member(a, user, course_id) returns member {
    if access.portfolio(a, member, student_id else user.id) returns portfolio {
      statuses_agree(a, b, portfolio.course_id, portfolio.student_id)
      prove every number: Int {
        if work.shown_version(a, portfolio, id, number) returns x {
          if work.shown_version(b, portfolio, id, number) returns y { identical(x, y) }
        }
      } by {
        versions_agree(a, b, portfolio, id, number)
      }
    }
  }
}

proof fn tallies_agree(a: State, b: State, user: User, course_id: Text) {
  require look_alike(a, b, user.id)
  claim if assignments.list(user, a, course_id) returns x {
    if assignments.list(user, b, course_id) returns y { identical(x, y) }
  }

  if a.teaches(user.id, course_id) {
    prove every student_id: Text {
      every id: Text {
        a.saved_status((course_id, id, student_id)) == b.saved_status((course_id, id, student_id))
      }
    } by {
      statuses_agree(a, b, course_id, student_id)
    }
  }
}

proof fn classes_agree(a: State, b: State, instructor: access.Instructor) {
  require same_public_rows(a, b)
  claim if instructor.portfolios(a) returns x {
    if instructor.portfolios(b) returns y { identical(x, y) }
  }

  claim if instructor.current_portfolios(a) returns x {
    if instructor.current_portfolios(b) returns y { identical(x, y) }
  }
}

proof fn own_lateness_agrees(a: State, b: State, piece: PieceKey) {
  require same_portfolio(a, b, piece.0, piece.2)
  claim every was: Moment? {
    every due: Moment? {
      a.is_made_late(piece, was, due) == b.is_made_late(piece, was, due)
    }
  }
}

proof fn lateness_agrees(
  a: State,
  b: State,
  instructor: access.Instructor,
  id: Text,
  was: Moment?,
  due: Moment?,
) {
  require same_public_rows(a, b) and same_class(a, b, instructor.course_id)
  claim if instructor.would_make_late(a, id, was, due) returns x {
    if instructor.would_make_late(b, id, was, due) returns y { x == y }
  }

  prove every student_id: Text {
    piece = (instructor.course_id, id, student_id)
    extension = unsealed(a.extensions.row(piece))
    (earlier, later) = (extended(was, extension), extended(due, extension))
    extension == unsealed(b.extensions.row(piece))
      and a.is_made_late(piece, earlier, later) == b.is_made_late(piece, earlier, later)
  } by {
    own_lateness_agrees(a, b, (instructor.course_id, id, student_id))
  }
}

proof fn prices_agree(a: State, b: State, piece: PieceKey, now: Moment) {
  require same_public_rows(a, b) and same_portfolio(a, b, piece.0, piece.2)
  claim a.saved_price(piece, now) == b.saved_price(piece, now)

  statuses_agree(a, b, piece.0, piece.2)
  prove a.saved_due(piece) == b.saved_due(piece)
  prove a.version_count(piece) == b.version_count(piece)
  prove a.has_revised(piece) == b.has_revised(piece)
}

proof fn receipts_agree(a: State, b: State, piece: PieceKey, reader: Reader) {
  require same_portfolio(a, b, piece.0, piece.2)
  claim if a.receipts(piece, reader) returns x {
    if b.receipts(piece, reader) returns y { identical(x, y) }
  }
}

proof fn spent_tokens_agree(a: State, b: State, piece: PieceKey, reader: Reader) {
  require same_public_rows(a, b) and same_portfolio(a, b, piece.0, piece.2)
  claim if a.spent_on(piece, reader) returns x {
    if b.spent_on(piece, reader) returns y { identical(x, y) }
  }

  receipts_agree(a, b, piece, reader)
}

proof fn balances_agree(a: State, b: State, course_id: Text, student_id: Text, reader: Reader) {
  require same_public_rows(a, b) and same_portfolio(a, b, course_id, student_id)
  claim if a.tokens_left(course_id, student_id, reader) returns x {
    if b.tokens_left(course_id, student_id, reader) returns y { x == y }
  }

  if a.posted_ids(course_id) returns ids {
    if a.spent_on_each(course_id, ids, student_id, reader) returns x {
      if b.spent_on_each(course_id, ids, student_id, reader) returns y {
        prove every i in 0..ids.size { x[i] == y[i] } by {
          spent_tokens_agree(a, b, (course_id, ids[i], student_id), reader)
        }

        prove identical(x, y)
      }
    }
  }
}

proof fn own_balances_agree(a: State, b: State, portfolio: Portfolio) {
  require same_public_rows(a, b) and same_portfolio(a, b, portfolio.course_id, portfolio.student_id)
  claim if portfolio.tokens_left(a) returns x {
    if portfolio.tokens_left(b) returns y { x == y }
  }

  prove every reader: Reader {
    if a.tokens_left(portfolio.course_id, portfolio.student_id, reader) returns x {
      if b.tokens_left(portfolio.course_id, portfolio.student_id, reader) returns y { x == y }
    }
  } by {
    balances_agree(a, b, portfolio.course_id, portfolio.student_id, reader)
  }
}

proof fn prospects_agree(
  a: State,
  b: State,
  portfolio: Portfolio,
  assignment: Assignment,
  is_closed: Bool,
  now: Moment,
) {
  require same_public_rows(a, b) and same_portfolio(a, b, portfolio.course_id, portfolio.student_id)
  claim if budgets.prospect_for(a, portfolio, assignment, is_closed, now) returns x {
    if budgets.prospect_for(b, portfolio, assignment, is_closed, now) returns y { identical(x, y) }
  }

  piece = (portfolio.course_id, assignment.id, portfolio.student_id)
  statuses_agree(a, b, piece.0, piece.2)
  prices_agree(a, b, piece, now)
  prove every reader: Reader {
    if a.spent_on(piece, reader) returns x {
      if b.spent_on(piece, reader) returns y { identical(x, y) }
    }
  } by {
    spent_tokens_agree(a, b, piece, reader)
  }
}

proof fn budgets_of_agree(a: State, b: State, member: Member, portfolio: Portfolio, now: Moment) {
  require same_public_rows(a, b) and same_portfolio(a, b, portfolio.course_id, portfolio.student_id)
  claim if budgets.budget_of(a, member, portfolio, now) returns x {
    if budgets.budget_of(b, member, portfolio, now) returns y { identical(x, y) }
  }

  own_balances_agree(a, b, portfolio)
  is_closed = member.course.details.is_closed(now)
  prove every it: Assignment {
    if budgets.prospect_for(a, portfolio, it, is_closed, now) returns x {
      if budgets.prospect_for(b, portfolio, it, is_closed, now) returns y { identical(x, y) }
    }
  } by {
    prospects_agree(a, b, portfolio, it, is_closed, now)
  }
}

proof fn budgets_agree(
  a: State,
  b: State,
  user: User,
  now: Now,
  course_id: Text,
  student_id: Text?,
) {
  require look_alike(a, b, user.id)
  claim if budgets.one(user, now, a, course_id, student_id) returns x {
    if budgets.one(user, now, b, course_id, student_id) returns y { identical(x, y) }
  }

  if access.member(a, user, course_id) returns member {
    if access.portfolio(a, member, student_id else user.id) returns portfolio {
      budgets_of_agree(a, b, member, portfolio, now)
    }
  }
}

proof fn roster_rows_agree(
  a: State,
  b: State,
  member: Member,
  portfolios: [Portfolio],
  now: Moment,
) {
  require same_public_rows(a, b) and same_class(a, b, member.course_id)
  require a.courses.row(member.course_id) == member.course
  require every it in portfolios { it.course_id == member.course_id }
  claim if roster.rows_for(a, member, portfolios, now) returns x {
    if roster.rows_for(b, member, portfolios, now) returns y { identical(x, y) }
  }

  prove every it in portfolios {
    if progress.standing_of(a, member, it) returns x {
      if progress.standing_of(b, member, it) returns y { identical(x, y) }
    }
  } by {
    standings_of_agree(a, b, member, it)
  }

  prove every it in portfolios {
    if budgets.budget_of(a, member, it, now) returns x {
      if budgets.budget_of(b, member, it, now) returns y { identical(x, y) }
    }
  } by {
    budgets_of_agree(a, b, member, it, now)
  }
}

proof fn rosters_agree(a: State, b: State, user: User, now: Now, course_id: Text) {
  require look_alike(a, b, user.id)
  claim if roster.list(user, now, a, course_id) returns x {
    if roster.list(user, now, b, course_id) returns y { identical(x, y) }
  }

  if access.instructor(a, user, course_id) returns instructor {
    classes_agree(a, b, instructor)
    if instructor.portfolios(a) returns portfolios {
      roster_rows_agree(a, b, instructor.as_member(), portfolios, now)
    }
  }
}

proof fn all_waiting_pieces_agree(a: State, b: State, member: Member, portfolios: [Portfolio]) {
  require same_public_rows(a, b) and same_class(a, b, member.course_id)
  require a.courses.row(member.course_id) == member.course
  require every it in portfolios { it.course_id == member.course_id }
  claim if marking.waiting_by_student(a, member, portfolios) returns x {
    if marking.waiting_by_student(b, member, portfolios) returns y { identical(x, y) }
  }

  prove every it in portfolios {
    if marking.waiting_in(a, member, it) returns x {
      if marking.waiting_in(b, member, it) returns y { identical(x, y) }
    }
  } by {
    waiting_pieces_agree(a, b, member, it)
  }
}

proof fn marking_lists_agree(a: State, b: State, user: User, course_id: Text) {
  require look_alike(a, b, user.id)
  claim if marking.list(user, a, course_id) returns x {
    if marking.list(user, b, course_id) returns y { identical(x, y) }
  }

  if access.instructor(a, user, course_id) returns instructor {
    classes_agree(a, b, instructor)
    if instructor.current_portfolios(a) returns portfolios {
      all_waiting_pieces_agree(a, b, instructor.as_member(), portfolios)
    }
  }
}

proof fn entries_agree(a: State, b: State, member: Member, piece: WaitingPiece) {
  require same_public_rows(a, b) and same_class(a, b, member.course_id)
  claim if batches.entry_for(a, member, piece) returns x {
    if batches.entry_for(b, member, piece) returns y { identical(x, y) }
  }

  if access.portfolio(a, member, piece.student_id) returns portfolio {
    versions_agree(a, b, portfolio, piece.assignment_id, piece.number)
  }
}

proof fn all_entries_agree(a: State, b: State, member: Member, pieces: [WaitingPiece]) {
  require same_public_rows(a, b) and same_class(a, b, member.course_id)
  claim if batches.entries_for(a, member, pieces) returns x {
    if batches.entries_for(b, member, pieces) returns y { identical(x, y) }
  }

  prove every it in pieces {
    if batches.entry_for(a, member, it) returns x {
      if batches.entry_for(b, member, it) returns y { identical(x, y) }
    }
  } by {
    entries_agree(a, b, member, it)
  }
}

proof fn batches_agree(a: State, b: State, user: User, course_id: Text, id: Text) {
  require look_alike(a, b, user.id)
  claim if batches.waiting(user, a, course_id, id) returns x {
    if batches.waiting(user, b, course_id, id) returns y { identical(x, y) }
  }

  marking_lists_agree(a, b, user, course_id)
  if access.instructor(a, user, course_id) returns instructor {
    if marking.list(user, a, course_id) returns all {
      all_entries_agree(a, b, instructor.as_member(), all.filter(it => it.assignment_id == id))
    }
  }
}

proof fn pieces_to_accept_agree(
  a: State,
  b: State,
  instructor: access.Instructor,
  id: Text,
  shown: [Shown],
) {
  require same_public_rows(a, b) and same_class(a, b, instructor.course_id)
  claim if batches.still_waiting(a, instructor, id, shown) returns x {
    if batches.still_waiting(b, instructor, id, shown) returns y { identical(x, y) }
  }

  classes_agree(a, b, instructor)
  prove every student_id: Text {
    piece = (instructor.course_id, id, student_id)
    a.saved_status(piece) == b.saved_status(piece)
      and a.version_count(piece) == b.version_count(piece)
  } by {
    statuses_agree(a, b, instructor.course_id, student_id)
  }

  if instructor.current_portfolios(a) returns portfolios {
    prove if batches.waiting_versions(a, portfolios, id) returns x {
      if batches.waiting_versions(b, portfolios, id) returns y { identical(x, y) }
    }
  }
}

// The changes to private rows whose proofs need the lemma below.
type PrivateChange =
  | version(VersionKey)
  | verdict(VerdictKey)
  | extension(PieceKey)
  | batch(course_id: Text, id: Text, pieces: List<Shown>, given: Verdict)

// Whether both worlds have had this change, with the same rows, and no other.
spec fn PrivateChange.was_made_in_both(self, before: Worlds, a: State, b: State) -> Bool {
  match self {
    :version(key) => a.has_only_added_version(before.one, key)
      and b.has_only_added_version(before.other, key)
      and identical(a.versions.row(key), b.versions.row(key))
    :verdict(key) => a.has_only_added_verdict(before.one, key)
      and b.has_only_added_verdict(before.other, key)
      and identical(a.verdicts.row(key), b.verdicts.row(key))
    :extension(key) => identical(a, State { ..before.one, extensions: a.extensions })
      and identical(b, State { ..before.other, extensions: b.extensions })
      and a.extensions.differs_only_at(before.one.extensions, key)
      and b.extensions.differs_only_at(before.other.extensions, key)
      and identical(a.extensions.row(key), b.extensions.row(key))
    :batch(course_id, id, pieces, given) => batches.has_only_marked(
      a, before.one, course_id, id, pieces, given,
    ) and batches.has_only_marked(b, before.other, course_id, id, pieces, given)
  }
}

proof fn same_change_keeps_worlds_alike(before: Worlds, a: State, b: State, change: PrivateChange) {
  require change.was_made_in_both(before, a, b)
  claim look_alike(a, b, before.user.id)

  prove every course_id: Text {
    every student_id: Text {
      if same_portfolio(before.one, before.other, course_id, student_id) {
        same_portfolio(a, b, course_id, student_id)
      }
    }
  }
}
