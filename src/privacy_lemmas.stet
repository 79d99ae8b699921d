// The steps of privacy.stet's proofs. Each says that a function gives the same answer in two
// worlds.
part of privacy

proof fn verdicts_agree(a: State, b: State, portfolio: Portfolio, id: Text, number: Int) {
  require same_portfolio(a, b, portfolio.course_id, portfolio.student_id)
  claim if portfolio.verdicts(a, id, number) returns x {
    if portfolio.verdicts(b, id, number) returns y { identical(x, y) }
  }
}

proof fn versions_agree(a: State, b: State, portfolio: Portfolio, id: Text, number: Int) {
  require same_portfolio(a, b, portfolio.course_id, portfolio.student_id)
  claim if work.shown_version(a, portfolio, id, number) returns x {
    if work.shown_version(b, portfolio, id, number) returns y { identical(x, y) }
  }

  verdicts_agree(a, b, portfolio, id, number)
}

proof fn statuses_agree(a: State, b: State, course_id: Text, student_id: Text) {
  require same_portfolio(a, b, course_id, student_id)
  claim every id: Text {
    a.saved_status((course_id, id, student_id)) == b.saved_status((course_id, id, student_id))
  }
}

proof fn text_bytes_agree(a: State, b: State, portfolio: Portfolio, id: Text) {
  require same_portfolio(a, b, portfolio.course_id, portfolio.student_id)
  claim if portfolio.text_bytes(a, id) returns x {
    if portfolio.text_bytes(b, id) returns y { x == y }
  }
}

proof fn standings_of_agree(a: State, b: State, member: Member, portfolio: Portfolio) {
  require same_public_rows(a, b) and same_portfolio(a, b, portfolio.course_id, portfolio.student_id)
  require member.course_id == portfolio.course_id
    and a.courses.row(member.course_id) == member.course
  claim if progress.standing_of(a, member, portfolio) returns x {
    if progress.standing_of(b, member, portfolio) returns y { identical(x, y) }
  }

  statuses_agree(a, b, portfolio.course_id, portfolio.student_id)
}

proof fn waiting_pieces_agree(a: State, b: State, member: Member, portfolio: Portfolio) {
  require same_public_rows(a, b) and same_portfolio(a, b, portfolio.course_id, portfolio.student_id)
  require member.course_id == portfolio.course_id
    and a.courses.row(member.course_id) == member.course
  claim if marking.waiting_in(a, member, portfolio) returns x {
    if marking.waiting_in(b, member, portfolio) returns y { identical(x, y) }
  }

  standings_of_agree(a, b, member, portfolio)
}

proof fn standings_agree(a: State, b: State, user: User, course_id: Text, student_id: Text?) {
  require look_alike(a, b, user.id)
  claim if progress.standing(user, a, course_id, student_id) returns x {
    if progress.standing(user, b, course_id, student_id) returns y { identical(x, y) }
  }

  if access.member(a, user, course_id) returns member {
    if access.portfolio(a, member, student_id else user.id) returns portfolio {
      standings_of_agree(a, b, member, portfolio)
    }
  }
}

proof fn histories_agree(
  a: State,
  b: State,
  user: User,
  course_id: Text,
  id: Text,
  student_id: Text?,
) {
  require look_alike(a, b, user.id)
  claim if work.history(user, a, course_id, id, student_id) returns x {
    if work.history(user, b, course_id, id, student_id) returns y { identical(x, y) }
  }

  if access.member(a, user, course_id) returns member {
    if access.portfolio(a, member, student_id else user.id) returns portfolio {
      statuses_agree(a, b, portfolio.course_id, portfolio.student_id)
      prove every number: Int {
        if work.shown_version(a, portfolio, id, number) returns x {
          if work.shown_version(b, portfolio, id, number) returns y { identical(x, y) }
        }
      } by {
        versions_agree(a, b, portfolio, id, number)
      }
    }
  }
}

proof fn tallies_agree(a: State, b: State, user: User, course_id: Text) {
  require look_alike(a, b, user.id)
  claim if assignments.list(user, a, course_id) returns x {
    if assignments.list(user, b, course_id) returns y { identical(x, y) }
  }

  if a.teaches(user.id, course_id) {
    prove every student_id: Text {
      every id: Text {
        a.saved_status((course_id, id, student_id)) == b.saved_status((course_id, id, student_id))
      }
    } by {
      statuses_agree(a, b, course_id, student_id)
    }
  }
}

proof fn classes_agree(a: State, b: State, instructor: access.Instructor) {
  require same_public_rows(a, b)
  claim if instructor.portfolios(a) returns x {
    if instructor.portfolios(b) returns y { identical(x, y) }
  }

  claim if instructor.current_portfolios(a) returns x {
    if instructor.current_portfolios(b) returns y { identical(x, y) }
  }
}

proof fn lateness_agrees(a: State, b: State, instructor: access.Instructor, id: Text, was: Moment?, due: Moment?) {
  require same_public_rows(a, b) and same_class(a, b, instructor.course_id)
  claim if instructor.would_make_late(a, id, was, due) returns x {
    if instructor.would_make_late(b, id, was, due) returns y { x == y }
  }

  classes_agree(a, b, instructor)
}

proof fn roster_rows_agree(a: State, b: State, member: Member, portfolios: [Portfolio], now: Moment) {
  require same_public_rows(a, b) and same_class(a, b, member.course_id)
  require a.courses.row(member.course_id) == member.course
  require every it in portfolios { it.course_id == member.course_id }
  claim if roster.rows_for(a, member, portfolios, now) returns x {
    if roster.rows_for(b, member, portfolios, now) returns y { identical(x, y) }
  }

  prove every it in portfolios {
    if progress.standing_of(a, member, it) returns x {
      if progress.standing_of(b, member, it) returns y { identical(x, y) }
    }
  } by {
    standings_of_agree(a, b, member, it)
  }
}

proof fn rosters_agree(a: State, b: State, user: User, now: Now, course_id: Text) {
  require look_alike(a, b, user.id)
  claim if roster.list(user, now, a, course_id) returns x {
    if roster.list(user, now, b, course_id) returns y { identical(x, y) }
  }

  if access.instructor(a, user, course_id) returns instructor {
    classes_agree(a, b, instructor)
    if instructor.portfolios(a) returns portfolios {
      roster_rows_agree(a, b, instructor.as_member(), portfolios, now)
    }
  }
}

proof fn all_waiting_pieces_agree(a: State, b: State, member: Member, portfolios: [Portfolio]) {
  require same_public_rows(a, b) and same_class(a, b, member.course_id)
  require a.courses.row(member.course_id) == member.course
  require every it in portfolios { it.course_id == member.course_id }
  claim if marking.waiting_by_student(a, member, portfolios) returns x {
    if marking.waiting_by_student(b, member, portfolios) returns y { identical(x, y) }
  }

  prove every it in portfolios {
    if marking.waiting_in(a, member, it) returns x {
      if marking.waiting_in(b, member, it) returns y { identical(x, y) }
    }
  } by {
    waiting_pieces_agree(a, b, member, it)
  }
}

proof fn marking_lists_agree(a: State, b: State, user: User, course_id: Text) {
  require look_alike(a, b, user.id)
  claim if marking.list(user, a, course_id) returns x {
    if marking.list(user, b, course_id) returns y { identical(x, y) }
  }

  if access.instructor(a, user, course_id) returns instructor {
    classes_agree(a, b, instructor)
    if instructor.current_portfolios(a) returns portfolios {
      all_waiting_pieces_agree(a, b, instructor.as_member(), portfolios)
    }
  }
}

proof fn same_version_keeps_worlds_alike(before: Worlds, a: State, b: State, key: VersionKey) {
  require a.has_only_added_version(before.one, key) and b.has_only_added_version(before.other, key)
  require identical(a.versions.row(key), b.versions.row(key))
  claim look_alike(a, b, before.user.id)

  prove every course_id: Text {
    every student_id: Text {
      if same_portfolio(before.one, before.other, course_id, student_id) {
        same_portfolio(a, b, course_id, student_id)
      }
    }
  }
}

proof fn same_verdict_keeps_worlds_alike(before: Worlds, a: State, b: State, key: VerdictKey) {
  require a.has_only_added_verdict(before.one, key) and b.has_only_added_verdict(before.other, key)
  require identical(a.verdicts.row(key), b.verdicts.row(key))
  claim look_alike(a, b, before.user.id)

  prove every course_id: Text {
    every student_id: Text {
      if same_portfolio(before.one, before.other, course_id, student_id) {
        same_portfolio(a, b, course_id, student_id)
      }
    }
  }
}
