// Whole courses, run at random or through crashes.
import calls { Seen }
import random
import server/scenarios { kill, start, wait }
import ../share/grades { bundle_of, essay, lab, Letter }
import ../share/pieces { Outcome }
import ../share/scheme { Scheme, scheme_of }
import ../share/syllabus { AssignmentDetails, CourseDetails }
import ./assignments
import ./batches { Shown }
import ./budgets
import ./classroom { Classroom, Learner, published_course }
import ./courses
import ./extensions { Extension }
import ./handing_in
import ./main { play }
import ./marking
import ./marking_order { WaitingPiece }
import ./progress
import ./roster
import ./term_model { Counts, Grade, Listed, Model, Position, Rung, Who }
import ./verdicts { Reading }
import ./work
import ./schemes

with scenarios

// Only in the first of these does each bundle include the one below it.
type Ladder = nested | crossed | essay_at_top

fn Ladder.grades(self) -> List<Grade> {
  labs_and_essays = match self {
    :nested => [(3, 2), (2, 1), (2, 0)]
    :crossed => [(0, 2), (2, 1), (3, 0)]
    :essay_at_top => [(0, 1), (3, 0), (2, 0)]
  }

  List.filled_by(3, rung => {
    (labs, essays) = labs_and_essays[rung]
    Grade { letter: [Letter.a, :b, :c][rung], needs: Counts { labs, essays } }
  })
}

fn as_scheme(grades: [Grade]) -> Scheme {
  scheme_of(grades.map(it => bundle_of(it.letter, it.needs.labs, it.needs.essays)))
}

// `ease` and `harden` change a grade by one piece, of the kind that's at that position. Dates are
// in days from today.
type Event =
  | hand_in(Who, Position)
  | hand_in_if_free(Who, Position)
  | hand_in_and_return(Who, Position)
  | hand_in_and_accept(Who, Position)
  | mark(Who, Position, Outcome)
  | mark_while_revising(Who, Position, Outcome)
  | open_waiting_page(Position)
  | accept_all
  | aim(Who, Rung)
  | ease(Rung, Position)
  | harden(Rung, Position)
  | set_removed(Who, Bool)
  | set_closing(Int?)
  | set_due(Position, Int?)
  | extend(Who, Position, Int?)
  | set_allowance(Int?)
  | give_tokens(Who, Int)
  | pass_days(Int)

// An assignment's waiting work, as a page that never refreshes would show it.
data WaitingPage { position: Position = 0, pieces: List<Listed> = [] }

// A real course and its model, which take each step together.
data Term {
  course: Classroom,
  students: List<Learner>,
  ids: List<Text>,
  model: Model,
  began: Moment,
  waiting_page: WaitingPage = WaitingPage {},
}

fn begin_term(ladder: Ladder) -> Term {
  course = published_course()
  course.publish(as_scheme(ladder.grades()))
  students = ["Ann", "Bo", "Cy"].map(name => course.enroll(name))
  ids = [lab, lab, lab, essay, essay].map(kind => course.post("Work", kind))
  Term { course, students, ids, model: Model { grades: ladder.grades() }, began: Clock.now() }
}

// Each day's events are over long before this.
fn Term.end_of(self, day: Int) -> Moment { @began + 24h * day + 12h }

fn Term.run(edit self, events: [Event]) {
  for event in events {
    had = if @model.turns > 0 { @balances() } else { List<Int?>() }
    @act(event)
    @check_no_tokens_taken(had, event)
    @check_students()
    @check_tokens()
    @check_lists()
    wait(1s)
  }
}

fn Term.balances(self) -> List<Int?> {
  @course.instructor.send(Server.roster.list(@course.id)).map(row => row.tokens_left)
}

// This doesn't ask the model.
fn Term.check_no_tokens_taken(self, had: [Int?], event: Event) {
  spender: Text? = match event {
    :hand_in(who, _)
      | :hand_in_and_accept(who, _)
      | :hand_in_and_return(who, _)
      | :mark_while_revising(who, _, _) => @students[who].id
    else => none
  }

  rows = @course.instructor.send(Server.roster.list(@course.id))
  for i, before in had {
    left = rows[i].tokens_left else continue
    expect before is some(was) and left >= max(0, if spender == rows[i].id { was - 1 } else { was })
  }
}

fn Term.act(edit self, event: Event) {
  match event {
    :hand_in(who, position) => @hand_in(who, position)
    :hand_in_if_free(who, position) => @hand_in(who, position, shown_cost: 0)
    :hand_in_and_return(who, position) => {
      @hand_in(who, position)
      @mark(who, position, @newest(who, position), :returned)
    }
    :hand_in_and_accept(who, position) => {
      @hand_in(who, position)
      @mark(who, position, @newest(who, position), :accepted)
    }
    :mark(who, position, outcome) => @mark(who, position, @newest(who, position), outcome)
    :mark_while_revising(who, position, outcome) => {
      version_read = @newest(who, position)
      @hand_in(who, position)
      @mark(who, position, version_read, outcome)
    }
    :open_waiting_page(position) => @open_waiting_page(position)
    :accept_all => @accept_all()
    :aim(who, rung) => {
      target = @model.grades[rung].letter
      reply = @students[who].client.post_call(Server.progress.choose_target(@course.id, target))
      expect was_allowed(reply) == @model.aim(who, target)
    }
    :ease(rung, position) => @change_grade(rung, position, -1)
    :harden(rung, position) => @change_grade(rung, position, 1)
    :set_removed(who, is_removed) => {
      @course.set_removed(@students[who], is_removed)
      @model.students[who].is_removed = is_removed
    }
    :set_closing(days) => @set_closing(days.map(it => @model.today + it))
    :set_due(position, days) => @set_due(position, days.map(it => @model.today + it))
    :extend(who, position, days) => @extend(who, position, days.map(it => @model.today + it))
    :set_allowance(allowance) => @set_allowance(allowance)
    :give_tokens(who, count) => {
      given = Seen.of(@model.students[who].extra)
      call = Server.budgets.give(@course.id, @students[who].id, given, count)
      expect was_allowed(@course.instructor.post_call(call)) == @model.give_tokens(who, count)
    }
    :pass_days(days) => {
      if @model.today + days >= 30 { return }  // Everyone would be signed out.
      wait(24h * days, jumps: 1)
      @model.today += days
    }
  }
}

// A crash or a broken rule isn't a refusal.
fn was_allowed(reply: scenarios.Reply) -> Bool {
  expect reply.status() is 200 | 400 | 404
  reply.status() == 200
}

fn Term.newest(self, who: Who, position: Position) -> Int {
  @model.students[who].work[position].versions
}

fn Term.hand_in(edit self, who: Who, position: Position, shown_cost: Int = 1) {
  newest = @newest(who, position)
  call = Server.handing_in.send(
    @course.id,
    @ids[position],
    Seen.of(newest),
    shown_cost,
    "Draft {newest}",
    none,
  )
  expect was_allowed(@students[who].client.post_call(call))
    == @model.hand_in(who, position, shown_cost)
}

fn Term.mark(edit self, who: Who, position: Position, number: Int, outcome: Outcome) {
  if number == 0 { return }
  (course_id, assignment_id, student_id) = (@course.id, @ids[position], @students[who].id)
  history = @course.instructor.send(Server.work.history(course_id, assignment_id, student_id))
  verdict_count = history.versions[number - 1].verdicts.size
  reading = Reading { course_id, assignment_id, student_id, number, verdict_count }
  @course.instructor.send(Server.verdicts.give(Seen.of(reading), outcome, "Noted."))
  @model.mark(who, position, number, outcome)
}

fn Term.open_waiting_page(edit self, position: Position) {
  entries = @course.instructor.send(Server.batches.waiting(@course.id, @ids[position])).entries
  pieces = entries.map(it => @as_listed(it.piece))
  expect pieces == @model.waiting_page(position)
  expect entries.map(it => it.version.text) == pieces.map(it => "Draft {it.version - 1}")
  @waiting_page = WaitingPage { position, pieces }
}

fn Term.accept_all(edit self) {
  shown =
    @waiting_page.pieces.map(it => Shown { student_id: @students[it.who].id, number: it.version })
  had = @balances()
  call = Server.batches.accept(@course.id, @ids[@waiting_page.position], shown, "")
  expect @course.instructor.send(call) == @model.accept_all(@waiting_page.pieces)
  expect @balances() == had
}

fn Term.set_closing(edit self, day: Int?) {
  details = @course.instructor.send(Server.courses.one(@course.id)).details
  expect details.closes_at == @model.last_day.map(it => @end_of(it))
  change =
    calls.Edit.of(details, CourseDetails { ..details, closes_at: day.map(it => @end_of(it)) })
  reply = @course.instructor.post_call(Server.courses.update(@course.id, change))
  expect was_allowed(reply) == @model.set_last_day(day)
}

fn Term.set_due(edit self, position: Position, day: Int?) {
  details = @course.assignment(@ids[position]).details
  expect details.due == @model.due_days[position].map(it => @end_of(it))
  change = calls.Edit.of(details, AssignmentDetails { ..details, due: day.map(it => @end_of(it)) })
  reply =
    @course.instructor.post_call(Server.assignments.update(@course.id, @ids[position], change))
  expect was_allowed(reply) == @model.set_due_day(position, day)
}

fn Term.extend(edit self, who: Who, position: Position, day: Int?) {
  was = @model.students[who].work[position].extension_day
  change = calls.Edit.of(
    Extension { due: was.map(it => @end_of(it)) },
    Extension { due: day.map(it => @end_of(it)) },
  )
  call = Server.extensions.give(@course.id, @ids[position], @students[who].id, change)
  expect was_allowed(@course.instructor.post_call(call)) == @model.extend(who, position, day)
}

fn Term.set_allowance(edit self, allowance: Int?) {
  details = @course.instructor.send(Server.courses.one(@course.id)).details
  change = calls.Edit.of(details, CourseDetails { ..details, allowance })
  reply = @course.instructor.post_call(Server.courses.update(@course.id, change))
  expect was_allowed(reply) == @model.set_allowance(allowance)
}

fn Term.change_grade(edit self, rung: Rung, position: Position, more: Int) {
  var changed = copy @model.grades
  needs = changed[rung].needs.plus(position, more)
  if not (0 <= needs.labs <= 4 and 0 <= needs.essays <= 4) { return }
  changed[rung].needs = needs
  change = calls.Edit.of(as_scheme(@model.grades), as_scheme(changed))
  reply = @course.instructor.post_call(Server.schemes.publish(@course.id, change))
  expect was_allowed(reply) == @model.publish(changed)
}

fn Term.check_students(self) {
  rows = @course.instructor.send(Server.roster.list(@course.id))
  expect rows.size == 3
  for who, student in @model.students {
    row = rows.first_where(it => it.id == @students[who].id) else panic("they're on the roster")
    expect (row.earned, row.target, row.is_removed)
      == (@model.earned(student), student.target, student.is_removed)
    expect row.missing == @model.missing(student)
    expect row.tokens_left == @model.tokens_left(student)
    expect row.is_out_of_reach
      == (student.target is some(target) and not @model.in_reach(student).has(target))
    expect row.accepted == student.work.count(it => it.status is :accepted)
    expect row.waiting == student.work.count(it => it.status is :waiting)

    asking = Server.progress.standing(@course.id, none)
    if student.is_removed {
      expect @students[who].client.send(asking) fails e and e.kind is :not_found
      continue
    }

    standing = @students[who].client.send(asking)
    expect (standing.earned(), standing.target) == (row.earned, row.target)
    expect standing.scheme == as_scheme(@model.grades)
    expect standing.pieces.map(it => (it.assignment_id, it.status, it.newest_number))
      == @model.by_own_due_day(student)
        .map(at => (@ids[at], student.work[at].status, student.work[at].versions))
  }
}

fn Term.check_tokens(self) {
  if @model.allowance is none { return }
  bundles = as_scheme(@model.grades).bundles
  for who, student in @model.students {
    budget = @course.instructor.send(Server.budgets.one(@course.id, @students[who].id))
      else panic("tokens are on")
    expect budget.left == @model.tokens_left(student)
    expect budget.prospects.sum(it => it.spent.size) == student.spent
    expect bundles.map(it => budget.fewest_for(it))
      == @model.grades.map(it => @model.fewest_tokens(student, it))
    expect budget.highest_in_reach(bundles) == @model.in_reach(student).first()
    for position, id in @ids {
      price = budget.prospect(id)?.next_price else continue
      expect price.tokens == @model.next_cost(student, position)
    }
  }
}

fn Term.check_lists(self) {
  expect @marking_list() == @model.marking_list()
  expect @course.instructor.send(Server.assignments.list(@course.id))
      .map(it => (it.accepted, it.waiting, it.returned))
    == @model.by_due_day().map(
      at => (@model.tally(at, :accepted), @model.tally(at, :waiting), @model.tally(at, :returned))
    )
}

fn Term.marking_list(self) -> List<Listed> {
  @course.instructor.send(Server.marking.list(@course.id)).map(piece => @as_listed(piece))
}

fn Term.as_listed(self, piece: WaitingPiece) -> Listed {
  Listed {
    who: @students.find_where(it => it.id == piece.student_id) else panic("they were enrolled"),
    position: @ids.find(piece.assignment_id) else panic("it was posted"),
    version: piece.number,
    effect: piece.effect,
    is_late: piece.is_late,
  }
}

// Most events are about work, or few terms would get as far as a grade.
fn random_event(edit rng: random.Rng) -> Event {
  (who, position, rung) = (rng.below(3), rng.below(5), rng.below(3))
  outcome = Outcome.all[rng.below(2)]
  days: Int? = [none, some(-1), some(0), some(6), some(7), some(7), some(9)][rng.below(7)]
  match rng.below(36) {
    0..=6 => :hand_in(who, position)
    7..=9 => :hand_in_and_accept(who, position)
    10..=12 => :mark(who, position, outcome)
    13..=14 => :mark_while_revising(who, position, outcome)
    15..=16 => :aim(who, rung)
    17..=18 => :ease(rung, position)
    19 => :harden(rung, position)
    20..=21 => :set_removed(who, rng.below(2) == 0)
    22..=24 => :set_closing(days)
    25..=27 => :set_due(position, days)
    28..=30 => :open_waiting_page(position)
    31..=33 => :accept_all
    else => :pass_days([1, 8][rng.below(2)])
  }
}

test "a class's term follows a plain model, and lasts through a restart" (
  ladder: Ladder,
  seed: u64,
) {
  set_time_limit(5m)
  play(() => {
    var term = begin_term(ladder), rng = random.new(seed)
    for _ in 0..60 { term.run([random_event(edit rng)]) }
    kill()
    start([])
    term.check_students()
    term.check_lists()
  })
}

// These come back to the same few pieces, or few would get as far as a second revision.
fn random_token_event(edit rng: random.Rng) -> Event {
  (who, position) = (rng.below(2), [0, 0, 1, 3][rng.below(4)])
  days: Int? = [none, some(-2), some(-1), some(0), some(6), some(7), some(9)][rng.below(7)]
  match rng.below(40) {
    0..=4 => :hand_in(who, position)
    5..=7 => :hand_in_if_free(who, position)
    8..=15 => :hand_in_and_return(who, position)
    16..=21 => :extend(who, position, days)
    22..=23 => :give_tokens(who, [1, 1, 1, 19][rng.below(4)])
    24 => :set_allowance([none, some(0), some(2), some(3), some(4)][rng.below(5)])
    25..=26 => :pass_days(1)
    else => random_event(edit rng)
  }
}

test "a term with tokens follows the model too, and only a student's own hand-in takes one" (
  ladder: Ladder,
  seed: u64,
) {
  set_time_limit(5m)
  play(() => {
    var term = begin_term(ladder), rng = random.new(seed)
    term.run([:set_allowance(rng.below(4)), :aim(0, 0), :aim(1, 1)])
    for position in 0..4 { term.run([:set_due(position, position - 1)]) }
    for _ in 0..50 { term.run([random_token_event(edit rng)]) }
    kill()
    start([])
    term.check_students()
    term.check_tokens()
  })
}

test "a piece that completes a bundle below the student's grade still comes first" {
  play(() => {
    var term = begin_term(:essay_at_top)
    (ann, bo) = (0, 1)
    term.run([
      :hand_in(bo, 0),
      :hand_in_and_accept(ann, 3),
      :hand_in_and_accept(ann, 0),
      :hand_in(ann, 1),
    ])
    expect term.model.earned(term.model.students[ann]) == Letter.a
    expect term.marking_list() == [
      Listed { who: ann, position: 1, version: 1, effect: :completes(:c) },
      Listed { who: bo, position: 0, version: 1, effect: :completes_nothing },
    ]

    // Once a C takes one lab, Ann has that, and it's Bo's piece that would complete it.
    term.run([:ease(2, 0), :set_closing(7), :pass_days(8)])
    expect term.marking_list().map(it => (it.who, it.effect))
      == [(bo, :completes(:c)), (ann, :completes_nothing)]
  })
}

test "a verdict and a revision are each saved once, even if the server crashes or its disk fails" {
  set_time_limit(5m)
  play(() => {
    course = published_course()
    (ann, pond) = (course.enroll("Ann"), course.post("Pond", lab))
    ann.hand_in(pond, "Frogs.")
    (returning, revising) =
      (ann.marking(pond, :returned, "Look again."), ann.handing_in(pond, "Toads."))
    instructor = course.instructor.with_header("idempotency-key", "the-verdict")
    student = ann.client.with_header("idempotency-key", "the-revision")
    _ = simulate(() => (instructor.post_call(returning), student.post_call(revising)))
    instructor.send(returning)
    student.send(revising)
    expect ann.verdict_counts(pond) == [1, 0]
  })
}

test "a batch is accepted whole or not at all, and once, even if the server crashes or its disk fails" {
  set_time_limit(5m)
  play(() => {
    course = published_course()
    (students, pond) = (["Ann", "Bo"].map(name => course.enroll(name)), course.post("Pond", lab))
    for student in students { student.hand_in(pond) }
    accepting = course.accepting_all(pond)
    instructor = course.instructor.with_header("idempotency-key", "the-batch")
    _ = simulate(() => instructor.post_call(accepting))
    expect students[0].history(pond).status == students[1].history(pond).status
    expect instructor.send(accepting) == 2
    expect students.map(it => it.history(pond).versions[0].verdicts.size) == [1, 1]
  })
}
