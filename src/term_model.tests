// A plain model of a course, written from NOTES.md. It shares only types with the server.
import ../share/grades { Letter }
import ../share/pieces { Outcome, Status }
import ./marking_order { Effect }

// There are three students, and three grades, of which the first is the highest.
pub type Who = Int where 0 <= it <= 2
pub type Rung = Int where 0 <= it <= 2

// The first three assignments are labs, and the last two are essays.
pub type Position = Int where 0 <= it <= 4

pub data Counts { labs: Int = 0, essays: Int = 0 }

fn Counts.covers(self, needs: Counts) -> Bool { @labs >= needs.labs and @essays >= needs.essays }

pub fn Counts.plus(self, position: Position, more: Int) -> Counts {
  if position < 3 {
    Counts { ..self, labs: @labs + more }
  } else {
    Counts { ..self, essays: @essays + more }
  }
}

pub data Grade { letter: Letter, needs: Counts }

// `turn` says when the newest version came, among all that were handed in. `late_days` has the day
// of each version whose token for lateness hasn't come back.
pub data Work {
  status: Status = :not_started,
  versions: Int = 0,
  turn: Int = 0,
  first_day: Int = 0,
  revisions: Int = 0,
  late_days: List<Int> = [],
  extension_day: Int? = none,
}

pub data Student {
  work: List<Work> = List.filled(5, Work {}),
  target: Letter? = none,
  is_removed: Bool = false,
  extra: Int = 0,
  spent: Int = 0,
}

fn Student.counts(self, statuses: [Status]) -> Counts {
  Counts {
    labs: @work[..3].count(it => statuses.has(it.status)),
    essays: @work[3..].count(it => statuses.has(it.status)),
  }
}

pub data Model {
  grades: List<Grade>,
  students: List<Student> = List.filled(3, Student {}),
  today: Int = 0,

  // The course closes, and each assignment is due, at the end of its day.
  last_day: Int? = none,
  due_days: List<Int?> = List.filled(5, none),
  turns: Int = 0,
  allowance: Int? = none,
}

fn Model.is_closed(self) -> Bool { @last_day is some(last) and @today > last }

fn Model.is_short_notice(self, was: Int?, day: Int?) -> Bool {
  match (was, day) {
    (_, none) => false
    (none, some(set)) => set - @today < 7
    (some(announced), some(set)) => set < announced and set - @today < 7
  }
}

fn Model.own_due_day(self, student: Student, position: Position) -> Int? {
  day = try @due_days[position]
  max(day, student.work[position].extension_day else day)
}

fn Model.is_overdue(self, student: Student, position: Position, day: Int) -> Bool {
  @own_due_day(student, position) is some(due) and day > due
}

pub fn Model.tokens_left(self, student: Student) -> Int? {
  @allowance.map(it => it + student.extra - student.spent)
}

pub fn Model.next_cost(self, student: Student, position: Position) -> Int {
  work = student.work[position]
  costs = if work.status is :returned {
    work.revisions > 0
  } else {
    @is_overdue(student, position, @today)
  }

  if costs and @allowance is not none { 1 } else { 0 }
}

// Unlike the server, this keeps a balance, and pays each token back when a date moves.
fn Model.refund(edit self, position: Position) {
  for who in 0..3 {
    student = copy @students[who]
    paid = student.work[position].late_days
    still_late = paid.filter(day => @is_overdue(student, position, day))
    @students[who].spent -= paid.size - still_late.size
    @students[who].work[position].late_days = still_late
  }
}

// This and the next seven return whether the server should allow it.
pub fn Model.set_last_day(edit self, day: Int?) -> Bool {
  if @turns > 0 and @is_short_notice(@last_day, day) { return false }
  @last_day = day
  true
}

pub fn Model.set_due_day(edit self, position: Position, day: Int?) -> Bool {
  has_work = @students.any(student => student.work[position].versions > 0)
    or (@allowance is not none and @turns > 0)
  if has_work and @is_short_notice(@due_days[position], day) { return false }
  @due_days[position] = day
  @refund(position)
  true
}

pub fn Model.extend(edit self, who: Who, position: Position, day: Int?) -> Bool {
  was = @students[who].work[position].extension_day
  if day is none or @due_days[position] is none { return false }
  if was is not none and @is_short_notice(was, day) { return false }
  @students[who].work[position].extension_day = day
  @refund(position)
  true
}

pub fn Model.set_allowance(edit self, allowance: Int?) -> Bool {
  is_stricter = match (@allowance, allowance) {
    (_, none) => false
    (none, some(_)) => true
    (some(was), some(set)) => set < was
  }

  if @turns > 0 and is_stricter { return false }
  @allowance = allowance
  true
}

pub fn Model.give_tokens(edit self, who: Who, count: Int) -> Bool {
  if @allowance is none or @students[who].extra + count > 20 { return false }
  @students[who].extra += count
  true
}

pub fn Model.hand_in(edit self, who: Who, position: Position, shown_cost: Int) -> Bool {
  if @is_closed() or @students[who].is_removed { return false }
  cost = @next_cost(@students[who], position)
  if cost > shown_cost or (@tokens_left(@students[who]) is some(left) and cost > left) {
    return false
  }

  if @students[who].work[position].status is :accepted { return false }
  @students[who].spent += cost
  @turns += 1

  edit work = @students[who].work[position]
  if work.versions == 0 { work.first_day = @today }
  if work.status is :returned {
    work.revisions += 1
  } else if cost > 0 {
    work.late_days.push(@today)
  }

  work = Work { ..work, status: :waiting, versions: work.versions + 1, turn: @turns }
  true
}

pub fn Model.aim(edit self, who: Who, target: Letter) -> Bool {
  if @students[who].is_removed { return false }
  @students[who].target = target
  true
}

pub fn Model.publish(edit self, grades: List<Grade>) -> Bool {
  for rung, grade in grades {
    if grade.needs == Counts {} { return false }
    if grades[rung + 1..].any(lower => lower.needs.covers(grade.needs)) { return false }
    if @turns > 0 and not @grades[rung].needs.covers(grade.needs) { return false }
  }

  @grades = grades
  true
}

pub fn Model.mark(edit self, who: Who, position: Position, version: Int, outcome: Outcome) {
  edit work = @students[who].work[position]
  if version == work.versions {
    work.status = if outcome is :accepted { :accepted } else { :returned }
  }
}

// One assignment's part of the marking list.
pub fn Model.waiting_page(self, position: Position) -> List<Listed> {
  @marking_list().filter(it => it.position == position)
}

// Marks them one at a time, and returns how many that was.
pub fn Model.accept_all(edit self, shown: [Listed]) -> Int {
  var count = 0
  for piece in shown {
    student = copy @students[piece.who]
    work = student.work[piece.position]
    if student.is_removed or work.status is not :waiting or work.versions > piece.version {
      continue
    }

    @mark(piece.who, piece.position, piece.version, :accepted)
    count += 1
  }

  count
}

pub fn Model.earned(self, student: Student) -> Letter? {
  @grades.first_where(grade => student.counts([:accepted]).covers(grade.needs))?.letter
}

pub fn Model.missing(self, student: Student) -> Text {
  needs = @grades.first_where(grade => student.target == grade.letter)?.needs else return ""
  has = student.counts([:accepted])
  labs = ["", "1 lab", "2 labs", "3 labs", "4 labs"][max(0, needs.labs - has.labs)]
  essays = ["", "1 essay", "2 essays", "3 essays", "4 essays"][max(0, needs.essays - has.essays)]
  match (labs, essays) {
    ("", "") => "nothing"
    ("", _) | (_, "") => "{labs}{essays}"
    else => "{labs} and {essays}"
  }
}

// This tries every choice of the five assignments.
pub fn Model.fewest_tokens(self, student: Student, grade: Grade) -> Int? {
  var costs = List<Int>()
  for choice in 0..32 {
    var has = Counts {}, cost = 0
    if not @is_closed() {
      has = Counts { labs: max(0, grade.needs.labs - 3), essays: max(0, grade.needs.essays - 2) }
    }

    for position, work in student.work {
      is_in = work.status is :accepted | :waiting
      if (choice >> position) % 2 == 0 or (@is_closed() and not is_in) { continue }
      has = has.plus(position, 1)
      if not is_in { cost += @next_cost(student, position) }
    }

    if has.covers(grade.needs) { costs.push(cost) }
  }

  costs.min()
}

// The grades that they can afford, highest first.
pub fn Model.in_reach(self, student: Student) -> List<Letter> {
  left = @tokens_left(student) else return @grades.map(grade => grade.letter)
  @grades
    .filter(grade => @fewest_tokens(student, grade) is some(fewest) and fewest <= left)
    .map(grade => grade.letter)
}

// Any bundle counts here, even one that's below the student's grade.
fn Model.effect(self, student: Student, position: Position) -> Effect {
  (has, at_best) = (student.counts([:accepted]), student.counts([:accepted, :waiting]))
  short_of_it = @grades.filter(grade => if position < 3 {
    has.labs < grade.needs.labs
  } else {
    has.essays < grade.needs.essays
  })

  for grade in short_of_it {
    if has.plus(position, 1).covers(grade.needs) { return :completes(grade.letter) }
  }

  for grade in short_of_it {
    if at_best.covers(grade.needs) { return :helps_complete(grade.letter) }
  }

  :completes_nothing
}

pub data Listed {
  who: Who,
  position: Position,
  version: Int,
  effect: Effect,
  is_late: Bool = false,
}

pub fn Model.marking_list(self) -> List<Listed> {
  var oldest_first = List<Listed>()
  for turn in 1..=@turns {
    for who, student in @students {
      for position, work in student.work {
        if work.turn == turn and work.status is :waiting and not student.is_removed {
          oldest_first.push(Listed {
            who,
            position,
            version: work.versions,
            effect: @effect(student, position),
            is_late: @is_overdue(student, position, work.first_day),
          })
        }
      }
    }
  }

  oldest_first.filter(it => it.effect is :completes(_))
    + oldest_first.filter(it => it.effect is :helps_complete(_))
    + oldest_first.filter(it => it.effect is :completes_nothing)
}

pub fn Model.tally(self, position: Position, status: Status) -> Int {
  @students.count(student => not student.is_removed and student.work[position].status == status)
}

// The order that assignments are listed in. Those with no date come last.
pub fn Model.by_due_day(self) -> List<Position> {
  positions: List<Position> = [0, 1, 2, 3, 4]
  positions.filter(at => @due_days[at] is not none).sorted_by(at => @due_days[at] else 0)
    + positions.filter(at => @due_days[at] is none)
}

pub fn Model.by_own_due_day(self, student: Student) -> List<Position> {
  @by_due_day().sorted_by(at => @own_due_day(student, at) else 1_000)
}
