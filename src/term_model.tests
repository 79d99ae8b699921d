// A plain model of a course, written from NOTES.md. It shares only types with the server.
import ../share/grades { Letter }
import ../share/pieces { Outcome, Status }
import ./marking_order { Effect }

// There are three students, and three grades, of which the first is the highest.
pub type Who = Int where 0 <= it <= 2
pub type Rung = Int where 0 <= it <= 2

// The first three assignments are labs, and the last two are essays.
pub type Position = Int where 0 <= it <= 4

pub data Counts { labs: Int = 0, essays: Int = 0 }

fn Counts.covers(self, needs: Counts) -> Bool { @labs >= needs.labs and @essays >= needs.essays }

pub fn Counts.plus(self, position: Position, more: Int) -> Counts {
  if position < 3 {
    Counts { ..self, labs: @labs + more }
  } else {
    Counts { ..self, essays: @essays + more }
  }
}

pub data Grade { letter: Letter, needs: Counts }

// `turn` says when the newest version came, among all that were handed in.
pub data Work { status: Status = :not_started, versions: Int = 0, turn: Int = 0 }

pub data Student {
  work: List<Work> = List.filled(5, Work {}),
  target: Letter? = none,
  is_removed: Bool = false,
}

fn Student.counts(self, statuses: [Status]) -> Counts {
  Counts {
    labs: @work[..3].count(it => statuses.has(it.status)),
    essays: @work[3..].count(it => statuses.has(it.status)),
  }
}

pub data Model {
  grades: List<Grade>,
  students: List<Student> = List.filled(3, Student {}),
  today: Int = 0,

  // The course closes, and each assignment is due, at the end of its day.
  last_day: Int? = none,
  due_days: List<Int?> = List.filled(5, none),
  turns: Int = 0,
}

fn Model.is_closed(self) -> Bool { @last_day is some(last) and @today > last }

fn Model.is_short_notice(self, was: Int?, day: Int?) -> Bool {
  match (was, day) {
    (_, none) => false
    (none, some(set)) => set - @today < 7
    (some(announced), some(set)) => set < announced and set - @today < 7
  }
}

// This and the next four return whether the server should allow it.
pub fn Model.set_last_day(edit self, day: Int?) -> Bool {
  if @turns > 0 and @is_short_notice(@last_day, day) { return false }
  @last_day = day
  true
}

pub fn Model.set_due_day(edit self, position: Position, day: Int?) -> Bool {
  has_work = @students.any(student => student.work[position].versions > 0)
  if has_work and @is_short_notice(@due_days[position], day) { return false }
  @due_days[position] = day
  true
}

pub fn Model.hand_in(edit self, who: Who, position: Position) -> Bool {
  if @is_closed() or @students[who].is_removed { return false }
  edit work = @students[who].work[position]
  if work.status is :accepted { return false }
  @turns += 1
  work = Work { status: :waiting, versions: work.versions + 1, turn: @turns }
  true
}

pub fn Model.aim(edit self, who: Who, target: Letter) -> Bool {
  if @students[who].is_removed { return false }
  @students[who].target = target
  true
}

pub fn Model.publish(edit self, grades: List<Grade>) -> Bool {
  for rung, grade in grades {
    if grade.needs == Counts {} { return false }
    if grades[rung + 1..].any(lower => lower.needs.covers(grade.needs)) { return false }
    if @turns > 0 and not @grades[rung].needs.covers(grade.needs) { return false }
  }

  @grades = grades
  true
}

pub fn Model.mark(edit self, who: Who, position: Position, version: Int, outcome: Outcome) {
  edit work = @students[who].work[position]
  if version == work.versions {
    work.status = if outcome is :accepted { :accepted } else { :returned }
  }
}

pub fn Model.earned(self, student: Student) -> Letter? {
  @grades.first_where(grade => student.counts([:accepted]).covers(grade.needs))?.letter
}

pub fn Model.missing(self, student: Student) -> Text {
  needs = @grades.first_where(grade => student.target == grade.letter)?.needs else return ""
  has = student.counts([:accepted])
  labs = ["", "1 lab", "2 labs", "3 labs", "4 labs"][max(0, needs.labs - has.labs)]
  essays = ["", "1 essay", "2 essays", "3 essays", "4 essays"][max(0, needs.essays - has.essays)]
  match (labs, essays) {
    ("", "") => "nothing"
    ("", _) | (_, "") => "{labs}{essays}"
    else => "{labs} and {essays}"
  }
}

// Any bundle counts here, even one that's below the student's grade.
fn Model.effect(self, student: Student, position: Position) -> Effect {
  (has, at_best) = (student.counts([:accepted]), student.counts([:accepted, :waiting]))
  short_of_it = @grades.filter(grade => if position < 3 {
    has.labs < grade.needs.labs
  } else {
    has.essays < grade.needs.essays
  })

  for grade in short_of_it {
    if has.plus(position, 1).covers(grade.needs) { return :completes(grade.letter) }
  }

  for grade in short_of_it {
    if at_best.covers(grade.needs) { return :helps_complete(grade.letter) }
  }

  :completes_nothing
}

pub data Listed { who: Who, position: Position, version: Int, effect: Effect }

pub fn Model.marking_list(self) -> List<Listed> {
  var oldest_first = List<Listed>()
  for turn in 1..=@turns {
    for who, student in @students {
      for position, work in student.work {
        if work.turn == turn and work.status is :waiting and not student.is_removed {
          oldest_first.push(Listed {
            who,
            position,
            version: work.versions,
            effect: @effect(student, position),
          })
        }
      }
    }
  }

  oldest_first.filter(it => it.effect is :completes(_))
    + oldest_first.filter(it => it.effect is :helps_complete(_))
    + oldest_first.filter(it => it.effect is :completes_nothing)
}

pub fn Model.tally(self, position: Position, status: Status) -> Int {
  @students.count(student => not student.is_removed and student.work[position].status == status)
}

// The order that assignments are listed in. Those with no date come last.
pub fn Model.by_due_day(self) -> List<Position> {
  positions: List<Position> = [0, 1, 2, 3, 4]
  positions.filter(at => @due_days[at] is not none).sorted_by(at => @due_days[at] else 0)
    + positions.filter(at => @due_days[at] is none)
}
