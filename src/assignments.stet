// Posting, changing and deleting a course's assignments.
import calls { Edit, Seen }
import server/backend { Tx, User }
import ../share/grades { KindId }
import ../share/syllabus { Assignment, AssignmentDetails }
import ./access
import ./notice
import ./state { Course, SavedAssignment, State }

// An assignment, and how many students' pieces for it have each status.
pub data ListedAssignment {
  assignment: Assignment,
  accepted: Int,
  waiting: Int,
  returned: Int,
  may_delete: Bool,
}

export query list(user: User, db: State, course_id: Text) -> List<ListedAssignment> {
  instructor = access.instructor(db, user, course_id)
  portfolios = instructor.current_portfolios(db)
  instructor.as_member().assignments(db).map(assignment => {
    statuses = portfolios.map(portfolio => portfolio.status(db, assignment.id))
    ListedAssignment {
      assignment,
      accepted: statuses.count(status => status is :accepted),
      waiting: statuses.count(status => status is :waiting),
      returned: statuses.count(status => status is :returned),
      may_delete: not instructor.has_work_for(db, assignment.id),
    }
  })
}

export mutation add(
  user: User,
  edit db: State,
  edit tx: Tx,
  course_id: Text,
  details: AssignmentDetails,
) -> Text {
  check_kind(access.instructor(db, user, course_id).course, details)
  id = tx.new_id()
  db.assignments.insert((course_id, id), SavedAssignment { details })
  id
}

export mutation update(
  user: User,
  edit db: State,
  edit tx: Tx,
  course_id: Text,
  id: Text,
  change: Edit<AssignmentDetails>,
) -> AssignmentDetails {
  // No piece becomes late, and no token that came back is spent again.
  claim if succeeds { db.keeps_all_on_time(old db, course_id, id) }

  instructor = access.instructor(db, user, course_id)
  saved = instructor.as_member().assignment(db, id).details
  details = change.over(saved)
  check_kind(instructor.course, details)
  has_work = instructor.has_work_for(db, id)
  if has_work and details.kind != saved.kind {
    fail calls.invalid("Work has been handed in for this, so its kind can't change.", field: "kind")
  }

  // With tokens, a sooner date can cost those who haven't started yet.
  if has_work or (instructor.course.details.allowance is not none and instructor.has_work(db)) {
    notice.check(saved.due, details.due, tx.now, "due")
  }

  if has_work and instructor.would_make_late(db, id, saved.due, details.due) {
    fail notice.makes_work_late()
  }

  posted = db.posted_kinds(course_id)
  db.assignments.put((course_id, id), SavedAssignment { details })
  if instructor.has_work(db) {
    check_reach(instructor.course, posted, db.posted_kinds(course_id))
  }

  details
}

export mutation delete(user: User, edit db: State, course_id: Text, seen: Seen<Assignment>) {
  id = seen.value.id
  instructor = access.instructor(db, user, course_id)
  seen.check_unchanged(instructor.as_member().assignment(db, id))
  if instructor.has_work_for(db, id) {
    fail calls.invalid("Work has been handed in for this, so it can't be deleted.")
  }

  posted = db.posted_kinds(course_id)
  db.assignments.remove((course_id, id))
  if instructor.has_work(db) {
    check_reach(instructor.course, posted, db.posted_kinds(course_id))
  }
}

// Takes the kinds of the course's assignments before and after a change.
fn check_reach(course: Course, posted: [KindId], left: [KindId]) {
  lost = course.scheme.bundles.first_where(
    bundle => bundle.is_complete(posted) and not bundle.is_complete(left)
  ) else return
  fail calls.invalid(
    "That would put grade {lost.letter.label} out of reach. First post another assignment of this kind, or ease the grade."
  )
}

fn check_kind(course: Course, details: AssignmentDetails) {
  if course.scheme.kind(details.kind) is none {
    fail calls.invalid("This course doesn't have that kind of work.", field: "kind")
  }
}
