// What the server saves. Rows are held in memory, and each change is synced to a log on disk before
// the reply is sent. rules.stet has the rules that every change has to follow.
part piece_specs
part rules
part token_ledger
part token_specs

import server/attachments
import server/backend_uploads { SavedFile }
import server/members
import server/private_rows { Private, Reader }
import server/saved_state
import server/store
import ../share/grades { KindId, Letter }
import ../share/pieces { Feedback, max_text_bytes, max_versions, Outcome, Status, Writing }
import ../share/scheme { Scheme }
import ../share/syllabus { AssignmentDetails, CourseDetails, extended, is_late }
import ../share/tokens { is_no_stricter, Price, price_at, Receipt, TokenCount }
import ./join_codes
import ./notice
import ./roles { Role }

pub type UserName = Text
  where not it.is_blank() and it.char_count() <= 100, "Enter a name of up to 100 characters."

pub data Course {
  instructor_id: Text,
  details: CourseDetails,
  join_code: Text,
  scheme: Scheme = Scheme {},
}

pub data CourseIndexes { instructor: store.Index<Text>, join_code: store.Index<Text> }

pub CourseIndexes is store.Indexes<Text, Course> {
  fn add_keys(edit self, _id: Text, course: Course) {
    @instructor.add(course.instructor_id)
    @join_code.add_unique(join_codes.lookup_key(course.join_code))
  }
}

// A student who has been removed keeps their row, so that the code doesn't let them back in.
// People choose their own names, so the instructor goes by `email` to tell who someone is.
pub data Enrollment {
  email: Text = "",

  // The first release kept targets here. A start moves them to `State.targets`, and leaves none.
  old_target: Letter? = none,
  is_removed: Bool = false,
}

pub Enrollment is store.Row { old_target as "target" }

pub data EnrollmentIndexes { student: store.Index<Text> }

pub EnrollmentIndexes is store.Indexes<(Text, Text), Enrollment> {
  fn add_keys(edit self, key: (Text, Text), _enrollment: Enrollment) { @student.add(key.1) }
}

pub data SavedAssignment { details: AssignmentDetails }

pub data Version {
  text: Writing,
  attachment: SavedFile? = none,
  handed_in_at: Moment,
  price: Price = :free,
}

pub data Verdict { outcome: Outcome, feedback: Feedback, given_at: Moment }

// A course, an assignment and a student.
pub type PieceKey = (Text, Text, Text)

// A piece's key, and then the version's number, which counts from 1.
pub type VersionKey = (Text, Text, Text, Int)

// A version's key, and then the verdict's number. A second verdict corrects the first.
pub type VerdictKey = (Text, Text, Text, Int, Int)

// Private rows belong to a student in a course, so that the right to read their work in one course
// is no use in another.
pub fn owner_of_work(course_id: Str, student_id: Str) -> Text { "{course_id}/{student_id}" }

pub type State {
  // By user id. Others are shown these, and not email addresses.
  pub names: store.Table<Text, UserName> = store.Table(),
  pub courses: store.Table<Text, Course, store.InMemory, CourseIndexes> = store.Table(),

  // By course and student.
  pub enrollments: store.Table<(Text, Text), Enrollment, store.InMemory, EnrollmentIndexes> =
    store.Table(),

  // By course and student, for those who have chosen one.
  pub targets: store.Table<(Text, Text), Private<Letter>> = store.Table(),

  // By course and student, for those who have been given any.
  pub extra_tokens: store.Table<(Text, Text), Private<TokenCount>> = store.Table(),

  // By course and id.
  pub assignments: store.Table<(Text, Text), SavedAssignment> = store.Table(),

  pub extensions: store.Table<PieceKey, Private<Moment>> = store.Table(),
  pub versions: store.Table<VersionKey, Private<Version>> = store.Table(),
  pub verdicts: store.Table<VerdictKey, Private<Verdict>> = store.Table(),
}

pub State is store.Tables

pub fn State.teaches(self, user_id: Str, course_id: Str) -> Bool {
  @courses.get(course_id)?.instructor_id == user_id
}

pub fn State.attends(self, user_id: Str, course_id: Str) -> Bool {
  @enrollments.get((course_id, user_id)) is some(enrollment) and not enrollment.is_removed
}

// The kind of each of a course's assignments, which is the most work that a student could do.
pub fn State.posted_kinds(self, course_id: Str) -> List<KindId> {
  @assignments.all().under(course_id).values().map(it => it.details.kind)
}

pub fn State.extension(self, piece: PieceKey, reader: Reader) -> Moment? {
  stored = try @extensions.get(piece)
  stored.read(reader) else panic("the reader is for someone else's extension")
}

// When a piece is due for its own student.
pub fn State.due(self, piece: PieceKey, reader: Reader) -> Moment? {
  claim result == @saved_due(piece)

  extended(@assignments.get((piece.0, piece.1))?.details.due, @extension(piece, reader))
}

// The number of a piece's newest version, which is 0 if nothing has been handed in.
pub fn State.newest_number(self, piece: PieceKey) -> Int { @versions.count_under(piece) }

// The size of the text in all of a piece's versions.
pub fn State.text_bytes(self, piece: PieceKey, reader: Reader) -> Int {
  sizes = List.filled_by(@newest_number(piece), i => {
    stored = @versions.get((piece.0, piece.1, piece.2, i + 1))
    Int(
      stored?.read(reader)?.text.size else panic("the versions have no gaps, and are the reader's")
    )
  })

  sizes.sum()
}

// Only the last verdict on the newest version counts.
pub fn State.status(self, piece: PieceKey, reader: Reader) -> Status {
  claim result == @saved_status(piece)

  // A verdict on an older version never makes a piece accepted.
  claim if result is :accepted {
    any key: VerdictKey {
      (key.0, key.1, key.2) == piece
        and key.3 == @newest_number(piece)
        and @verdicts.row(key) is some(stored)
        and stored.read(reader)?.outcome is some(:accepted)
    }
  }

  (course_id, assignment_id, student_id) = piece
  newest = @newest_number(piece)
  if newest == 0 { return :not_started }

  last = @verdicts.count_under((course_id, assignment_id, student_id, newest))
  verdict = @verdicts.get((course_id, assignment_id, student_id, newest, last)) else return :waiting
  match verdict.read(reader)?.outcome {
    some(:accepted) => :accepted
    some(:returned) => :returned
    none => panic("the reader is for someone else's work")
  }
}

pub const database = saved_state.Database<State>.new()

// Users sign in with an email address that they've shown is theirs. Their session is in a cookie.
pub const store_options: saved_state.Options = saved_state.Options {
  members: members.Options {
    token_transport: :cookie,
    names: :confirmed_emails,
    top_role: Role.admin.rank(),  // An admin who leaves can then be removed by another.
  },
  // No version is ever erased, so without a quota one student could fill the disk.
  files: attachments.Options { max_bytes_per_owner: 2_000_000_000, max_files_per_owner: 5_000 },
}
