// Handing in a new version of a piece.
import calls { Seen }
import unicode
import server/backend { After, Tx, User }
import server/backend_uploads { SavedFile }
import server/private_rows { Private }
import ../share/pieces { max_text_bytes, max_versions, Writing }
import ./access
import ./access { Portfolio }
import ./state { owner_of_work, State, Version }

// `follows` is the newest version that the student knew of. Without it, a request that was held up
// could become the newest version, in place of one that they sent later.
export mutation send(
  _: User,
  course_id: Text,
  assignment_id: Text,
  follows: Seen<Int>,
  text: Writing,
  attachment: calls.Upload<10_000_000>?,
) -> After<HandIn, ()> {
  After(HandIn { course_id, assignment_id, follows, text, attachment })
}

pub data HandIn {
  course_id: Text,
  assignment_id: Text,
  follows: Seen<Int>,
  text: Writing,
  attachment: calls.Upload<10_000_000>?,
}

// This is the transaction, which runs once any attachment is on the disk.
pub HandIn is backend_uploads.Change {
  fn save(self, user: User, edit db: State, edit tx: Tx, attachment: SavedFile?) {
    // A new version starts unmarked, whatever was said of the older ones.
    spec piece = (@course_id, @assignment_id, user.id)
    claim if succeeds and (old db).is_numbered_in_order() { db.saved_status(piece) is :waiting }

    // Only one private row changes, so nothing is copied to where others could read it.
    claim if succeeds {
      db.has_only_added_version(old db, (piece.0, piece.1, piece.2, @follows.value + 1))
    }

    // A student isn't refused the first version of a piece, in an open course that they're in.
    claim if (old db).courses.row(@course_id) is some(course)
        and course.instructor_id != user.id
        and not course.details.is_closed(old tx.now)
        and (old db).attends(user.id, @course_id)
        and (old db).assignments.has((@course_id, @assignment_id))
        and (old db).is_numbered_in_order()
        and (old db).version_count(piece) == 0
        and @follows.value == 0
        and not @text.is_blank() {
      succeeds
    }

    member = access.student(db, user, @course_id)
    portfolio = access.portfolio(db, member, user.id)
    _ = member.assignment(db, @assignment_id)
    if member.course.details.is_closed(tx.now) {
      fail calls.invalid("This course has closed, so no more work can be handed in.")
    }

    newest = portfolio.newest_number(db, @assignment_id)
    @follows.check_unchanged(
      newest,
      message: "You've handed in another version since this page was opened.",
    )
    if portfolio.status(db, @assignment_id) is :accepted {
      fail calls.invalid("This has been accepted, so there's nothing more to hand in.")
    }

    version = Version { text: @text, attachment, handed_in_at: tx.now }
    check_is_new(version, portfolio.version(db, @assignment_id, newest))
    check_has_room(db, portfolio, @assignment_id, @text)
    db.versions.insert(
      (@course_id, @assignment_id, user.id, newest + 1),
      Private(owner_of_work(@course_id, user.id), version),
    )
  }
}

fn check_is_new(version: Version, previous: Version?) {
  if version.attachment is not none { return }
  if version.text.is_blank() { fail calls.invalid("There's nothing to hand in yet.") }
  if previous is some(last) and unicode.trim(last.text) == unicode.trim(version.text) {
    fail calls.invalid("This is the same as your last version.")
  }
}

fn check_has_room(db: State, portfolio: Portfolio, assignment_id: Str, text: Str) {
  if portfolio.newest_number(db, assignment_id) >= max_versions {
    fail calls.invalid(
      "A piece can only have {max_versions} versions. Ask your instructor what to do."
    )
  }

  if not text.is_empty() and portfolio.text_bytes(db, assignment_id) > max_text_bytes - text.size {
    fail calls.invalid(
      "This piece has no room for that much more writing. Clear the text, and attach it as a file."
    )
  }
}
