// Handing in a new version of a piece.
import calls { Seen }
import unicode
import server/backend { After, Tx, User }
import server/backend_uploads { SavedFile }
import server/private_rows { Private }
import ../share/pieces { max_text_bytes, max_versions, Writing }
import ../share/tokens { cost_rose, Price }
import ./access
import ./access { Portfolio }
import ./state { owner_of_work, State, unsealed, Version, VersionKey }

// `follows` is the newest version that the student knew of. Without it, a request that was held up
// could become the newest version, in place of one that they sent later. `shown_cost` is how many
// tokens their form said that it takes.
export mutation send(
  _: User,
  course_id: Text,
  assignment_id: Text,
  follows: Seen<Int>,
  shown_cost: Int,
  text: Writing,
  attachment: calls.Upload<10_000_000>?,
) -> After<HandIn, ()> {
  After(HandIn { course_id, assignment_id, follows, shown_cost, text, attachment })
}

pub data HandIn {
  course_id: Text,
  assignment_id: Text,
  follows: Seen<Int>,
  shown_cost: Int,
  text: Writing,
  attachment: calls.Upload<10_000_000>?,
}

// This is the transaction, which runs once any attachment is on the disk.
pub HandIn is backend_uploads.Change {
  fn save(self, user: User, edit db: State, edit tx: Tx, attachment: SavedFile?) {
    // A new version starts unmarked, whatever was said of the older ones.
    spec piece = (@course_id, @assignment_id, user.id)
    claim if succeeds and (old db).is_numbered_in_order() {
      db.is_numbered_in_order() and db.saved_status(piece) is :waiting
    }

    spec reader = private_rows.read_as(owner_of_work(@course_id, user.id))
    spec due_price = (old db).saved_price(piece, old tx.now)
    spec can_pay = due_price.tokens == 0
      or (due_price.tokens <= @shown_cost
        and (old db).tokens_left(@course_id, user.id, reader) is some(tokens)
        and due_price.tokens <= tokens)

    // It takes its price from their tokens. Whatever that is, they lose no more than they were
    // shown, and don't go below zero.
    claim if succeeds and (old db).tokens_left(@course_id, user.id, reader) returns some(had) {
      if db.tokens_left(@course_id, user.id, reader) returns some(left) {
        left == had - due_price.tokens and (left == had or left >= max(0, had - @shown_cost))
      }
    }

    // It's saved as it was sent, in one private row, and isn't copied to where others could read
    // it.
    claim if succeeds {
      added: VersionKey = (piece.0, piece.1, piece.2, @follows.value + 1)
      sent = Version { text: @text, attachment, handed_in_at: old tx.now, price: due_price }
      db.has_only_added_version(old db, added)
        and identical(db.versions.row(added), some(Private(owner_of_work(piece.0, piece.2), sent)))
    }

    // This reads the rows itself, so that a slip in `is_closed` or `attends` can't change it too.
    spec may_hand_in = (old db).courses.row(@course_id) is some(course)
      and course.instructor_id != user.id
      and (if course.details.closes_at is some(closing) { old tx.now < closing })
      and (old db).enrollments.row((@course_id, user.id))?.is_removed == false
      and (old db).assignments.has((@course_id, @assignment_id))
      and (old db).saved_status(piece) is not :accepted
      and (old db).version_count(piece) == @follows.value
    claim if succeeds { may_hand_in }

    // Such a student's first version isn't refused if they can pay, and nor is a later one with new
    // text that fits.
    spec followed = (piece.0, piece.1, piece.2, @follows.value)
    claim if may_hand_in
        and can_pay
        and (old db).is_numbered_in_order()
        and @follows.value == 0
        and not @text.is_blank() {
      succeeds
    }

    claim if may_hand_in
        and can_pay
        and not @text.is_blank()
        and unsealed((old db).versions.row(followed)) is some(last)
        and unicode.trim(last.text) != unicode.trim(@text)
        and @follows.value < 100
        and (old db).text_bytes(piece, private_rows.read_as(owner_of_work(@course_id, user.id)))
            + @text.size
          <= 1_000_000 {
      succeeds
    }

    member = access.student(db, user, @course_id)
    portfolio = access.portfolio(db, member, user.id)
    _ = member.assignment(db, @assignment_id)
    if member.course.details.is_closed(tx.now) {
      fail calls.invalid("This course has closed, so no more work can be handed in.")
    }

    newest = portfolio.newest_number(db, @assignment_id)
    @follows.check_unchanged(
      newest,
      message: "You've handed in another version since this page was opened.",
    )
    if portfolio.status(db, @assignment_id) is :accepted {
      fail calls.invalid("This has been accepted, so there's nothing more to hand in.")
    }

    price = portfolio.next_price(db, @assignment_id, tx.now)
    version = Version { text: @text, attachment, handed_in_at: tx.now, price }
    check_is_new(version, portfolio.version(db, @assignment_id, newest))
    check_has_room(db, portfolio, @assignment_id, @text)
    check_can_pay(db, portfolio, price, @shown_cost)
    db.versions.insert(
      (@course_id, @assignment_id, user.id, newest + 1),
      Private(owner_of_work(@course_id, user.id), version),
    )
    proof state.version_takes_its_price(old db, db, piece, tx.now, reader)
    prove if (old db).is_numbered_in_order() { db.is_numbered_in_order() } by {
      state.next_version_keeps_order(old db, db, (@course_id, @assignment_id, user.id, newest + 1))
    }
  }
}

fn check_is_new(version: Version, previous: Version?) {
  if version.attachment is not none { return }
  if version.text.is_blank() { fail calls.invalid("There's nothing to hand in yet.") }
  if previous is some(last) and unicode.trim(last.text) == unicode.trim(version.text) {
    fail calls.invalid("This is the same as your last version.")
  }
}

fn check_has_room(db: State, portfolio: Portfolio, assignment_id: Str, text: Str) {
  if portfolio.newest_number(db, assignment_id) >= max_versions {
    fail calls.invalid(
      "A piece can only have {max_versions} versions. Ask your instructor what to do."
    )
  }

  if not text.is_empty() and portfolio.text_bytes(db, assignment_id) > max_text_bytes - text.size {
    fail calls.invalid(
      "This piece has no room for that much more writing. Clear the text, and attach it as a file."
    )
  }
}

fn check_can_pay(db: State, portfolio: Portfolio, price: Price, shown_cost: Int) {
  if price.tokens == 0 { return }
  left = portfolio.tokens_left(db) else panic("only a course with tokens has prices")
  if left < price.tokens {
    fail calls.invalid("This version costs a token, and you have none left. Your draft is kept.")
  }

  if shown_cost < price.tokens {
    fail calls.invalid("This version now costs a token. Hand it in again if you want to pay that.")
      .with_code(cost_rose)
  }
}
