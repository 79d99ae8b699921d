// What an instructor writes about a course. A form shows the message that follows each `where`.
import ./grades { KindId }
import ./tokens { TokenCount }

pub type Title = Text
  where not it.is_blank() and it.char_count() <= 120, "Enter a title of up to 120 characters."

pub type Term = Text where it.char_count() <= 60, "Keep the term to 60 characters."

// No work is taken from `closes_at` on. With no `allowance`, tokens are off.
pub data CourseDetails {
  title: Title,
  term: Term = "",
  closes_at: Moment? = none,
  allowance: TokenCount? = none,
}

pub fn CourseDetails.is_closed(self, now: Moment) -> Bool {
  @closes_at is some(closing) and now >= closing
}

pub type Instructions = Text where it.char_count() <= 10_000, "Keep this to 10,000 characters."

// `due` is the class's date, which an extension can put off for one student. It refuses nothing by
// itself, but a version that comes after it may cost a token.
pub data AssignmentDetails {
  title: Title,
  kind: KindId,
  instructions: Instructions = "",
  due: Moment? = none,
}

// One student's due date. An assignment that has none is due for nobody.
pub fn extended(due: Moment?, extension: Moment?) -> Moment? {
  claim every at: Moment {
    is_late(result, at) == (is_late(due, at) and if extension is some(until) { at > until })
  }

  max(try due, extension else return due)
}

// This is asked of any version, for its price and its refund. But a piece is only labeled late by
// its first, since revising is expected to go on after the due date.
pub fn is_late(due: Moment?, handed_in_at: Moment) -> Bool {
  due is some(last) and handed_in_at > last
}

pub data Assignment { key id: Text, details: AssignmentDetails }
