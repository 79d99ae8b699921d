// The notice that students get of an earlier date, once work is in.
import calls

// Whether a date may go from `was` to `date` at this moment. None means that there's no date.
pub fn is_enough(was: Moment?, date: Moment?, now: Moment) -> Bool {
  // Until 168 hours from now, whatever came before the old date comes before the new one.
  claim result == every moment: Moment {
    if moment < now + 168h and (if was is some(earlier) { moment < earlier }) {
      if date is some(later) { moment < later }
    }
  }

  new = date else return true
  (was is some(earlier) and new >= earlier) or new >= now + 168h
}

pub fn check(was: Moment?, date: Moment?, now: Moment, field: Str) {
  if not is_enough(was, date, now) {
    fail calls.invalid(
      "Work has been handed in, so students need 7 days' notice. Choose a time at least 7 days from now.",
      field: field,
    )
  }
}

// Notice alone rules this out, unless the server's clock has been set back by over a week.
pub fn makes_work_late() -> calls.CallError {
  calls.invalid("Work that was handed in on time would be late by that date.", field: "due")
}
