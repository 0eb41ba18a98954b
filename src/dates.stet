// The dates that positions and events may have.
import error
import time { Date }

// The first day of GPS time.
pub const earliest = Date { year: 1980, month: 1, day: 6 }

// A mistyped year would stretch a station's record, so a date has to have begun, in UTC.
pub fn require_possible(date: Date, now: Moment, field: Str) {
  if not (earliest <= date <= time.date(now)) {
    fail error.with_field(
      error.bad_request("must be from 1980-01-06 to today", code: "bad_date"),
      field,
    )
  }
}
