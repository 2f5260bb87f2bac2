// A slip's date, which may or may not have a time of day.

import time

pub type SlipDate {
  // For a slip that has only a date, this is the start of that day.
  pub readonly moment: Moment,
  // False if it's exactly midnight in the time zone that it's written in.
  pub readonly has_time: Bool,
  written: Text,
}

pub SlipDate is Shown, FromText {
  misfit = "must be a date and time, such as 2026-01-02T03:04:05Z"

  fn text(self) -> Text { @written }

  // Reads a timestamp such as 2027-01-04T00:00:00-05:00.
  fn read(written: Str) -> SlipDate? {
    moment = try time.parse_moment(written)

    // A Moment has lost its time zone, so this goes by the text between the date and the offset.
    after_date = try written.split_in(ascii_set("Tt ")).get(1)
    clock = try after_date.split_in(ascii_set("Zz+-")).first()
    SlipDate { moment, has_time: clock.bytes.any(c => c is '1'..='9'), written }
  }
}

// It's false both ways if nobody knows which came last. That's so for the same date, and for a time
// on the day of a slip that has only a date.
pub fn SlipDate.is_surely_after(self, other: SlipDate) -> Bool {
  gap = @moment - other.moment
  if @has_time and not other.has_time { gap >= 24h } else { gap > 0s }
}
