// The marketplace keeps Western Indonesian Time (WIB), which is always seven hours ahead of UTC.
import time

const offset = 7h

// As in "9 Mar".
pub fn day(at: Moment) -> Text {
  local = time.date(at + offset)
  "{local.day} {time.month_names[local.month - 1].first_bytes(3)}"
}

// As in "9 Mar, 20:00 WIB".
pub fn day_time(at: Moment) -> Text { "{day(at)}, {clock(at)} WIB" }

// As in "9 Mar 2027".
pub fn date(at: Moment) -> Text { "{day(at)} {time.date(at + offset).year}" }

// As in "9 Mar 2027, 20:00 WIB".
pub fn date_time(at: Moment) -> Text { "{date(at)}, {clock(at)} WIB" }

fn clock(at: Moment) -> Text {
  local = time.time_of_day(at + offset)
  "{local.hour.zero_pad(2)}:{local.minute.zero_pad(2)}"
}

pub fn next_midnight(after: Moment) -> Moment { (after + offset).round_down(24h) + 24h - offset }

// A time in a `datetime-local` field. A plain Moment would be read in the device's own zone.
pub data TypedTime { at: Moment }

pub TypedTime is Shown {
  fn text(self) -> Text { "{time.date(@at + offset)}T{clock(@at)}" }
}

pub TypedTime is FromText {
  misfit = "must be a date and a time"

  fn read(typed: Str) -> TypedTime? { TypedTime { at: try time.parse("{typed}:00+07:00") } }
}
