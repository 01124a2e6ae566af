fn utc(text: Str) -> Moment { time.parse(text) else panic("not a time") }

test "the day turns seven hours before it does in UTC" {
  expect date_time(utc("2026-12-31T16:59:59Z")) == "31 Dec 2026, 23:59 WIB"
  expect date_time(utc("2026-12-31T17:00:00Z")) == "1 Jan 2027, 00:00 WIB"
  expect next_midnight(utc("2026-12-31T16:59:59Z")) == utc("2026-12-31T17:00:00Z")
  expect next_midnight(utc("2026-12-31T17:00:00Z")) == utc("2027-01-01T17:00:00Z")
}

test "a typed time is in WIB" {
  typed = TypedTime { at: utc("2027-03-08T19:30:00Z") }
  expect TypedTime.read("2027-03-09T02:30") == typed and "{typed}" == "2027-03-09T02:30"
  expect TypedTime.read(each("", "2027-03-09", "2027-02-30T10:00")) is none
}
