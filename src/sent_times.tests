pub fn refusal_from(read: fn() fails error.Error) -> Text {
  read() catch e { return "{e.status} {e.reason}" }
  "accepted"
}

expect local_time.format(this_century.start) == "2000-01-01T00:00:00+03:00"
expect local_time.format(this_century.end) == "2100-01-01T00:00:00+03:00"

const now = this_century.start + 24 * 60

test "a sighting's times are read as a logger's are" {
  (left_at, returned_at, start, end) = each(
    ("2000-01-01 00:00", " 2000-01-01T00:30 ", 0, 30),
    ("2000-01-01T00:00:59", "2000-01-01T03:00:59Z", 0, 360),
    ("2000-01-02 00:30", "2000-01-02 01:00", 1470, 1500),
  )

  expect read_sighting(left_at, returned_at, now)
    == Period { start: this_century.start + start, end: this_century.start + end }
}

test "a bad sighting is refused" {
  wrong_length = "returned_at must be 30 minutes to 6 hours after left_at"
  (left_at, returned_at, reason) = each(
    ("noon", "2000-01-01 13:00", "left_at must be like 2026-03-01 06:10"),
    ("2000-01-01 12:00", "", "returned_at must be like 2026-03-01 06:10"),
    ("1999-12-31 23:59", "2000-01-01 01:00", "left_at: the year must be from 2000 to 2099"),
    ("2000-01-02 00:00", "2000-01-02 01:01", "returned_at is in the future"),
    ("2000-01-01 12:00", "2000-01-01 12:29:59", wrong_length),
    ("2000-01-01 12:00", "2000-01-01 18:01", wrong_length),
    ("2000-01-01 12:00", "2000-01-01 12:00", wrong_length),
    ("2000-01-01 12:00", "2000-01-01 11:00", wrong_length),
  )

  expect refusal_from(() => { _ = read_sighting(left_at, returned_at, now) }) == "400 {reason}"
}

test "a stretch may be in any year, but has to end after it starts, and have no spaces around it" {
  unreadable = "400 a time must be like 2026-03-01T06:10"
  (from, until, outcome) = each(
    ("1970-01-01T00:00", "2100-01-01T00:00", "accepted"),
    ("2026-03-01T06:10", "2026-03-01T06:10", "400 `until` must be after `from`"),
    (" 2026-03-01T06:10", "2026-03-01T07:00", unreadable),
    ("2026-03-01T06:10", "noon", unreadable),
  )

  expect refusal_from(() => { _ = read_stretch(from, until) }) == outcome
}
