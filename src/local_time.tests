test "a time with no offset is local" {
  text = each("1970-01-01 04:10", "1970-01-01T04:10:59", "1970-01-01T01:10:00Z", format(70))
  expect parse(text) == 70
}

expect format(70) == "1970-01-01T04:10:00+03:00"
expect parse("1970-01-01") is none
expect parse("01/03/2026 06:10") is none

// The years 2000 to 2099.
type ThisCentury = Int where 15_777_900 <= it < 68_373_900

test "a message writes a time as a reply does" (minute: ThisCentury) {
  expect "{for_message(minute)}" == format(minute)
}

test "a day runs from one local midnight to the next" {
  (first, second) = (Date.from_day_number(0), Date.from_day_number(1))
  expect days(first, first) == Period { start: -180, end: 1260 }
  expect days(second, first) is none
  expect date_of(Moment.epoch() + 1259m) == first
  expect date_of(Moment.epoch() + 1260m) == second
}
