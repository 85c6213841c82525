// Dates and times as people in Zanzibar write them. East Africa Time is UTC+3 all year.
import error { Sentence }
import time { Date }
import ./periods { Minute, Period }

const offset_minutes = 180
const minutes_a_day = 24 * 60

pub fn minute_of(moment: Moment) -> Minute { moment.seconds().floor_div(60) }

// This is private because a Moment prints in UTC.
fn moment_of(minute: Minute) -> Moment { Moment.from_seconds(minute * 60) }

// Reads an RFC 3339 timestamp, or a local time such as "2026-03-01 06:10". Seconds are dropped.
pub fn parse(text: Str) -> Minute? {
  moment = time.parse(text) else time.parse("{text}+03:00") else time.parse("{text}:00+03:00")
  minute_of(try moment)
}

pub fn format(minute: Minute) -> Text {
  time.Timestamp.of(moment_of(minute)).format_with_offset(offset_minutes)
}

// What `format` writes, for a refusal's message, which can hold numbers but no Text.
pub fn for_message(minute: Minute) -> Sentence {
  Date { year, month, day } = date_of(moment_of(minute))
  date: Sentence = "{year}-{two_digits(month)}-{two_digits(day)}"
  "{date}T{two_digits(hour_of(minute))}:{two_digits(minute.floor_mod(60))}:00+03:00"
}

fn two_digits(number: Int) -> Sentence { "{number / 10}{number % 10}" }

pub fn date_of(moment: Moment) -> Date { time.date(moment + 1m * offset_minutes) }

// Whether this minute's local date is `first`, `last` or one between them.
pub spec fn is_on_days(minute: Int, first: Date, last: Date) -> Bool {
  first.day_number() <= (minute + 180).floor_div(1440) <= last.day_number()
}

pub fn hour_of(minute: Minute) -> Int { (minute + offset_minutes).floor_mod(minutes_a_day) / 60 }

// The whole days from `first` to `last`, including both. Returns none if `last` is earlier.
pub fn days(first: Date, last: Date) -> Period? {
  claim (result is none) == (last.day_number() < first.day_number())
  claim if result is some(period) {
    every minute: Int {
      (period.start <= minute < period.end) == is_on_days(minute, first, last)
    }
  }

  (start, end) = (midnight(first), midnight(last) + minutes_a_day)
  if start < end { Period { start, end } } else { none }
}

fn midnight(date: Date) -> Minute { date.day_number() * minutes_a_day - offset_minutes }
