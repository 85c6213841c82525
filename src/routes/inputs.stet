// What several routes read from a request.
import error
import time { Date }
import server/http
import /src/local_time
import /src/periods { Period }
import /src/sent_times
import /src/series { Celsius }

// The limits of a route that takes a CSV file.
pub const upload_limits = http.Options { max_body: 8 << 20, cpu: 5s }

// Water counts as hot above this temperature.
pub data HotLimit is http.Query { hot_above_c: Celsius = 30.0 }

pub data Days is http.Query { from: Date, to: Date }

pub fn Days.period(self) -> Period {
  local_time.days(@from, @to) else fail error.bad_request("`to` can't be before `from`")
}

// For a reply that grows with the number of days.
pub fn Days.period_of_at_most(self, most_days: Int) -> Period {
  claim succeeds == (0 <= @to.day_number() - @from.day_number() < most_days)
  claim if succeeds { local_time.days(@from, @to) == result }

  error.check(
    time.days_between(@from, @to) < most_days,
    "ask for at most {most_days} days at a time",
  )
  @period()
}

// These are times and not dates, so that an officer can cut out a boat ride.
pub data Between is http.Query { from: Text, until: Text }

pub fn Between.period(self) -> Period { sent_times.read_stretch(@from, @until) }

// For a delete that takes all of something, since whoever sends it dates means to delete less. They
// may be in the body, as from `curl -d`. Any date has a digit, and a body such as {} is harmless.
pub fn check_no_parameters(request: http.Request, body: http.Body) {
  (_, query) = request.target().cut('?')
  error.check(
    (query else "").trim_chars("&").is_empty() and not body.bytes.any(byte => byte.is_digit()),
    "this deletes the whole thing, and takes no parameters",
  )
}
