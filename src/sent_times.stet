// Reads the times that a caller sends. Any fault is a 400.
//
// There are two kinds, with different checks:
// - The time of a tide, a reading or a sighting is a record of something, so a slip in it would be
//   saved. It has to be in this century. It's often typed or copied from a spreadsheet, so spaces
//   around it are dropped. A reading or a sighting also can't be in the future, though a tide can.
// - The ends of a stretch only choose among readings. They may be in any year, so that an officer
//   can ask for all that came before or after a time. They're read just as they were sent.
import error { Sentence }
import ./local_time
import ./periods { Minute, Period }
import ./sightings { longest_sighting, shortest_sighting }

// Where a time was in the request, for a refusal to name.
pub type Place = line(Int) | field(Literal)

// The years 2000 to 2099. A time outside them comes from a slip, or a clock that was never set.
pub const this_century = Period { start: 15_777_900, end: 68_373_900 }

// Reads the time of a tide, a reading or a sighting.
pub fn read_record(text: Str, place: Place) -> Minute {
  at = local_time.parse(text.trim()) else fail refusal(place, :unreadable)
  if not this_century.has(at) { fail refusal(place, :wrong_century) }
  at
}

// How far ahead of the server's clock a logger's or an officer's may be, in minutes.
const clock_allowance = 60

pub fn check_not_future(at: Minute, now: Minute, place: Place) {
  if at > now + clock_allowance { fail refusal(place, :future) }
}

type Fault = unreadable | wrong_century | future

fn refusal(place: Place, fault: Fault) -> error.Error {
  reason: Sentence = match (place, fault) {
    (:line(line), :unreadable) => "line {line}: time must be like 2026-03-01 06:10"
    (:line(line), :wrong_century) => "line {line}: the year must be from 2000 to 2099"
    (:line(line), :future) => "line {line}: the time is in the future"
    (:field(name), :unreadable) => "{name} must be like 2026-03-01 06:10"
    (:field(name), :wrong_century) => "{name}: the year must be from 2000 to 2099"
    (:field(name), :future) => "{name} is in the future"
  }

  error.bad_request(reason)
}

pub fn read_sighting(left_at: Str, returned_at: Str, now: Minute) -> Period {
  start = read_past(left_at, now, :field("left_at"))
  end = read_past(returned_at, now, :field("returned_at"))
  error.check(
    shortest_sighting <= end - start <= longest_sighting,
    "returned_at must be 30 minutes to 6 hours after left_at",
  )
  Period { start, end }
}

fn read_past(text: Str, now: Minute, place: Place) -> Minute {
  at = read_record(text, place)
  check_not_future(at, now, place)
  at
}

pub fn read_stretch(from: Str, until: Str) -> Period {
  (some(start), some(end)) = (local_time.parse(from), local_time.parse(until))
    else fail error.bad_request("a time must be like 2026-03-01T06:10")
  error.check(start < end, "`until` must be after `from`")
  Period { start, end }
}
