// A step of `Periods.minutes_in`.
part of periods

proof fn count_of_all(start: Int, end: Int, passes: fn(Int) -> Bool) {
  require start <= end, every minute in start..end { passes(minute) }
  claim count_minutes(start, end, passes) == end - start
}
