// The spec's rules about counting, and their proofs. None of this runs.
import ./heat { minutes_as, tally }
import ./judge { is_judgment_of, Judged }
import ./periods { count_minutes, Period, Periods }
import ./series { Celsius, Reading, Series }
import ./sightings { Sightings }
import ./tides { TideTable }

// Every logged minute is counted exactly once: `tally` claims to return these three sums, and they
// add up to the minutes that were logged. `window` is any period that holds all of `during`.
pub proof fn each_logged_minute_counts_once(
  plot: Series,
  readings: [Judged],
  during: Periods,
  window: Period,
) {
  require is_judgment_of(readings, plot), is_within(during, window)
  claim readings.sum(reading => minutes_as(:submerged, reading, during))
      + readings.sum(reading => minutes_as(:exposed, reading, during))
      + readings.sum(reading => minutes_as(:uncertain, reading, during))
    == count_minutes(window.start, window.end, minute => during.has(minute) and plot.logs(minute))

  readings_add_up(readings, during, window)
  counts_add(
    window.start,
    window.end,
    minute => during.has(minute) and plot.logs(minute),
    minute => during.has(minute) and cover(readings, minute),
    _ => false,
  )
}

// A minute that was uploaded stays logged, so the law above counts it. The one exception is the
// rest of a reading during which the other series took over. No minute is logged that neither had.
pub proof fn uploads_lose_no_minute(saved: Series, upload: Series, minute: Int) {
  claim if saved.merged(upload) returns merged {
    (if stands_for(upload, saved, minute) { merged.logs(minute) })
      and (if stands_for(saved, upload, minute) { merged.logs(minute) })
      and (if merged.logs(minute) { saved.logs(minute) or upload.logs(minute) })
  }
}

// One of `ours` stands for this minute, and none of `theirs` has been taken since.
spec fn stands_for(ours: Series, theirs: Series, minute: Int) -> Bool {
  any own in ours.readings {
    own.period.start <= minute < own.period.end
      and every other in theirs.readings { not (own.period.start < other.period.start <= minute) }
  }
}

// A reading that isn't judged submerged could have had any temperature, and no water figure would
// change.
pub proof fn air_never_enters_water_figures(
  a: [Judged],
  b: [Judged],
  during: Periods,
  hot_above: Celsius,
) {
  require a.size == b.size
  require every i in 0..a.size {
    a[i].period == b[i].period
      and a[i].verdict == b[i].verdict
      and (a[i].verdict is not :submerged or a[i].temperature == b[i].temperature)
  }

  claim tally(a, during, hot_above).water == tally(b, during, hot_above).water
  claim tally(a, during, hot_above).mean_water() == tally(b, during, hot_above).mean_water()
}

// Whether a report's time takes in the minutes of sightings or leaves them out, it has the same
// submerged minutes and the same water figures.
pub proof fn sighted_minutes_are_never_water(
  plot: Series,
  seen: Sightings,
  table: TideTable,
  a: Periods,
  b: Periods,
  hot_above: Celsius,
) {
  require every minute: Int { seen.has(minute) or a.has(minute) == b.has(minute) }
  claim if judge.judge_all(plot, seen, table) returns judgment {
    (in_a, in_b) = (tally(judgment.readings, a, hot_above), tally(judgment.readings, b, hot_above))
    in_a.submerged == in_b.submerged and in_a.water == in_b.water
  }

  if judge.judge_all(plot, seen, table) returns judgment {
    prove every reading in judgment.readings {
      minutes_as(:submerged, reading, a) == minutes_as(:submerged, reading, b)
    } by {
      if reading.verdict is :submerged {
        counts_add(
          reading.period.start,
          reading.period.end,
          minute => a.has(minute),
          minute => b.has(minute),
          _ => false,
        )
      }
    }
  }
}

spec fn is_within(during: Periods, window: Period) -> Bool {
  every minute: Int {
    if during.has(minute) { window.start <= minute < window.end }
  }
}

spec fn cover(readings: [Judged], minute: Int) -> Bool {
  any reading in readings { reading.period.start <= minute < reading.period.end }
}

// Adding up readings that don't overlap is the same as counting the minutes that they cover.
proof fn readings_add_up(readings: [Judged], during: Periods, window: Period) {
  require is_within(during, window)
  require every i in 1..readings.size { readings[i - 1].period.end <= readings[i].period.start }
  claim readings.sum(reading => minutes_as(:submerged, reading, during))
      + readings.sum(reading => minutes_as(:exposed, reading, during))
      + readings.sum(reading => minutes_as(:uncertain, reading, during))
    == count_minutes(
      window.start,
      window.end,
      minute => during.has(minute) and cover(readings, minute),
    )

  if readings.last() is some(last) {
    earlier = readings[..readings.size - 1]
    readings_add_up(earlier, during, window)
    prove every reading in earlier { reading.period.end <= last.period.start }
    count_narrows(during, window, last.period)
    counts_add(
      window.start,
      window.end,
      minute => during.has(minute) and cover(readings, minute),
      minute => during.has(minute) and cover(earlier, minute),
      minute => during.has(minute) and last.period.start <= minute < last.period.end,
    )
  }
}

proof fn counts_add(
  start: Int,
  end: Int,
  whole: fn(Int) -> Bool,
  a: fn(Int) -> Bool,
  b: fn(Int) -> Bool,
) {
  require every minute in start..end { Int(whole(minute)) == Int(a(minute)) + Int(b(minute)) }
  claim count_minutes(start, end, whole)
    == count_minutes(start, end, a) + count_minutes(start, end, b)
}

proof fn count_narrows(during: Periods, window: Period, part: Period) {
  require is_within(during, window)
  claim count_minutes(
    window.start,
    window.end,
    minute => during.has(minute) and part.start <= minute < part.end,
  ) == count_minutes(part.start, part.end, minute => during.has(minute))

  count_clips(
    window.start,
    window.end,
    part,
    minute => during.has(minute) and part.start <= minute < part.end,
    minute => during.has(minute),
  )
  count_clips(
    part.start,
    part.end,
    window,
    minute => during.has(minute),
    minute => during.has(minute),
  )
}

proof fn count_clips(
  start: Int,
  end: Int,
  part: Period,
  clipped: fn(Int) -> Bool,
  passes: fn(Int) -> Bool,
) {
  require every minute in start..end {
    clipped(minute) == (passes(minute) and part.start <= minute < part.end)
  }

  claim count_minutes(start, end, clipped)
    == count_minutes(max(start, part.start), min(end, part.end), passes)
}
