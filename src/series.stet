// All of one plot's temperature readings, and the minutes that each stands for.
import server/store
import ./periods { Minute, Period, Periods }

pub type Celsius = Decimal(2)

// One line of a logger's file.
pub data Sample { at: Minute, temperature: Celsius }

pub data Reading { period: Period, temperature: Celsius }

pub type Series { pub readonly readings: List<Reading> }
  // The readings are in order, and no minute belongs to two of them.
  claim every i in 1..@readings.size { @readings[i - 1].period.end <= @readings[i].period.start }

pub Series is store.Row, Equal

pub fn Series.empty() -> Series { Series { readings: [] } }

pub spec fn Series.logs(self, minute: Int) -> Bool {
  any reading in @readings { reading.period.start <= minute < reading.period.end }
}

pub spec fn Series.is_slower_than(self, minutes: Int) -> Bool {
  every i in 1..@readings.size {
    @readings[i].period.start - @readings[i - 1].period.start > minutes
  }
}

// A slower logger can't show when the tide reached it.
pub const longest_interval = 60

pub type BadSamples = same_minute(Minute) | too_sparse

// Each sample stands for the time until the next, but for no longer than the logger's interval. So
// a stretch when the logger was off stays unlogged.
pub fn Series.of(samples: [Sample]) -> Series {
  var sorted = samples.sorted_by(sample => sample.at)
  sorted.dedup()
  interval = usual_interval(sorted)
  var series = Series.empty()
  for Sample { at, temperature } in sorted {
    series.append(Reading { period: Period { start: at, end: at + interval }, temperature })
  }

  series
}

// The median time between samples.
fn usual_interval(sorted: [Sample]) -> Int {
  var steps = List<Int>()
  for i in 1..sorted.size {
    if sorted[i].at == sorted[i - 1].at { fail BadSamples.same_minute(sorted[i].at) }
    steps.push(sorted[i].at - sorted[i - 1].at)
  }

  steps.sort()
  median = steps.get((steps.size - 1) / 2) else fail BadSamples.too_sparse
  if median > longest_interval { fail BadSamples.too_sparse }
  median
}

// Adds a later reading, and ends the one before it there if they would overlap.
fn Series.append(edit self, reading: Reading) {
  if @readings.last() is some(last) and last.period.end > reading.period.start {
    shorter = Period { start: last.period.start, end: reading.period.start }
    @readings[@readings.size - 1].period = shorter
  }

  @readings.push(reading)
}

// Two series give different accounts of this minute.
pub data Clash { at: Minute }

// Returns the readings of both. Those that are in both are kept once, since a logger's download
// often repeats the one before it. Two files may give such a reading different lengths, and it
// takes the longer, so that no minute that either logged is lost.
//
// Fails if a reading contradicts one in the other series, or falls between two that follow each
// other there, as another plot's would. It may fall just after the last of a run, because that's
// what happens when a logger is swapped or restarted.
pub fn Series.merged(self, upload: Series) -> Series {
  var merged = Series.empty(), saved = @readings[..], new = upload.readings[..]
  var reserved_until = Int.min_value()
  loop {
    at = match (saved.first(), new.first()) {
      (some(a), some(b)) => min(a.period.start, b.period.start)
      (some(only), none) | (none, some(only)) => only.period.start
      (none, none) => return merged
    }

    (is_saved, is_new) = (starts_at(saved, at), starts_at(new, at))
    if at < reserved_until or (is_saved and is_new and saved[0].temperature != new[0].temperature) {
      fail Clash { at }
    }

    keeps_saved = is_saved and (not is_new or saved[0].period.end >= new[0].period.end)
    merged.append(if keeps_saved { saved[0] } else { new[0] })
    if is_saved { saved = after_first(saved, edit reserved_until) }
    if is_new { new = after_first(new, edit reserved_until) }
  }
}

fn starts_at(readings: [Reading], minute: Minute) -> Bool {
  readings.first() is some(first) and first.period.start == minute
}

// Steps past a reading, and reserves its minutes if the next one follows straight on.
fn after_first(readings: [Reading], edit reserved_until: Minute) -> [Reading] {
  end = readings[0].period.end
  if starts_at(readings[1..], end) { reserved_until = max(reserved_until, end) }
  readings[1..]
}

// Leaves out the readings that were taken during `period`.
pub fn Series.without(self, period: Period) -> Series {
  var rest = Series.empty()
  for reading in @readings {
    if not period.has(reading.period.start) { rest.append(reading) }
  }

  rest
}

// The minutes when the logger was recording.
pub fn Series.recording(self) -> Periods {
  claim every minute: Int { result.has(minute) == @logs(minute) }

  var recording = Periods.empty()
  for reading in @readings { recording.append(reading.period) }
  recording
}
