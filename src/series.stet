// All of one plot's temperature readings, and the minutes that each stands for.
part proofs/series

import server/store
import ./periods { Minute, Period, Periods }

pub type Celsius = Decimal(2)

// One line of a logger's file.
pub data Sample { at: Minute, temperature: Celsius }

pub data Reading { period: Period, temperature: Celsius }

pub type Series { pub readonly readings: List<Reading> }
  // The readings are in order, and no minute belongs to two of them.
  claim every i in 1..@readings.size { @readings[i - 1].period.end <= @readings[i].period.start }

pub Series is store.Row, Equal

pub fn Series.empty() -> Series { Series { readings: [] } }

pub spec fn Series.logs(self, minute: Int) -> Bool {
  any reading in @readings { reading.period.start <= minute < reading.period.end }
}

// Whether a reading was taken at this minute, with this temperature.
pub spec fn Series.has_sample(self, at: Int, temperature: Celsius) -> Bool {
  any reading in @readings {
    reading.period.start == at and reading.temperature == temperature
  }
}

// No reading that's in both has two temperatures.
pub spec fn Series.agrees_with(self, other: Series) -> Bool {
  every own in @readings {
    every theirs in other.readings {
      if own.period.start == theirs.period.start { own.temperature == theirs.temperature }
    }
  }
}

// A slower logger can't show when the tide reached it.
pub const longest_interval = 60

pub type BadSamples = same_minute(Minute) | too_sparse

// While the logger keeps a steady pace, each sample stands for the time until the next. Elsewhere
// it stands for no longer than the usual interval, so a stretch when it was off stays unlogged.
pub fn Series.of(samples: [Sample]) -> Series {
  // No sample is lost or changed, and none is invented.
  claim if succeeds {
    every sample in samples { result.has_sample(sample.at, sample.temperature) }
  }

  claim if succeeds {
    every reading in result.readings {
      any sample in samples {
        sample.at == reading.period.start and sample.temperature == reading.temperature
      }
    }
  }

  // A steady run has no gaps. Any other reading lasts for one interval, of an hour at most, unless
  // the next one comes sooner.
  claim if succeeds {
    result.readings.last() is some(last) and result.is_spaced_by(last.period.minutes())
  }

  var sorted = samples.sorted_by(sample => sample.at)
  sorted.dedup()
  interval = usual_interval(sorted)
  times = sorted.map(sample => sample.at)
  var series = Series.empty()
  for done, Sample { at, temperature } in sorted {
    invariant series.readings.size == done and every i, reading in series.readings {
      reading.period.start == times[i] and reading.temperature == sorted[i].temperature
    }

    invariant every i, reading in series.readings {
      end = if is_steady(times, i) { times[i + 1] } else { times[i] + interval }
      reading.period.end == if i + 1 < done { min(end, times[i + 1]) } else { end }
    }

    end = if keeps_pace(times, done) { times[done + 1] } else { at + interval }
    series.append(Reading { period: Period { start: at, end }, temperature })
  }

  prove series.readings.map(reading => reading.period.start) == times
  series
}

spec fn Series.is_spaced_by(self, interval: Int) -> Bool {
  times = @readings.map(reading => reading.period.start)
  interval <= 60 and every i in 0..times.size - 1 {
    @readings[i].period.end
      == if is_steady(times, i) { times[i + 1] } else { min(times[i] + interval, times[i + 1]) }
  }
}

// The step from this time is one of three in a row that are an hour at most, and within a minute of
// each other.
spec fn is_steady(times: [Int], index: Int) -> Bool {
  starts_run(times, index - 2) or starts_run(times, index - 1) or starts_run(times, index)
}

spec fn starts_run(times: [Int], i: Int) -> Bool {
  if not (0 <= i < times.size - 3) { return false }
  (a, b, c) = (times[i + 1] - times[i], times[i + 2] - times[i + 1], times[i + 3] - times[i + 2])
  a <= 60 and b <= 60 and c <= 60 and -1 <= a - b <= 1 and -1 <= b - c <= 1 and -1 <= a - c <= 1
}

// A steady logger's steps can differ by a minute, since seconds are dropped.
fn keeps_pace(times: [Minute], index: Int) -> Bool {
  claim result == is_steady(times, index)

  for first in max(index - 2, 0)..=index {
    [a, b, c, d, ..] = times[first..] else break
    (shortest, longest) = (min(b - a, min(c - b, d - c)), max(b - a, max(c - b, d - c)))
    if longest <= longest_interval and longest - shortest <= 1 { return true }
  }

  false
}

// The median time between samples.
fn usual_interval(sorted: [Sample]) -> Int {
  claim if succeeds { sorted.size >= 2 and result <= 60 }

  var steps = List<Int>()
  for i in 1..sorted.size {
    if sorted[i].at == sorted[i - 1].at { fail BadSamples.same_minute(sorted[i].at) }
    steps.push(sorted[i].at - sorted[i - 1].at)
  }

  steps.sort()
  median = steps.get((steps.size - 1) / 2) else fail BadSamples.too_sparse
  if median > longest_interval { fail BadSamples.too_sparse }
  median
}

// Adds a later reading, and ends the one before it there if they would overlap.
fn Series.append(edit self, reading: Reading) {
  claim @readings.size == (old @readings).size + 1 and @readings[@readings.size - 1] == reading
  claim every i, earlier in old @readings {
    @readings[i].period.start == earlier.period.start
      and @readings[i].temperature == earlier.temperature
      and @readings[i].period.end
        == if i == @readings.size - 2 {
          min(earlier.period.end, reading.period.start)
        } else {
          earlier.period.end
        }
  }

  claim every other: Reading {
    if is_kept(old @readings, other) { is_kept(@readings, other) }
  }

  if @readings.last() is some(last) and last.period.end > reading.period.start {
    shorter = Period { start: last.period.start, end: reading.period.start }
    @readings[@readings.size - 1].period = shorter
  }

  @readings.push(reading)
}

// Two series give different accounts of this minute.
pub data Clash { at: Minute }

// Returns the readings of both. Those that are in both are kept once, since a logger's download
// often repeats the one before it. Two files may give such a reading different lengths, and it
// takes the longer, so that no minute that either logged is lost.
//
// Fails if a reading contradicts one in the other series, or falls between two that follow each
// other there, as another plot's would. It may fall just after the last of a run, because that's
// what happens when a logger is swapped or restarted.
pub fn Series.merged(self, upload: Series) -> Series {
  // Nothing is lost, changed or invented, and only a clash is refused.
  claim if succeeds {
    result.keeps(self) and result.keeps(upload) and result.agrees_with(self)
  }

  claim if succeeds {
    every reading in result.readings { @vouches_for(reading) or upload.vouches_for(reading) }
  }

  claim fails == (@clashes_with(upload) or upload.clashes_with(self))

  var merged = Series.empty(), saved = @readings[..], new = upload.readings[..]
  var reserved_until = Int.min_value()
  spec var ours = 0, theirs = 0
  loop {
    invariant 0 <= ours <= @readings.size and saved == @readings[ours..]
    invariant 0 <= theirs <= upload.readings.size and new == upload.readings[theirs..]
    invariant @is_merged_up_to(ours, upload, theirs, merged, reserved_until)
    invariant upload.is_merged_up_to(theirs, self, ours, merged, reserved_until)
    invariant reserved_until == Int.min_value()
      or @has_run_until(ours, reserved_until)
      or upload.has_run_until(theirs, reserved_until)

    at = match (saved.first(), new.first()) {
      (some(a), some(b)) => min(a.period.start, b.period.start)
      (some(only), none) | (none, some(only)) => only.period.start
      (none, none) => return merged
    }

    (is_saved, is_new) = (starts_at(saved, at), starts_at(new, at))
    if at < reserved_until or (is_saved and is_new and saved[0].temperature != new[0].temperature) {
      fail Clash { at }
    }

    keeps_saved = is_saved and (not is_new or saved[0].period.end >= new[0].period.end)
    merged.append(if keeps_saved { saved[0] } else { new[0] })
    if is_saved { saved = after_first(saved, edit reserved_until) }
    if is_new { new = after_first(new, edit reserved_until) }
    spec ours += Int(is_saved)
    spec theirs += Int(is_new)
  }
}

// Each of the other's readings is here with its temperature. It's no shorter, unless the next one
// here cuts it short.
pub spec fn Series.keeps(self, other: Series) -> Bool {
  every reading in other.readings { is_kept(@readings, reading) }
}

spec fn is_kept(readings: [Reading], reading: Reading) -> Bool {
  any i, kept in readings {
    kept.period.start == reading.period.start
      and kept.temperature == reading.temperature
      and (kept.period.end >= reading.period.end or is_followed(readings, i))
  }
}

// Whether the next reading follows straight on from this one.
spec fn is_followed(readings: [Reading], index: Int) -> Bool {
  0 <= index < readings.size - 1 and readings[index].period.end == readings[index + 1].period.start
}

// Whether this reading is here, or is the start of a longer one that is.
pub spec fn Series.vouches_for(self, part: Reading) -> Bool {
  any reading in @readings {
    reading.period.start == part.period.start
      and reading.temperature == part.temperature
      and part.period.end <= reading.period.end
  }
}

pub spec fn Series.clashes_with(self, other: Series) -> Bool {
  any i in 0..@readings.size {
    any reading in other.readings { @clashes_at(i, reading) }
  }
}

spec fn Series.clashes_at(self, index: Int, other: Reading) -> Bool {
  own = @readings.get(index) else return false
  (other.period.start == own.period.start and other.temperature != own.temperature)
    or (is_followed(@readings, index) and own.period.start < other.period.start < own.period.end)
}

fn starts_at(readings: [Reading], minute: Minute) -> Bool {
  readings.first() is some(first) and first.period.start == minute
}

// Steps past a reading, and reserves its minutes if the next one follows straight on.
fn after_first(readings: [Reading], edit reserved_until: Minute) -> [Reading] {
  end = readings[0].period.end
  if starts_at(readings[1..], end) { reserved_until = max(reserved_until, end) }
  readings[1..]
}

// Leaves out the readings that were taken in these minutes.
pub fn Series.without(self, removed: Periods) -> Series {
  claim result.agrees_with(self)
  claim result.readings == @readings.filter(reading => not removed.has(reading.period.start))

  var rest = Series.empty()
  for done, reading in @readings {
    invariant rest.readings.is_empty()
      or rest.readings[rest.readings.size - 1].period.end <= @readings[done - 1].period.end

    if not removed.contains(reading.period.start) { rest.append(reading) }
  }

  rest
}

// The readings that were taken in this period. Each keeps its whole length.
pub fn Series.taken_in(self, period: Period) -> Series {
  claim result.readings
    == @readings.filter(reading => period.start <= reading.period.start < period.end)

  var taken = Series.empty()
  for done, reading in @readings {
    invariant taken.readings.is_empty()
      or taken.readings[taken.readings.size - 1].period.end <= @readings[done - 1].period.end

    if period.has(reading.period.start) { taken.append(reading) }
  }

  taken
}

// The minutes when the logger was recording.
pub fn Series.recording(self) -> Periods {
  claim every minute: Int { result.has(minute) == @logs(minute) }

  var recording = Periods.empty()
  for reading in @readings { recording.append(reading.period) }
  recording
}
