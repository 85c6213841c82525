fn logged(times: [Minute], temperature: Celsius = 28.0) -> Series {
  Series.of(times.map(at => Sample { at, temperature }))
}

fn Series.spans(self) -> Text {
  @readings.map(reading => "{reading.period.start}-{reading.period.end}").join(" ")
}

test "a reading lasts for the logger's interval, or until the next" {
  expect logged([0, 10, 20, 500, 510, 513]).spans() == "0-10 10-20 20-30 500-510 510-513 513-523"
}

test "of two middle intervals, the shorter is the logger's" {
  expect logged([0, 30, 40]).spans() == "0-10 30-40 40-50"
}

type Seconds = Int where 60 <= it <= 3_600
type Steps = Int where 3 <= it <= 20
type Paces = List<(Seconds, Steps)> where it.size >= 1

test "a logger that never stopped leaves no gap, whatever intervals it was set to" (paces: Paces) {
  var second = 0, times: List<Minute> = [0]
  for (interval, steps) in paces {
    for _ in 0..steps {
      second += interval
      times.push(second / 60)
    }
  }

  expect logged(times).recording().list.size == 1
}

test "a slower pace takes three steps within a minute of each other, and of an hour at most" {
  (later, gaps): (List<Minute>, Int) = each(
    ([80, 110], 2),
    ([80, 110, 141], 0),
    ([80, 110, 142], 3),
    ([110, 170, 230], 0),
    ([110, 170, 231], 3),
  )

  usual: List<Minute> = [0, 10, 20, 30, 40, 50]
  expect logged(usual + later).recording().list.size == gaps + 1
}

test "samples may be out of order or repeated" {
  expect logged([20, 0, 10, 20]) == logged([0, 10, 20])
}

test "a file must show an interval of 1 to 60 minutes" {
  expect logged([0, 60]).spans() == "0-60 60-120"
  expect logged([0, 61]) fails :too_sparse
  expect logged([0]) fails :too_sparse
  expect logged([]) fails :too_sparse
  twice = [Sample { at: 5, temperature: 28.0 }, Sample { at: 5, temperature: 29.0 }]
  expect Series.of(twice) fails :same_minute(5)
}

test "a download that repeats the last one adds only what's new" {
  expect logged([0, 10]).merged(logged([0, 10, 20])) == logged([0, 10, 20])
}

test "a download logs all of its minutes, though an earlier one had a shorter interval" {
  (early, whole) = (logged([0, 10, 20, 50]), logged([0, 10, 20, 50, 80, 110]))
  expect early.spans() == "0-10 10-20 20-30 50-60"
  expect early.merged(whole).spans() == "0-10 10-20 20-50 50-80 80-110 110-140"
  expect whole.merged(early) == whole
}

test "a reading that a mistaken file cut short is whole again after the next download" {
  mistaken = logged([0, 10]).merged(logged([13, 18], 29.0))
  corrected = mistaken.without(Periods.of(Period { start: 13, end: 23 }))
  expect corrected.merged(logged([0, 10, 20])).spans() == "0-10 10-20 20-30"
}

test "a swapped logger takes over from the old one, whichever is uploaded first" {
  (first, second) = (logged([0, 10]), logged([13, 18], 29.0))
  both = first.merged(second)
  expect both.spans() == "0-10 10-13 13-18 18-23"
  expect second.merged(first) == both
  expect both.merged(first).merged(second) == both
}

test "another logger's file for the same time is refused" {
  saved = logged([10, 20, 30])
  expect saved.merged(logged([30, 40], 29.0)) fails Clash { at: 30 }
  expect saved.merged(logged([15, 25])) fails Clash { at: 15 }
  expect saved.merged(logged([0, 60])) fails Clash { at: 10 }
}

test "readings are removed by the time when they were taken" {
  expect logged([0, 10, 20, 30]).without(Periods.of(Period { start: 5, end: 30 })).spans()
    == "0-10 30-40"
}

test "readings are picked by the time when they were taken, and keep their lengths" {
  saved = logged([0, 10, 20, 30])
  expect saved.taken_in(Period { start: 5, end: 30 }).spans() == "10-20 20-30"
  expect saved.taken_in(Period { start: 10, end: 11 }).spans() == "10-20"
  expect saved.taken_in(Period { start: 11, end: 20 }) == Series.empty()
}

type Start = Int where 0 <= it <= 200
type Interval = Int where 1 <= it <= 20

test "uploads lose no sample, invent none, and change nothing when repeated" (
  files: List<(Start, Interval, Bool)>,
) {
  var saved = Series.empty(), accepted = Map<Minute, Celsius>()
  for (start, interval, is_hot) in files {
    times = [start, start + interval, start + 2 * interval]
    temperature: Celsius = if is_hot { 33.0 } else { 28.0 }
    upload = logged(times, temperature)
    saved = saved.merged(upload) catch _ { continue }
    for at in times {
      expect accepted.get_or_insert(at, temperature) == temperature
    }

    expect saved.merged(upload) == saved
  }

  expect saved.readings.size == accepted.size
  expect saved.readings.all(reading => accepted.get(reading.period.start) == reading.temperature)
}

test "two files give the same readings, or clash, in either order" (
  a: (Start, Interval),
  b: (Start, Interval),
) {
  [first, second] =
    [a, b].map(((start, interval)) => logged([start, start + interval])) else panic("there are two")
  both = first.merged(second) catch clash {
    expect second.merged(first) fails Clash { .. }
    return
  }

  expect second.merged(first) == both
}
