import ./series { Sample }

// Minute 0 is 03:00, so this tide is high at 06:00 and 18:00, and low at noon.
const noon = 540

fn cycle_from(samples: [Sample], low_at: Minute) -> Cycle {
  table = TideTable.empty().updated([
    Turn { at: low_at - 360, height: 4.0 },
    Turn { at: low_at, height: 0.0 },
    Turn { at: low_at + 360, height: 4.0 },
  ])

  cycles(Series.of(samples), table).get(low_at) else panic("the cycle was logged")
}

fn cycle_of(interval: Int, low_at: Minute, temperature_at: fn(Int) -> Celsius) -> Cycle {
  var samples = List<Sample>()
  for since_low in -360..360 by interval {
    samples.push(Sample { at: low_at + since_low, temperature: temperature_at(since_low) })
  }

  cycle_from(samples, low_at)
}

test "the swings at the water's edge are kept, and not those of a passing cloud" {
  cycle = cycle_of(10, noon, since_low => if since_low.abs() >= 120 or since_low == 0 {
    28.0
  } else {
    36.0
  })

  expect cycle.ebb_swing?.highest == 1.0 and cycle.flood_swing?.highest == 1.0
  expect cycle.logged_minutes == 720 and not cycle.is_calm()
}

test "water that warms by 1.8 °C an hour has no swing" {
  expect cycle_of(each(1, 10, 60), noon, since_low => Celsius.units(3600 - 3 * since_low.abs()))
    .is_calm()
}

test "a fast logger's swing is seen, though each of its steps is small" {
  cycle = cycle_of(1, noon, since_low => Celsius.units(2800 + 30 * (since_low + 120).clamp(0, 10)))
  expect cycle.ebb_swing is not none and cycle.flood_swing is none
}

test "a logger that's settling after the flood doesn't raise the water's edge" {
  cycle = cycle_of(1, noon, since_low => {
    Celsius.units(if since_low < 111 { 3600 } else { 2800 + 8 * max(125 - since_low, 0) })
  })

  expect cycle.flood_swing?.highest == 1.0
}

type Interval = Int where 1 <= it <= 60
type Count = Int where 1 <= it <= 30
type HundredthsAMinute = Int where -12 <= it <= 12

// Some readings over which the temperature changes steadily.
data Trend { interval: Interval, count: Count, rate: HundredthsAMinute }
type Trends = List<Trend> where it.size >= 1

test "a tide has a swing exactly when some two of its readings differ suddenly" (trends: Trends) {
  var last = Sample { at: noon - 360, temperature: 40.0 }
  var samples: List<Sample> = [last]
  for Trend { interval, count, rate } in trends {
    for _ in 0..count {
      last.at += interval
      last.temperature += Celsius.units(rate * interval)
      if last.at <= noon + 300 { samples.push(last) }
    }
  }

  is_due = samples.any(a => samples.any(b => {
    (minutes, hundredths) = (b.at - a.at, (b.temperature - a.temperature).units.abs())
    10 <= minutes <= 70 and hundredths >= 100 and 60 * hundredths >= 240 * minutes
  }))

  expect cycle_from(samples, noon).has_swing() == is_due
}

type Gap = Int where 1 <= it <= 36
type Quarters = Int where -6 <= it <= 6

// The minutes from each reading to the next, and the change in quarters of a degree.
type Changes = List<(Gap, Quarters)> where 1 <= it.size <= 9

test "an ebb has a sure swing exactly when two readings differ suddenly, less any half degree" (
  changes: Changes,
) {
  var last = Sample { at: noon - 360, temperature: 30.0 }
  var samples: List<Sample> = [last]
  for (gap, quarters) in changes {
    last.at += gap
    last.temperature += Celsius.units(25 * quarters)
    samples.push(last)
  }

  is_due = samples.any(a => samples.any(b => {
    (minutes, from, to) = (b.at - a.at, a.temperature.units, b.temperature.units)
    hundredths = (to - from).abs() - if from % 50 == 0 and to % 50 == 0 { 50 } else { 0 }
    10 <= minutes <= 70 and hundredths >= 100 and 60 * hundredths >= 240 * minutes
  }))

  expect cycle_from(samples, noon).has_sure_ebb_swing == is_due
}

test "two steps of 1 °C in half degrees make a sure swing, which counts only on the ebb" {
  (start, is_sure) = each((-120, true), (0, false))
  cycle =
    cycle_of(10, noon, since_low => Celsius.units(2800 + 10 * (since_low - start).clamp(0, 20)))
  expect cycle.has_swing() and cycle.has_sure_ebb_swing == is_sure
}

test "an ebb with no swing has no sure one, though a sure swing starts on it" {
  cycle = cycle_of(10, noon, since_low => match since_low {
    0 => 29.0
    10 => 30.0
    else => 28.5
  })

  expect cycle.flood_swing is not none and cycle.ebb_swing is none and not cycle.has_sure_ebb_swing
}

test "a swing is 1 °C, and more over a long interval" {
  expect is_sudden(1.0, 10) and not is_sudden(0.99, 10)
  expect is_sudden(2.4, 60) and not is_sudden(2.39, 60)
}

test "a calm night, or a partly logged day, doesn't show that the logger stayed wet" {
  expect not cycle_of(10, noon + 720, _ => 28.0).is_calm()
  expect not Cycle { ..cycle_of(10, noon, _ => 28.0), logged_minutes: 600 }.is_calm()
}

test "a swing is between readings 10 to 70 minutes apart" {
  (gap, count) = each((9, 0), (10, 1), (70, 1), (71, 0))
  first = Reading { period: Period { start: 0, end: 1 }, temperature: 28.0 }
  next = Reading { period: Period { start: gap, end: gap + 1 }, temperature: each(20.0, 36.0) }
  expect find_swings([first, next]).all.size == count
}

test "a calm low water counts from 09:00 until 17:00, with 11 hours of its tide logged" {
  (since_noon, is_daytime) = each((-181, false), (-180, true), (299, true), (300, false))
  logged_minutes = each(659, 660)
  cycle = Cycle { low_water: Turn { at: noon + since_noon, height: 0.0 }, logged_minutes }
  expect cycle.is_calm() == (is_daytime and logged_minutes == 660)
}
