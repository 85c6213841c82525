import ./periods { Minute, Periods }
import ./series { Sample }
import ./shore { Logger, Recording }
import ./sightings { Sighting }
import ./tides { Turn }

fn judge_unseen(logged: Series, table: TideTable) -> Judgment {
  judge_all(logged, Sightings.empty(), table)
}

// The minutes that were wrongly called submerged, wrongly called exposed, and left uncertain.
fn mistakes(judgment: Judgment, recording: Recording) -> (Int, Int, Int) {
  var uncertain = 0, wrongly_submerged = 0, wrongly_exposed = 0
  for Judged { period, verdict, .. } in judgment.readings {
    for minute in period.start..period.end {
      was_dry = recording.dry_minutes.has(minute)
      match verdict {
        :submerged => wrongly_submerged += Int(was_dry)
        :exposed => wrongly_exposed += Int(not was_dry)
        :uncertain => uncertain += 1
      }
    }
  }

  (wrongly_submerged, wrongly_exposed, uncertain)
}

test "on a simulated shore, verdicts match where the logger really was" {
  // The water's edge can pass four times a day, and each time puts about two hourly readings in
  // doubt, which is a third of the day.
  (interval, most_uncertain_percent) = each((1, 10), (10, 12), (30, 20), (60, 35))
  height = each(-1.0, 0.45, 1.0, 1.8)
  recording = Logger { height, interval, seed: each(3, 4) }.record()
  (wrongly_submerged, wrongly_exposed, uncertain) =
    mistakes(judge_unseen(recording.series, shore.tide_table(30)), recording)

  // That's one minute in a thousand.
  expect wrongly_submerged <= 43
  expect wrongly_exposed <= 43
  if interval > 30 and recording.dry_minutes.is_empty() {
    expect uncertain == 30 * shore.day
  } else {
    expect uncertain * 100 <= most_uncertain_percent * 30 * shore.day
  }
}

test "no reading is submerged while its plot is said to be dry, or exposed while it isn't" {
  table = shore.tide_table(10)
  logger = Logger { height: each(0.6, 1.0, 1.8), interval: each(7, 30, 60), days: 10 }
  judgment = judge_unseen(logger.record().series, table)
  :dries(band) = judgment.depth else panic("no drying was found")
  days = Period { start: shore.first_minute, end: shore.first_minute + 11 * shore.day }
  dry = table.times_below(band.middle(), days)
  for Judged { period, verdict, .. } in judgment.readings {
    if verdict is :submerged { expect dry.minutes_in(period) == 0 }
    if verdict is :exposed { expect dry.minutes_in(period) == period.minutes() }
  }
}

test "readings that the tide table doesn't cover are uncertain" {
  readings = judge_unseen(Logger { height: 1.0 }.record().series, shore.tide_table(9)).readings
  late = readings.filter(reading => reading.period.start >= shore.first_minute + 10 * shore.day)
  expect late.size == 20 * 144 and late.all(reading => reading.verdict is :uncertain)
}

test "an hour on a boat at high water isn't taken for hot water" {
  lifted = Period { start: shore.first_minute + 960, end: shore.first_minute + 1020 }
  samples = Logger { height: each(-1.0, 1.0) }.record().series.readings.map(reading => {
    at = reading.period.start
    Sample { at, temperature: if lifted.has(at) { 39.0 } else { reading.temperature } }
  })

  readings = judge_unseen(Series.of(samples), shore.tide_table(30)).readings
  expect readings.count(reading => reading.temperature == 39.0 and reading.verdict is :uncertain)
    == 6
}

// The simulated water never passes 33.5 °C, so anything hotter is air.
fn has_hot_air_as_water(logged: Series) -> Bool {
  expect logged.readings.any(reading => reading.temperature > 33.5)
  readings = judge_unseen(logged, shore.tide_table(30)).readings
  readings.any(reading => reading.temperature > 33.5 and reading.verdict is :submerged)
}

fn with_wrong_clock(logger: Logger, hours_out: Int) -> Series {
  Series.of(logger.record().series.readings.map(reading => {
    Sample { at: reading.period.start + 60 * hours_out, temperature: reading.temperature }
  }))
}

test "hot air isn't taken for water when a logger's clock is wrong" {
  logger = Logger { height: each(0.6, 1.0, 1.8) }
  expect not has_hot_air_as_water(with_wrong_clock(logger, each(-3, -1, 1, 3, 6, 12)))
}

test "nor when Swahili time puts a high plot only just above mean sea level" {
  logger = Logger { height: 1.95, interval: each(10, 30) }
  expect not has_hot_air_as_water(with_wrong_clock(logger, each(-6, 6)))
}

test "hot air isn't taken for water when a logger is moved up the shore" {
  days = each(10, 20, 27)
  before_move = Period { start: shore.first_minute, end: shore.first_minute + days * shore.day }
  higher = Logger { height: each(1.0, 1.8) }.record().series.without(Periods.of(before_move))
  expect not has_hot_air_as_water(
    Logger { height: each(-1.0, 0.6), days }.record().series.merged(higher)
  )
}

test "a simulated plot that dries isn't said to stay wet there, however mild the air" {
  logger = Logger {
    height: each(0.6, 1.0, 1.8),
    interval: each(5, 10, 15, 30, 40, 60),
    noon_air: each(31.0, 34.0, 37.0),
    lag: each(4.0, 15.0),
  }

  judgment = judge_unseen(logger.record().series, shore.tide_table(30))
  expect not (judgment.depth is :stays_wet(height) and F64(height.units) / 1000.0 < logger.height)
}

type Interval = Int where 1 <= it <= 60
type LowWater = Int where 1 <= it <= 5

// One day's tide, from 06:00 to 18:00, and how it was logged. Its low water is in decimetres.
data NoonTide { low: LowWater, interval: Interval, has_swing: Bool }

fn noon_of(day: Int) -> Minute { shore.first_minute + day * shore.day + 720 }

fn table_of(days: [NoonTide]) -> TideTable {
  var turns = List<Turn>()
  for day, tide in days {
    turns.push(Turn { at: noon_of(day) - 360, height: 3.9 })
    turns.push(Turn { at: noon_of(day), height: Metres.units(100 * tide.low) })
    turns.push(Turn { at: noon_of(day) + 360, height: 3.9 })
    turns.push(Turn { at: noon_of(day) + 720, height: 0.3 })
  }

  TideTable.empty().updated(turns)
}

// A swing comes only on the flood, so that it doesn't locate the plot.
fn NoonTide.samples(self, day: Int) -> List<Sample> {
  var samples = List<Sample>()
  for since_low in -360..360 by @interval {
    temperature: Celsius = if @has_swing and since_low >= 180 { 25.0 } else { 28.5 }
    samples.push(Sample { at: noon_of(day) + since_low, temperature })
  }

  samples
}

fn depth_from_daily_files(days: [NoonTide]) -> Depth {
  var logged = Series.empty()
  for day, tide in days { logged = logged.merged(Series.of(tide.samples(day))) }
  judge_unseen(logged, table_of(days)).depth
}

fn depth_from_one_file(days: [NoonTide]) -> Depth {
  var samples = List<Sample>()
  for day, tide in days { samples.append(tide.samples(day)) }
  judge_unseen(Series.of(samples), table_of(days)).depth
}

type NoonTides = List<NoonTide> where 1 <= it.size <= 12

test "a plot stays wet only on the word of three calm tides of half-hourly readings or faster" (
  days: NoonTides,
) {
  evidence = days.filter(tide => tide.interval <= 30 and not tide.has_swing)
  lows = evidence.map(tide => Metres.units(100 * tide.low))
  for found in [depth_from_daily_files(days), depth_from_one_file(days)] {
    if found is :stays_wet(height) {
      expect lows.has(height) and lows.count(low => low >= height) >= 3
    } else {
      expect found == :unknown
    }
  }
}

test "three such tides are enough, and slower calm ones count neither way" (days: NoonTides) {
  calm = days.map(tide => NoonTide { ..tide, has_swing: false })
  lows = calm.filter(tide => tide.interval <= 30).map(tide => Metres.units(100 * tide.low)).sorted()
  expect depth_from_daily_files(calm) == if lows.size >= 3 { :stays_wet(lows[0]) } else { :unknown }

  heard = days.filter(tide => tide.interval <= 30 or tide.has_swing)
  expect depth_from_daily_files(days) == depth_from_daily_files(heard)
}

test "a swing counts against staying wet, however slow its logger" {
  calm = List.filled(3, NoonTide { low: 3, interval: 30, has_swing: false })
  swung = NoonTide { low: 4, interval: each(1..=60), has_swing: true }
  expect depth_from_daily_files(calm + List.filled(2, swung)) == :stays_wet(0.3)
  expect depth_from_daily_files(calm + List.filled(3, swung)) == :unknown
}

test "a tide is evidence from 11 hours of frequent readings, whatever logged the rest" {
  days = List.filled(3, NoonTide { low: 3, interval: 30, has_swing: false })
  (frequent_readings, expected) = each((22, Depth.stays_wet(0.3)), (21, Depth.unknown))
  samples = days[0].samples(0) + days[1].samples(1) + days[2].samples(2)[..frequent_readings]
  swapped_at = noon_of(2) - 360 + 30 * frequent_readings
  hourly = [swapped_at, swapped_at + 60].map(at => Sample { at, temperature: 28.5 })
  logged = Series.of(samples)
  expect judge_unseen(logged, table_of(days)).depth == expected
  expect judge_unseen(logged.merged(Series.of(hourly)), table_of(days)).depth == expected
}

test "a half-hourly logger may miss two readings in a tide" {
  days = List.filled(3, NoonTide { low: 3, interval: 30, has_swing: false })
  samples = days[0].samples(0) + days[1].samples(1) + days[2].samples(2)
  kept = samples.filter(sample => (sample.at - noon_of(2)).abs() != 120)
  expect judge_unseen(Series.of(kept), table_of(days)).depth == :stays_wet(0.3)
}

type NearLow = Int where -25 <= it <= 5
type Outage = Int where 0 <= it <= 30

// Each day's low water, when its logger stopped, and for how many minutes.
type StoppedDays = List<(LowWater, NearLow, Outage)> where 1 <= it.size <= 12

test "a calm tide counts if its low water was logged, and otherwise neither way" (
  stopped: StoppedDays,
) {
  interval = each(1, 7, 30)
  days = stopped.map(((low, _, _)) => NoonTide { low, interval, has_swing: false })
  var samples = List<Sample>()
  for day, (_, since_low, minutes) in stopped {
    off = noon_of(day) + since_low
    samples.append(days[day].samples(day).filter(sample => not (off <= sample.at < off + minutes)))
  }

  (logged, table) = (Series.of(samples), table_of(days))
  noon_lows = table.turns.filter(turn => (turn.at - noon_of(0)) % shore.day == 0)
  seen = noon_lows.filter(low => logged.readings.any(reading => reading.period.has(low.at)))
  heights = seen.map(low => low.height).sorted()
  expect judge_unseen(logged, table).depth
    == if heights.size >= 3 { :stays_wet(heights[0]) } else { :unknown }
}

test "it isn't enough for a slow reading to cover low water" {
  days = List.filled(3, NoonTide { low: 3, interval: 30, has_swing: false })
  (since_low, expected) = each(
    (-60, Depth.stays_wet(0.3)),
    (-30, Depth.unknown),
    (0, Depth.unknown),
    (30, Depth.stays_wet(0.3)),
  )
  slow_at = noon_of(2) + since_low
  samples = days[0].samples(0) + days[1].samples(1) + days[2].samples(2)
  fast = Series.of(samples.filter(sample => sample.at != slow_at + 30))
  hourly = Series.of([slow_at, slow_at + 60].map(at => Sample { at, temperature: 28.5 }))
  expect judge_unseen(fast.merged(hourly), table_of(days)).depth == expected
}

test "a slow stretch of a half-hourly file isn't evidence" {
  fast = List.filled(2, NoonTide { low: 3, interval: 30, has_swing: false })
  slow = NoonTide { low: 3, interval: each(31..=60), has_swing: false }
  expect depth_from_one_file(fast + [slow]) == :unknown
}

test "nor is an uneven one, whose readings each stand for 30 minutes" {
  days = List.filled(3, NoonTide { low: 3, interval: 30, has_swing: false })

  // These are 31, 31 and 33 minutes apart, over and over.
  uneven =
    List.filled_by(22, i => Sample { at: noon_of(2) - 360 + 31 * i + i / 3 * 2, temperature: 28.5 })
  logged = Series.of(days[0].samples(0) + days[1].samples(1) + uneven)
  expect logged.readings.all(reading => reading.period.minutes() == 30)
  expect judge_unseen(logged, table_of(days)).depth == :unknown
}

test "a close pair on each tide doesn't make an hourly record into evidence" {
  days = List.filled(3, NoonTide { low: 3, interval: 60, has_swing: false })
  gap = each(1, 30)
  var samples = List<Sample>()
  for day, tide in days {
    samples.append(tide.samples(day))
    samples.push(Sample { at: noon_of(day) + gap, temperature: 28.5 })
  }

  expect judge_unseen(Series.of(samples), table_of(days)).depth == :unknown
}

type BeforeLow = Int where 10 <= it <= 180
type VisitDay = Int where 0 <= it <= 12
type VisitDays = List<VisitDay> where it.size <= 3

test "a plot that never dries isn't said to, if its logger is lifted on under a quarter of days" (
  visits: VisitDays,
  before_low: BeforeLow,
  interval: Interval,
  low: LowWater,
  is_pool: Bool,
) {
  days = List.filled(13, NoonTide { low, interval, has_swing: false })
  var samples = List<Sample>()
  for day in 0..days.size {
    for since_low in -360..360 by interval {
      // A pool is cut off, and warms by 1.2 °C an hour until the flood cools it. A visit is at the
      // start of that time, or for a deep plot lasts through it.
      since_cut_off = since_low + before_low
      is_cut_off = 0 <= since_cut_off < 2 * before_low
      water = 2850 + if is_pool and is_cut_off { 2 * since_cut_off } else { 0 }
      is_lifted = visits.has(day) and is_cut_off and (not is_pool or since_cut_off < interval)
      temperature = Celsius.units(if is_lifted { water + 400 } else { water })
      samples.push(Sample { at: noon_of(day) + since_low, temperature })
    }
  }

  expect judge_unseen(Series.of(samples), table_of(days)).depth is not :dries(_)
}

// In thousandths of a degree. A swing takes 40 a minute.
type SlowRate = Int where 15 <= it < 40
type Resting = Int where 28_000 <= it < 28_500
type WarmingMinutes = Int where 60 <= it <= 300

test "water that changes too slowly to swing isn't taken for air, if it's read in half degrees" (
  rate: SlowRate,
  resting: Resting,
  warming: WarmingMinutes,
  interval: Interval,
  low: LowWater,
) {
  days = List.filled(4, NoonTide { low, interval, has_swing: false })
  var samples = List<Sample>()
  for day in 0..days.size {
    for since_low in -360..360 by interval {
      exact = resting + rate * max(warming - since_low.abs(), 0)
      temperature = Celsius.units(50 * ((exact + 250) / 500))
      samples.push(Sample { at: noon_of(day) + since_low, temperature })
    }
  }

  expect judge_unseen(Series.of(samples), table_of(days)).depth is not :dries(_)
}

type Offset = Int where -70 <= it <= 70

test "neither side of a jump in deep water is submerged, wherever a tide or the table ends" (
  interval: Interval,
  since_high: Offset,
  knows_before: Bool,
  knows_after: Bool,
  plot_dries: Bool,
) {
  // Three days give the plot a depth, and it jumps near a high water on the sixth.
  earlier = Logger { height: if plot_dries { 1.0 } else { -1.0 }, days: 3 }.record().series
  high = noon_of(5)
  var turns: List<Turn> = [Turn { at: high, height: 3.9 }]
  if knows_before { turns.push(Turn { at: high - 360, height: 0.3 }) }
  if knows_after { turns.push(Turn { at: high + 360, height: 0.3 }) }

  run = Series.of(List.filled_by(21, i => {
    Sample {
      at: high + since_high + (i - 10) * interval,
      temperature: if i < 10 { 28.5 } else { 39.0 },
    }
  }))

  judgment = judge_unseen(earlier.merged(run), shore.tide_table(3).updated(turns))
  expect judgment.depth is not :unknown
  either_side = judgment.readings[earlier.readings.size..][9..11]
  expect either_side.all(reading => reading.verdict is :uncertain)
}

const noon_low = Turn { at: 540, height: 0.3 }
const drying_plot = Depth.dries(Band { bottom: 0.9, top: 1.1 })

fn ebb(lowest: Metres, highest: Metres) -> Tide {
  Tide { lowest, highest, is_rising: false, low_water: noon_low }
}

test "a reading has to be wholly on one side of the band" {
  cycle = Cycle { low_water: noon_low }
  expect verdict_for(drying_plot, ebb(1.1, 1.2), cycle) == :submerged
  expect verdict_for(drying_plot, ebb(1.099, 1.2), cycle) == :uncertain
  expect verdict_for(drying_plot, ebb(0.8, 0.9), cycle) == :uncertain
  expect verdict_for(drying_plot, ebb(0.8, 0.899), cycle) == :exposed
  expect verdict_for(:stays_wet(0.5), ebb(0.5, 0.6), cycle) == :submerged
  expect verdict_for(:stays_wet(0.5), ebb(0.3, 0.4), cycle) == :uncertain
  expect verdict_for(:unknown, ebb(3.9, 4.0), cycle) == :uncertain
}

test "a reading is uncertain if the logger contradicts the tide table" {
  calm = Cycle { low_water: noon_low, logged_minutes: 745 }
  expect verdict_for(drying_plot, ebb(0.3, 0.4), calm) == :uncertain

  dried_early = Cycle { ..calm, ebb_swing: ebb(1.3, 1.4) }
  expect verdict_for(drying_plot, ebb(1.4, 1.5), dried_early) == :submerged
  expect verdict_for(drying_plot, ebb(1.3, 1.4), dried_early) == :uncertain
  expect verdict_for(drying_plot, ebb(0.3, 0.4), dried_early) == :exposed
  expect verdict_for(:stays_wet(1.5), ebb(3.0, 3.1), dried_early) == :uncertain
}

// What an officer would note on this day, when spring tides dry the logger around noon.
fn seen_on(day: Int, recording: Recording) -> Sightings {
  dry = recording.dry_minutes.keys().filter(minute => (minute - noon_of(day)).abs() < 330)
  period = Period { start: dry[0], end: dry[dry.size - 1] + 1 }
  Sightings.empty().including(Sighting { id: "1", period })
}

test "on a simulated shore whose tide is early or late, one sighting puts the verdicts right" {
  (interval, most_uncertain_percent) = each((10, 12), (60, 35))
  tide_delay = each(-30, 0, 30, 90)
  recording =
    Logger { height: each(0.6, 1.0, 1.8), interval, tide_delay, seed: each(3, 4) }.record()
  judgment = judge_all(recording.series, seen_on(1, recording), shore.tide_table(30))
  expect (judgment.tide_delay - tide_delay).abs() <= 5
  (wrongly_submerged, wrongly_exposed, uncertain) = mistakes(judgment, recording)

  // That's two minutes in a thousand, since one sighting has that day's weather in it.
  expect wrongly_submerged <= 86
  expect wrongly_exposed <= 86
  expect uncertain * 100 <= most_uncertain_percent * 30 * shore.day
}

test "a sighting is disputed by a logger whose clock is three or six hours out" {
  logger = Logger { height: each(0.6, 1.0, 1.8), interval: each(10, 60) }
  logged = with_wrong_clock(logger, each(-6, -3, 3, 6))
  judgment = judge_all(logged, seen_on(1, logger.record()), shore.tide_table(30))
  expect judgment.depth == :disputed
  expect judgment.readings.all(reading => reading.verdict is :uncertain)
}
