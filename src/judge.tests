import ./depth { Band }
import ./series { Sample }
import ./shore { Logger }
import ./tides { Turn }

test "on a simulated shore, verdicts match where the logger really was" {
  // The water's edge can pass four times a day, and each time puts about two hourly readings in
  // doubt, which is a third of the day.
  (interval, most_uncertain_percent) = each((1, 10), (10, 12), (30, 20), (60, 35))
  recording = Logger { height: each(-1.0, 0.45, 1.0, 1.8), interval, seed: each(3, 4) }.record()
  var uncertain = 0, wrongly_submerged = 0, wrongly_exposed = 0
  for Judged { period, verdict, .. } in judge_all(recording.series, shore.tide_table(30)).readings {
    for minute in period.start..period.end {
      was_dry = recording.dry_minutes.has(minute)
      match verdict {
        :submerged => wrongly_submerged += Int(was_dry)
        :exposed => wrongly_exposed += Int(not was_dry)
        :uncertain => uncertain += 1
      }
    }
  }

  // That's one minute in a thousand.
  expect wrongly_submerged <= 43
  expect wrongly_exposed <= 43
  expect uncertain * 100 <= most_uncertain_percent * 30 * shore.day
}

test "readings that the tide table doesn't cover are uncertain" {
  readings = judge_all(Logger { height: 1.0 }.record().series, shore.tide_table(9)).readings
  late = readings.filter(reading => reading.period.start >= shore.first_minute + 10 * shore.day)
  expect late.size == 20 * 144 and late.all(reading => reading.verdict is :uncertain)
}

test "an hour on a boat at high water isn't taken for hot water" {
  lifted = Period { start: shore.first_minute + 960, end: shore.first_minute + 1020 }
  samples = Logger { height: each(-1.0, 1.0) }.record().series.readings.map(reading => {
    at = reading.period.start
    Sample { at, temperature: if lifted.has(at) { 39.0 } else { reading.temperature } }
  })

  readings = judge_all(Series.of(samples), shore.tide_table(30)).readings
  expect readings.count(reading => reading.temperature == 39.0 and reading.verdict is :uncertain)
    == 6
}

// The simulated water never passes 33.5 °C, so anything hotter is air.
fn has_hot_air_as_water(logged: Series) -> Bool {
  expect logged.readings.any(reading => reading.temperature > 33.5)
  readings = judge_all(logged, shore.tide_table(30)).readings
  readings.any(reading => reading.temperature > 33.5 and reading.verdict is :submerged)
}

test "hot air isn't taken for water when a logger's clock is wrong" {
  hours_out = each(-3, -1, 1, 3, 6, 12)
  samples = Logger { height: each(0.6, 1.0, 1.8) }.record().series.readings.map(reading => {
    Sample { at: reading.period.start + 60 * hours_out, temperature: reading.temperature }
  })

  expect not has_hot_air_as_water(Series.of(samples))
}

test "hot air isn't taken for water when a logger is moved up the shore" {
  days = each(10, 20, 27)
  before_move = Period { start: shore.first_minute, end: shore.first_minute + days * shore.day }
  higher = Logger { height: each(1.0, 1.8) }.record().series.without(before_move)
  expect not has_hot_air_as_water(
    Logger { height: each(-1.0, 0.6), days }.record().series.merged(higher)
  )
}

const noon_low = Turn { at: 540, height: 0.3 }
const drying_plot = Depth.dries(Band { bottom: 0.9, top: 1.1 })

fn ebb(lowest: Metres, highest: Metres) -> Tide {
  Tide { lowest, highest, is_rising: false, low_water: noon_low }
}

test "a reading has to be wholly on one side of the band" {
  cycle = Cycle { low_water: noon_low }
  expect verdict_for(drying_plot, ebb(1.1, 1.2), cycle) == :submerged
  expect verdict_for(drying_plot, ebb(1.099, 1.2), cycle) == :uncertain
  expect verdict_for(drying_plot, ebb(0.8, 0.9), cycle) == :uncertain
  expect verdict_for(drying_plot, ebb(0.8, 0.899), cycle) == :exposed
  expect verdict_for(:stays_wet(0.5), ebb(0.5, 0.6), cycle) == :submerged
  expect verdict_for(:stays_wet(0.5), ebb(0.3, 0.4), cycle) == :uncertain
  expect verdict_for(:unknown, ebb(3.9, 4.0), cycle) == :uncertain
}

test "a reading is uncertain if the logger contradicts the tide table" {
  calm = Cycle { low_water: noon_low, logged_minutes: 745 }
  expect verdict_for(drying_plot, ebb(0.3, 0.4), calm) == :uncertain

  dried_early = Cycle { ..calm, ebb_swing: ebb(1.3, 1.4) }
  expect verdict_for(drying_plot, ebb(1.4, 1.5), dried_early) == :submerged
  expect verdict_for(drying_plot, ebb(1.3, 1.4), dried_early) == :uncertain
  expect verdict_for(drying_plot, ebb(0.3, 0.4), dried_early) == :exposed
  expect verdict_for(:stays_wet(1.5), ebb(3.0, 3.1), dried_early) == :uncertain
}
