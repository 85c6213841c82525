// Judges whether each reading was taken in water or in air.
part proofs/judge

import ./depth { Band, Depth }
import ./periods { Period }
import ./series { Celsius, Series }
import ./sightings { Sightings }
import ./swings { Cycle }
import ./tides { Metres, Tide, TideTable, Turn }

pub type Verdict = submerged | exposed | uncertain

pub data Judged { period: Period, temperature: Celsius, verdict: Verdict }

// The plot's own tide is the farm's table, later by `tide_delay` minutes.
pub data Judgment { depth: Depth, tide_delay: Int, readings: List<Judged> }

pub fn judge_all(logged: Series, seen: Sightings, table: TideTable) -> Judgment {
  // The plot's tide and its depth.
  claim result.tide_delay == sightings.tide_delay(seen.usable(table))
  claim follows_sightings(result.depth, seen, table)
  claim if result.depth is :dries(band) { may_dry_in(band, logged, seen, table) }
  claim if result.depth is :stays_wet(height) { may_stay_wet_to(height, logged, seen, table) }

  // The verdicts.
  claim is_judgment_of(result.readings, logged)
  claim if table.later_by(result.tide_delay) returns own_tide {
    makes_no_guess(result, own_tide) and follows_tide(result, logged, seen, own_tide)
  }

  claim no_sighted_minute_is_submerged(result.readings, seen)

  // A plot with no sightings goes by its swings alone, on the farm's table as it is.
  claim if seen.list.is_empty() { is_by_swings_alone(result, logged, table) }

  usable = seen.usable(table)
  tide_delay = sightings.tide_delay(usable)

  // A comparison would otherwise copy the table for every plot.
  own_tide = if tide_delay == 0 { table } else { table.later_by(tide_delay) }
  prove if table.later_by(tide_delay) returns later { identical(own_tide, later) }
  cycles = swings.cycles(logged, own_tide)
  inferred =
    table.mean_level().map(level => depth.find(cycles.values(), seen, usable, level)) else :unknown
  prove if inferred is :stays_wet(_) { tide_delay == 0 }
  proof if inferred is :stays_wet(height) {
    calm_cycles_are_tides(cycles.values(), logged, table, height)
  }

  readings = logged.readings.map(reading => {
    verdict = if own_tide.during(reading.period) is some(tide) {
      cycle = cycles.get(tide.low_water.at) else panic("this reading was logged in it")
      unless_seen(verdict_for(inferred, tide, cycle), reading.period, seen)
    } else {
      Verdict.uncertain
    }

    Judged { period: reading.period, temperature: reading.temperature, verdict }
  })

  Judgment { depth: inferred, tide_delay, readings }
}

// What an officer saw outweighs the tide table, but only so far as to leave a reading in doubt.
fn unless_seen(by_tide: Verdict, period: Period, seen: Sightings) -> Verdict {
  claim result
    == if by_tide is :submerged and any minute in period.start..period.end { seen.has(minute) } {
      Verdict.uncertain
    } else {
      by_tide
    }

  prove every own in seen.list {
    if own.period.start < period.end and period.start < own.period.end {
      seen.has(max(own.period.start, period.start))
    }
  }

  if by_tide is :submerged and seen.overlap(period) { :uncertain } else { by_tide }
}

// The tide table has to put the whole reading on one side of the water's edge, and what the logger
// felt on that tide mustn't contradict it.
fn verdict_for(plot: Depth, tide: Tide, cycle: Cycle) -> Verdict {
  claim (result is :submerged) == (is_covered(plot, tide) and not casts_doubt(cycle, plot, tide))
  claim (result is :exposed)
    == (plot is :dries(band) and tide.highest < band.bottom and not cycle.is_calm())

  wet_from = match plot {
    :dries(band) if tide.highest < band.bottom => {
      return if cycle.is_calm() { :uncertain } else { :exposed }
    }
    :dries(band) => band.top
    // With no water's edge to explain a swing, there's no telling which side of it was air.
    :stays_wet(_) if cycle.has_swing() => return :uncertain
    :stays_wet(height) => height
    :disputed | :unknown => return :uncertain
  }

  if tide.lowest >= wet_from and not may_be_in_air(tide, cycle, wet_from) {
    :submerged
  } else {
    :uncertain
  }
}

// Weather doesn't move the water's edge this far.
const beyond_weather: Metres = 0.5

// A swing may be the water's edge on that day, so the tide has to be above it. One in deep water
// suggests that the logger was lifted or has come loose, which puts the whole cycle in doubt.
fn may_be_in_air(tide: Tide, cycle: Cycle, wet_from: Metres) -> Bool {
  [cycle.ebb_swing, cycle.flood_swing].any(side => {
    side is some(swing)
      and (tide.highest <= swing.highest or swing.lowest > wet_from + beyond_weather)
  })
}

// --- The terms that claims use. None of this runs.

// Usable sightings give a plot its band, unless its logger disputes that.
spec fn follows_sightings(found: Depth, seen: Sightings, table: TideTable) -> Bool {
  if depth.sighted_band(seen.usable(table).map(estimate => estimate.height)) is some(band) {
    found is :disputed or found == :dries(band)
  } else {
    found is not :disputed
  }
}

// No plot is placed above mean sea level, where a wrong clock would have swapped air and water.
// Without a usable sighting, the low waters that should have dried it also have to bear that out.
spec fn may_dry_in(band: Band, logged: Series, seen: Sightings, table: TideTable) -> Bool {
  if band.middle() returns middle {
    (table.mean_level() is some(level) and middle <= level)
      and (if seen.usable(table).is_empty() {
        depth.is_shown_to_dry(swings.cycles(logged, table).values(), middle)
      })
  }
}

// A plot that was seen dry doesn't stay wet. Any other needs three well-logged tides, and isn't
// said to stay wet any lower than those fell.
spec fn may_stay_wet_to(height: Metres, logged: Series, seen: Sightings, table: TideTable) -> Bool {
  seen.list.is_empty()
    and table.turns.count(low => is_well_logged(low, logged, table) and low.height >= height) >= 3
    and any low in table.turns { is_well_logged(low, logged, table) and low.height == height }
}

// Readings that are at most 30 minutes apart logged 11 hours of this tide, including low water.
spec fn is_well_logged(low: Turn, logged: Series, table: TideTable) -> Bool {
  swings.closely_logged(logged, table, low.at) >= 11 * 60
    and swings.is_low_closely_logged(logged, table, low.at)
}

// Each logged reading has one verdict, and has kept its minutes and its temperature.
pub spec fn is_judgment_of(judged: [Judged], logged: Series) -> Bool {
  judged.size == logged.readings.size and every i, reading in logged.readings {
    judged[i].period == reading.period and judged[i].temperature == reading.temperature
  }
}

// A reading is uncertain unless the plot's depth is known, and so is its tide for every minute.
spec fn makes_no_guess(judgment: Judgment, own_tide: TideTable) -> Bool {
  every reading in judgment.readings {
    if judgment.depth is :disputed | :unknown or not own_tide.knows_all(reading.period) {
      reading.verdict is :uncertain
    }
  }
}

// Each other verdict comes from the plot's own tide during that reading, and the swings on that
// tide.
spec fn follows_tide(
  judgment: Judgment,
  logged: Series,
  seen: Sightings,
  own_tide: TideTable,
) -> Bool {
  every reading in judgment.readings {
    if own_tide.during(reading.period) is some(tide) {
      swings.cycles(logged, own_tide).get(tide.low_water.at) is some(cycle)
        and reading.verdict
          == unless_seen(verdict_for(judgment.depth, tide, cycle), reading.period, seen)
    }
  }
}

spec fn no_sighted_minute_is_submerged(readings: [Judged], seen: Sightings) -> Bool {
  every reading in readings {
    if reading.verdict is :submerged {
      every minute in reading.period.start..reading.period.end { not seen.has(minute) }
    }
  }
}

spec fn is_by_swings_alone(judgment: Judgment, logged: Series, table: TideTable) -> Bool {
  cycles = swings.cycles(logged, table)
  inferred = if table.mean_level() is some(level) {
    depth.infer(cycles.values(), level)
  } else {
    Depth.unknown
  }

  judgment.tide_delay == 0 and judgment.depth == inferred and every reading in judgment.readings {
    if table.during(reading.period) is some(tide) {
      cycles.get(tide.low_water.at) is some(cycle)
        and reading.verdict == verdict_for(inferred, tide, cycle)
    } else {
      reading.verdict is :uncertain
    }
  }
}

// The tide stayed at or above the highest that the logger could lie.
spec fn is_covered(plot: Depth, tide: Tide) -> Bool {
  match plot {
    :dries(band) => band.top <= tide.lowest
    :stays_wet(height) => height <= tide.lowest
    :disputed | :unknown => false
  }
}

spec fn casts_doubt(cycle: Cycle, plot: Depth, tide: Tide) -> Bool {
  any side in [cycle.ebb_swing, cycle.flood_swing] {
    side is some(swing)
      and not (plot is :dries(band)
        and swing.highest < tide.highest
        and swing.lowest.units <= band.top.units + 500)
  }
}
