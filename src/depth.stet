// Infers how high a plot's logger lies, from where the tide stood when an officer saw the water's
// edge pass it, or else when its temperature swung.
part proofs/depth

import ./sightings { Estimate, Sightings }
import ./swings { Cycle }
import ./tides { Metres, Tide }

// Heights are those of the tide table.
pub type Depth =
  // The logger is somewhere in this band.
  | dries(Band)
  // It hasn't been located, but it stayed under water on tides that fell as low as this.
  | stays_wet(Metres)
  // Its logger contradicts its sightings, so its depth is unknown.
  | disputed
  | unknown

pub data Band { bottom: Metres, top: Metres } where bottom <= top

pub fn Band.middle(self) -> Metres { (@bottom + @top).div(2, :half_even) }

// Goes by the usable sightings if there are any, and otherwise by the swings.
pub fn find(cycles: [Cycle], seen: Sightings, usable: [Estimate], mean_sea_level: Metres) -> Depth {
  require every estimate in usable { estimate.height <= mean_sea_level }
  claim if result is :dries(band) and band.middle() returns middle { middle <= mean_sea_level }
  claim if sighted_band(usable.map(estimate => estimate.height)) is some(band) {
    result is :disputed or result == :dries(band)
  } else {
    result is not :disputed
  }

  claim if seen.list.is_empty() and usable.is_empty() { result == infer(cycles, mean_sea_level) }

  claim if usable.is_empty() and result is :dries(band) and band.middle() returns middle {
    is_shown_to_dry(cycles, middle)
  }

  claim if result is :stays_wet(height) { seen.list.is_empty() and is_shown_wet(cycles, height) }

  if sighted_band(usable.map(estimate => estimate.height)) is some(band) {
    return if swings_dispute(cycles, band) { :disputed } else { :dries(band) }
  }

  inferred = infer(cycles, mean_sea_level)
  if inferred is :stays_wet(_) and not seen.list.is_empty() { :unknown } else { inferred }
}

// Wind and waves move the water's edge from where the table puts it, usually by less than this.
const margin: Metres = 0.10

// Takes the heights of a plot's usable sightings, and returns none if it has none.
pub fn sighted_band(heights: [Metres]) -> Band? {
  claim (result is none) == heights.is_empty()

  // It reaches 10 cm beyond them each way, and no further.
  claim if result is some(band) {
    (every height in heights {
      band.bottom.units + 100 <= height.units <= band.top.units - 100
    })
      and (any height in heights { height.units == band.bottom.units + 100 })
      and (any height in heights { height.units == band.top.units - 100 })
  }

  Band { bottom: (try heights.min()) - margin, top: (try heights.max()) + margin }
}

// A swing agrees with a height if it's this close to it.
const agreement: Metres = 0.25

// Whether the logger puts the water's edge somewhere else, as it does when its clock is wrong.
fn swings_dispute(cycles: [Cycle], band: Band) -> Bool {
  all = swings_of(cycles)
  far = all.count(swing => {
    swing.highest < band.bottom - agreement or swing.lowest > band.top + agreement
  })

  all.size >= 4 and 2 * far > all.size
}

// Goes by the swings alone.
pub fn infer(cycles: [Cycle], mean_sea_level: Metres) -> Depth {
  claim if result is :dries(band) { band.middle() <= mean_sea_level }
  claim if result is :dries(band) { is_shown_to_dry(cycles, band.middle()) }
  claim if result is :stays_wet(height) { is_shown_wet(cycles, height) }

  if swung_band(cycles) is some(band) {
    match check_low_waters(cycles, band.middle()) {
      // No crop is dry for most of the day. A clock that's six hours out, as in Swahili time, makes
      // it look that way, by swapping high water for low and so air for water.
      :dried if band.middle() > mean_sea_level => return :unknown
      :dried => return :dries(band)
      :too_few_ebbs_swung => return :unknown
      :mostly_calm => {}
    }
  }

  if lowest_wet_tide(cycles) is some(height) { :stays_wet(height) } else { :unknown }
}

// Where the swings put the water's edge, if they agree.
fn swung_band(cycles: [Cycle]) -> Band? {
  all = swings_of(cycles)
  best = try most_crossed(all)
  if not swings_agree(all, best.middle()) { return none }

  // A slow logger misses small swings at the water's edge, and so seems lower than it is.
  resolution = all.sum(swing => swing.highest - swing.lowest).div(all.size, :half_even)
  Band { bottom: best.bottom - margin, top: best.top + margin + resolution.div(4, :half_even) }
}

fn swings_of(cycles: [Cycle]) -> List<Tide> {
  cycles.filter_map(cycle => cycle.ebb_swing) + cycles.filter_map(cycle => cycle.flood_swing)
}

// Each swing is a vote for the heights that the tide passed meanwhile. Returns the band that holds
// all the winners. An average would come out too low, because where the air is as warm as the sea,
// the first swing may come long after the water has left.
fn most_crossed(swings: [Tide]) -> Band? {
  starts = swings.map(swing => swing.lowest).sorted()
  ends = swings.map(swing => swing.highest).sorted()
  var best: Band? = none, most_votes = 0
  for index, start in starts {
    ended = ends.partition_point(end => end < start)
    votes = index + 1 - ended
    if votes < most_votes { continue }
    bottom = if votes == most_votes and best is some(tied) { tied.bottom } else { start }
    best = Band { bottom, top: ends[ended] }
    most_votes = votes
  }

  best
}

// Most swings have to be near this height, with two on each side of low water. Those on the flood
// aren't enough, because a flood can cool a warm pool that never dried.
fn swings_agree(swings: [Tide], height: Metres) -> Bool {
  near = swings.filter(swing => swing.lowest - agreement <= height <= swing.highest + agreement)
  on_floods = near.count(swing => swing.is_rising)
  on_floods >= 2 and near.size - on_floods >= 2 and 2 * near.size > swings.size
}

// What happened at the low waters that should have dried a plot.
type LowWaters =
  | dried
  // The swings had another cause, such as an officer who lifts the logger out on each visit.
  | mostly_calm
  // A pool that each flood cools is never calm, so only its ebbs can show that it doesn't dry.
  | too_few_ebbs_swung

fn check_low_waters(cycles: [Cycle], height: Metres) -> LowWaters {
  claim (result is :dried) == is_shown_to_dry(cycles, height)
  claim (result is :mostly_calm) == is_mostly_calm(cycles, height)

  lows = cycles.filter(cycle => cycle.would_show_drying() and cycle.low_water.height < height)
  if 2 * lows.count(cycle => cycle.is_calm()) > lows.size { return :mostly_calm }
  if 4 * lows.count(cycle => cycle.has_sure_ebb_swing) < lows.size { return :too_few_ebbs_swung }
  :dried
}

// One overcast day can hide a drying, so a calm low water counts only if the next two above it were
// calm too, and so were most of the rest above it.
fn lowest_wet_tide(cycles: [Cycle]) -> Metres? {
  claim if result is some(height) { is_shown_wet(cycles, height) }

  lows =
    cycles.filter(cycle => cycle.bears_on_staying_wet()).sorted_by(cycle => cycle.low_water.height)
  var lowest: Metres? = none, calm = 0, calm_in_a_row = 0
  for index, cycle in reverse lows {
    invariant calm_in_a_row <= calm
      and calm == lows[index..].count(low => is_calm_and_closely_logged(low))
    invariant if lowest is some(height) { is_shown_wet(lows, height) }

    if not cycle.is_calm() {
      calm_in_a_row = 0
      continue
    }

    calm += 1
    calm_in_a_row += 1
    if calm_in_a_row >= 3 and 2 * calm > lows.size - index {
      proof lowest_of_three_is_shown_wet(lows, index)
      lowest = cycle.low_water.height
    }
  }

  proof if lowest is some(height) { evidence_is_in_cycles(cycles, lows, height) }
  lowest
}

// --- The terms that claims use. None of this runs.

// Of the low waters that should have dried a logger at this height, at most half had no swing, and
// at least a quarter had one on the ebb, even allowing for half degrees.
pub spec fn is_shown_to_dry(cycles: [Cycle], height: Metres) -> Bool {
  due = cycles.filter(cycle => is_due_to_dry(cycle, height))
  not is_mostly_calm(cycles, height)
    and 4 * due.count(cycle => cycle.has_sure_ebb_swing) >= due.size
}

spec fn is_mostly_calm(cycles: [Cycle], height: Metres) -> Bool {
  due = cycles.filter(cycle => is_due_to_dry(cycle, height))
  2 * due.count(cycle => cycle.ebb_swing is none and cycle.flood_swing is none) > due.size
}

// Its low water was from 09:00 to 17:00 and below this height, and 11 hours of it were logged.
spec fn is_due_to_dry(cycle: Cycle, height: Metres) -> Bool {
  9 * 60 <= (cycle.low_water.at + 180).floor_mod(24 * 60) < 17 * 60
    and cycle.low_water.height < height
    and cycle.logged_minutes >= 11 * 60
}

// Three calm and closely logged low waters were this high or higher, and one was exactly this high.
pub spec fn is_shown_wet(cycles: [Cycle], height: Metres) -> Bool {
  cycles.count(cycle => is_calm_and_closely_logged(cycle) and cycle.low_water.height >= height) >= 3
    and any cycle in cycles {
      is_calm_and_closely_logged(cycle) and cycle.low_water.height == height
    }
}

// Its low water was from 09:00 to 17:00, and frequent readings logged 11 hours of it with no swing,
// including the minute of low water.
pub spec fn is_calm_and_closely_logged(cycle: Cycle) -> Bool {
  9 * 60 <= (cycle.low_water.at + 180).floor_mod(24 * 60) < 17 * 60
    and cycle.frequent_minutes >= 11 * 60
    and cycle.saw_low_water
    and cycle.ebb_swing is none
    and cycle.flood_swing is none
}
