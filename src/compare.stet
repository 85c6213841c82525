// Ranks plots by the heat that they endured while all of their loggers were recording.
part proofs/compare

import ./heat { Heat }
import ./judge
import ./laws
import ./periods { count_minutes, Period, Periods }
import ./series { Celsius, Series }
import ./sightings { Sightings }
import ./tides { TideTable }

// `heats` and `ranks` are in the order that the plots were given.
pub data Comparison { shared: Periods, heats: List<Heat>, ranks: List<Int?> }

// `seen` has each plot's sightings.
pub fn compare(
  plots: [Series],
  seen: [Sightings],
  table: TideTable,
  window: Period,
  hot_above: Celsius,
) -> Comparison {
  require seen.size == plots.size

  // The shared time is just those minutes of the window that every plot logged.
  claim every minute: Int {
    result.shared.has(minute)
      == (window.start <= minute < window.end and every plot in plots { plot.logs(minute) })
  }

  // Each plot's figures are for that time, and its rank comes from those figures alone.
  claim result.heats.size == plots.size and result.ranks.size == plots.size
  claim every i, plot in plots {
    result.heats[i]
      == heat.tally(judge.judge_all(plot, seen[i], table).readings, result.shared, hot_above)
  }

  claim every i, endured in result.heats { result.ranks[i] == rank_among(endured, result.heats) }

  // Of two plots that have ranks, the cooler one is ahead.
  claim every i, a in result.heats {
    every j, b in result.heats {
      if result.ranks[i] is some(a_rank) and result.ranks[j] is some(b_rank) {
        (a_rank < b_rank) == is_ahead(a, b)
      }
    }
  }

  // No plot is judged on more time than another, or on less.
  claim every endured in result.heats {
    endured.submerged + endured.exposed + endured.uncertain
      == count_minutes(window.start, window.end, minute => result.shared.has(minute))
  }

  shared = all_recording(plots, window)
  heats = List.filled_by(plots.size, i => {
    readings = judge.judge_all(plots[i], seen[i], table).readings
    proof laws.each_logged_minute_counts_once(plots[i], readings, shared, window)
    heat.tally(readings, shared, hot_above)
  })

  proof ranks_follow_heat(heats)
  Comparison { shared, heats, ranks: heats.map(own => rank_among(own, heats)) }
}

fn all_recording(plots: [Series], window: Period) -> Periods {
  claim every minute: Int {
    result.has(minute)
      == (window.start <= minute < window.end and every plot in plots { plot.logs(minute) })
  }

  var shared = Periods.of(window)
  for plot in plots { shared = shared.intersection(plot.recording()) }
  shared
}

// The coolest is 1, and plots that tie share a rank.
fn rank_among(own: Heat, all: [Heat]) -> Int? {
  claim (result is none) == (own.submerged <= 0 or 2 * own.uncertain > own.submerged + own.exposed)
  claim if result is some(rank) { rank == 1 + all.count(other => is_ahead(other, own)) }

  if not can_be_ranked(own) { return none }
  1 + all.count(other => can_be_ranked(other) and is_cooler(other, own))
}

// With more uncertain time than this, a rank would be a guess.
fn can_be_ranked(plot: Heat) -> Bool { plot.submerged > 0 and 3 * plot.uncertain <= plot.logged() }

fn is_cooler(a: Heat, b: Heat) -> Bool {
  // Uncertain heat counts, since the hottest water is the likeliest to be in doubt.
  a_at_worst = a.water.hot_minutes + a.uncertain_and_hot
  b_at_worst = b.water.hot_minutes + b.uncertain_and_hot
  if a_at_worst != b_at_worst { return a_at_worst < b_at_worst }
  if a.water.hot_minutes != b.water.hot_minutes { return a.water.hot_minutes < b.water.hot_minutes }
  a.mean_water() is some(a_mean) and b.mean_water() is some(b_mean) and a_mean < b_mean
}

// --- The terms that claims use. None of this runs.

// `a` can be ranked, and may have been hot for less time than `b`. A tie goes to less hot water,
// and then to the lower mean temperature.
pub spec fn is_ahead(a: Heat, b: Heat) -> Bool {
  wins_tie = a.water.hot_minutes < b.water.hot_minutes
    or (a.water.hot_minutes == b.water.hot_minutes
      and a.mean_water() is some(a_mean)
      and b.mean_water() is some(b_mean)
      and a_mean < b_mean)
  a.submerged > 0
    and 2 * a.uncertain <= a.submerged + a.exposed
    and (maybe_hot(a) < maybe_hot(b) or (maybe_hot(a) == maybe_hot(b) and wins_tie))
}

// The minutes that may have been hot water.
spec fn maybe_hot(plot: Heat) -> Int { plot.water.hot_minutes + plot.uncertain_and_hot }
