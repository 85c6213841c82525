// Ranks plots by the heat that they endured while all of their loggers were recording.
import ./heat { Heat }
import ./judge
import ./periods { Period, Periods }
import ./series { Celsius, Series }
import ./tides { TideTable }

// `heats` and `ranks` are in the order that the plots were given.
pub data Comparison { shared: Periods, heats: List<Heat>, ranks: List<Int?> }

pub fn compare(
  plots: [Series],
  table: TideTable,
  window: Period,
  hot_above: Celsius,
) -> Comparison {
  shared = all_recording(plots, window)
  heats = plots.map(plot => heat.tally(judge.judge_all(plot, table).readings, shared, hot_above))
  Comparison { shared, heats, ranks: heats.map(own => rank_among(own, heats)) }
}

fn all_recording(plots: [Series], window: Period) -> Periods {
  claim every minute: Int {
    result.has(minute)
      == (window.start <= minute < window.end and every plot in plots { plot.logs(minute) })
  }

  var shared = Periods.of(window)
  for plot in plots { shared = shared.intersection(plot.recording()) }
  shared
}

// The coolest is 1, and plots that tie share a rank.
fn rank_among(own: Heat, all: [Heat]) -> Int? {
  if not can_be_ranked(own) { return none }
  1 + all.count(other => can_be_ranked(other) and is_cooler(other, own))
}

// Uncertain time adds no hot water, so a plot with too much of it would seem cool.
fn can_be_ranked(plot: Heat) -> Bool { plot.submerged > 0 and 3 * plot.uncertain <= plot.logged() }

fn is_cooler(a: Heat, b: Heat) -> Bool {
  if a.water.hot_minutes != b.water.hot_minutes { return a.water.hot_minutes < b.water.hot_minutes }
  a.mean_water() is some(a_mean) and b.mean_water() is some(b_mean) and a_mean < b_mean
}
