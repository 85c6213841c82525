// Loads what a farm and its plots hold, for someone whom access.stet has let in. A plot that the
// farm doesn't have gets 404.
import error
import ./access { Viewer }
import ./judge { Judgment }
import ./periods { Periods }
import ./series { Series }
import ./sightings { Sightings }
import ./state { State }
import ./tides { TideTable }

// A plot has a row of readings, even an empty one, from when it's added until it's deleted.
pub fn check_plot(state: State, farm: Str, plot: Str) {
  if not state.series.has((farm, plot)) { fail error.not_found() }
}

pub fn tide_table(state: State, viewer: Viewer, farm: Str) -> TideTable {
  claim if succeeds { state.tides_of(farm) == result }

  viewer.open(state.tides.get(farm))
}

pub fn logged_at(state: State, viewer: Viewer, farm: Str, plot: Str) -> Series {
  claim if succeeds {
    state.has_plot((farm, plot)) and result == state.logged_at((farm, plot))
  }

  viewer.open(state.series.get((farm, plot)))
}

pub fn removed_from(state: State, viewer: Viewer, farm: Str, plot: Str) -> Periods {
  claim if succeeds { result == state.removed_from((farm, plot)) }

  check_plot(state, farm, plot)
  row = state.removals.get((farm, plot)) else return Periods.empty()
  viewer.open(row)
}

pub fn seen_at(state: State, viewer: Viewer, farm: Str, plot: Str) -> Sightings {
  claim if succeeds { result == state.seen_at((farm, plot)) }

  check_plot(state, farm, plot)
  row = state.sightings.get((farm, plot)) else return Sightings.empty()
  viewer.open(row)
}

// Judges a plot, and also returns the table that it was judged by. Nothing inferred is saved, so a
// new upload or a corrected tide table takes effect at once.
pub fn judged(state: State, viewer: Viewer, farm: Str, plot: Str) -> (Judgment, TideTable) {
  claim if succeeds {
    state.has_plot((farm, plot))
      and state.tides_of(farm) == result.1
      and result.0
        == judge.judge_all(state.logged_at((farm, plot)), state.seen_at((farm, plot)), result.1)
  }

  table = tide_table(state, viewer, farm)
  seen = seen_at(state, viewer, farm, plot)
  (judge.judge_all(logged_at(state, viewer, farm, plot), seen, table), table)
}
