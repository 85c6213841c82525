// The stretches that have been removed from a plot, and that its uploads leave out.
import /src/access { Viewer }
import /src/periods { Periods }
import /src/state { State }

pub fn of_plot(state: State, viewer: Viewer, farm: Str, plot: Str) -> Periods {
  claim if succeeds { result == state.removed_from((farm, plot)) }

  row = state.removals.get((farm, plot)) else return Periods.empty()
  viewer.open(row)
}
