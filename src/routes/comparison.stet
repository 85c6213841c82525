// The route that compares plots.
import error
import json { Json }
import server/http { Request, SignedIn }
import server/verbs { Verbs }
import /src/access
import /src/compare
import /src/series { Celsius }
import /src/state { database }
import ./inputs { Days, HotLimit }
import ./replies { HeatReply, PeriodReply }

pub fn add_routes(edit router: http.Router<Text>) {
  // It may copy all of a farm's readings.
  router.with(http.Options { memory: 512 << 20 }, group => {
    group.read("GET /farms/:farm/comparison", show)
  })
}

// With no `plot`, all of the farm's are compared.
data Chosen is http.Query { plot: List<Text> = [] }

// `recorded_minutes` covers all the days that were asked for, so that a reader can see which
// logger cut the comparison short.
data Standing { rank: Int?, id: Text, name: Text, recorded_minutes: Int, heat: HeatReply }
Standing is Json { writes_null = true }

data ComparisonReply is Json {
  hot_above_c: Celsius,
  shared_minutes: Int,
  shared_periods: List<PeriodReply>,
  plots: List<Standing>,
}

fn show(
  caller: SignedIn<Text>,
  request: Request,
  farm: Str,
  chosen: Chosen,
  days: Days,
  limit: HotLimit,
) -> ComparisonReply {
  window = days.period_of_at_most(366)
  database.read(request, state => {
    viewer = access.viewer_for(state, caller, farm)
    ids = if chosen.plot.is_empty() {
      state.plots.all().under(farm).keys().map(((_, id)) => id)
    } else {
      Set.of(chosen.plot).keys()
    }

    plots = ids.map(id => viewer.open(state.series.get((farm, id))))
    error.check(plots.size >= 2, "a comparison needs two plots or more")
    comparison =
      compare.compare(plots, viewer.open(state.tides.get(farm)), window, limit.hot_above_c)
    shared_minutes = comparison.shared.minutes()
    standings = List.filled_by(ids.size, i => Standing {
      rank: comparison.ranks[i],
      id: ids[i],
      name: viewer.open(state.plots.get((farm, ids[i]))).name,
      recorded_minutes: plots[i].recording().minutes_in(window),
      heat: HeatReply.of(comparison.heats[i], shared_minutes),
    })

    ComparisonReply {
      hot_above_c: limit.hot_above_c,
      shared_minutes,
      shared_periods: comparison.shared.list.map(PeriodReply.of),
      plots: standings.sorted_by(standing => standing.rank else Int.max_value()),
    }
  })
}
