// The route that compares plots.
import error
import json { Json }
import server/http { Request, SignedIn }
import server/verbs { Verbs }
import /src/access { is_no_farm }
import /src/compare
import /src/load
import /src/periods { count_minutes, Period }
import /src/series { Celsius, Series }
import /src/sightings { Sightings }
import /src/state { database, Name, State }
import /src/tides { TideTable }
import ./inputs { Days, HotLimit }
import ./replies { HeatReply, PeriodReply }

pub fn add_routes(edit router: http.Router<Text>) {
  // It may copy all of a farm's readings.
  router.with(http.Options { memory: 512 << 20 }, group => {
    group.read("GET /farms/:farm/comparison", show)
  })
}

// With no `plot`, all of the farm's are compared.
data Chosen is http.Query { plot: List<Text> = [] }

// `recorded_minutes` covers all the days that were asked for, so that a reader can see which
// logger cut the comparison short.
data Standing { rank: Int?, id: Text, name: Text, recorded_minutes: Int, heat: HeatReply }
Standing is Json { writes_null = true }

data ComparisonReply is Json {
  hot_above_c: Celsius,
  shared_minutes: Int,
  shared_periods: List<PeriodReply>,
  plots: List<Standing>,
}

fn show(
  caller: SignedIn<Text>,
  request: Request,
  farm: Str,
  chosen: Chosen,
  days: Days,
  limit: HotLimit,
) -> ComparisonReply {
  window = days.period_of_at_most(366)
  database.read(
    request,
    state => compare_plots(state, caller, farm, chosen, window, limit.hot_above_c),
  )
}

fn compare_plots(
  state: State,
  caller: SignedIn<Text>,
  farm: Str,
  chosen: Chosen,
  window: Period,
  hot_above: Celsius,
) -> ComparisonReply {
  claim if state.role(farm, caller.id) is none { fails error.Error(e) and is_no_farm(e) }

  // The reply is for the chosen plots, each under its own name and with its own readings and
  // sightings.
  claim if succeeds {
    ids = chosen.ids(state, farm)
    names = ids.map(id => name_of(state, farm, id))
    plots = ids.map(id => state.logged_at((farm, id)))
    seen = ids.map(id => state.seen_at((farm, id)))
    state.tides_of(farm) is some(table)
      and result == ComparisonReply.of(ids, names, plots, seen, table, window, hot_above)
  }

  viewer = access.viewer_for(state, caller, farm)
  ids = chosen.ids(state, farm)
  plots = ids.map(id => load.logged_at(state, viewer, farm, id))
  error.check(plots.size >= 2, "a comparison needs two plots or more")
  names = ids.map(id => viewer.open(state.plots.get((farm, id))).name)
  seen = ids.map(id => load.seen_at(state, viewer, farm, id))
  table = load.tide_table(state, viewer, farm)
  ComparisonReply.of(ids, names, plots, seen, table, window, hot_above)
}

fn Chosen.ids(self, state: State, farm: Str) -> List<Text> {
  claim result.all_distinct(id => id)
  claim every id: Text {
    result.has(id)
      == if @plot.is_empty() { state.plots.row((farm, id)) is not none } else { @plot.has(id) }
  }

  if @plot.is_empty() {
    state.plots.all().under(farm).keys().map(((_, id)) => id)
  } else {
    Set.of(@plot).keys()
  }
}

spec fn name_of(state: State, farm: Str, plot: Str) -> Name {
  access.contents(state.plots.row((farm, plot)))?.name else "missing"
}

fn ComparisonReply.of(
  ids: [Text],
  names: [Name],
  plots: [Series],
  seen: [Sightings],
  table: TideTable,
  window: Period,
  hot_above: Celsius,
) -> ComparisonReply {
  require ids.size == plots.size, names.size == plots.size, seen.size == plots.size

  // Each plot is listed once, with the rank and the figures that came from its own readings.
  claim is_permutation(result.plots.map(standing => standing.id), ids)
  claim {
    comparison = compare.compare(plots, seen, table, window, hot_above)
    every standing in result.plots {
      any i, id in ids {
        standing.id == id
          and standing.name == names[i]
          and standing.rank == comparison.ranks[i]
          and standing.heat.shows(comparison.heats[i], result.shared_minutes)
      }
    }
  }

  claim result.hot_above_c == hot_above

  // All were recording for each minute that's counted.
  claim result.shared_minutes
    == count_minutes(window.start, window.end, minute => every plot in plots { plot.logs(minute) })
  claim every standing in result.plots { standing.heat.logged_minutes() == result.shared_minutes }

  // The ranks agree with the figures that are shown beside them, and the coolest plots come first.
  claim every a in result.plots {
    every b in result.plots {
      if a.rank is some(a_rank) and b.rank is some(b_rank) {
        (a_rank < b_rank) == looks_cooler(a.heat, b.heat)
      }
    }
  }

  claim every i in 1..result.plots.size {
    if result.plots[i].rank is some(rank) {
      result.plots[i - 1].rank is some(above) and above <= rank
    }
  }

  comparison = compare.compare(plots, seen, table, window, hot_above)
  shared_minutes = comparison.shared.minutes_in(window)
  var standings = List<Standing>()
  for i, id in ids {
    invariant standings.size == i and every j, standing in standings {
      standing.id == ids[j]
        and standing.name == names[j]
        and standing.rank == comparison.ranks[j]
        and standing.heat.shows(comparison.heats[j], shared_minutes)
    }

    standings.push(Standing {
      rank: comparison.ranks[i],
      id,
      name: names[i],
      recorded_minutes: plots[i].recording().minutes_in(window),
      heat: HeatReply.of(comparison.heats[i], shared_minutes),
    })
  }

  prove standings.map(standing => standing.id) == ids
  prove every a in standings {
    every b in standings {
      if a.rank is some(a_rank) and b.rank is some(b_rank) {
        (a_rank < b_rank) == looks_cooler(a.heat, b.heat)
      }
    }
  }

  ComparisonReply {
    hot_above_c: hot_above,
    shared_minutes,
    shared_periods: comparison.shared.list.map(PeriodReply.of),
    plots: standings.sorted_by(standing => standing.rank else Int.max_value()),
  }
}

spec fn maybe_hot(shown: HeatReply) -> Int {
  shown.hot_water.minutes + shown.uncertain_and_hot.minutes
}

// Uncertain heat comes first, with hot water, so that doubt can't hide heat.
spec fn looks_cooler(a: HeatReply, b: HeatReply) -> Bool {
  if maybe_hot(a) != maybe_hot(b) { return maybe_hot(a) < maybe_hot(b) }
  if a.hot_water.minutes != b.hot_water.minutes { return a.hot_water.minutes < b.hot_water.minutes }
  a.mean_water_c is some(a_mean) and b.mean_water_c is some(b_mean) and a_mean < b_mean
}
