// The routes for the stretches that have been removed from a plot, and that its uploads leave out.
import error
import json { Json }
import server/http { Request, Response, SignedIn }
import server/private_rows { Private }
import server/verbs { Verbs }
import /src/access { is_no_farm, Viewer }
import /src/periods { Periods }
import /src/state { database, State }
import ./inputs { Between }
import ./replies { PeriodReply }

pub fn add_routes(edit router: http.Router<Text>) {
  router.read("GET /farms/:farm/plots/:plot/removals", list)
  router.write("DELETE /farms/:farm/plots/:plot/removals", forget)
}

pub fn of_plot(state: State, viewer: Viewer, farm: Str, plot: Str) -> Periods {
  claim if succeeds { result == state.removed_from((farm, plot)) }

  if not state.series.has((farm, plot)) { fail error.not_found() }
  row = state.removals.get((farm, plot)) else return Periods.empty()
  viewer.open(row)
}

data RemovalsReply is Json { removals: List<PeriodReply> }

fn list(caller: SignedIn<Text>, request: Request, farm: Str, plot: Str) -> RemovalsReply {
  database.read(request, state => {
    claim if state.role(farm, caller.id) is none { fails error.Error(e) and is_no_farm(e) }

    remembered = of_plot(state, access.viewer_for(state, caller, farm), farm, plot)
    RemovalsReply { removals: remembered.list.map(PeriodReply.of) }
  })
}

fn forget(
  caller: SignedIn<Text>,
  request: Request,
  farm: Str,
  plot: Str,
  between: Between,
) -> Response {
  stretch = between.period()
  database.write(request, caller, (state, tx) => {
    remembered = of_plot(state, access.officer_for(state, tx, farm), farm, plot)
    state.removals.put((farm, plot), Private(farm, remembered.without(stretch)))
    http.empty(204)
  })
}
