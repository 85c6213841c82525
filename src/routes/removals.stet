// The routes for the stretches that have been removed from a plot, and that its uploads leave out.
import error
import json { Json }
import server/http { Request, Response, SignedIn }
import server/private_rows { Private }
import server/verbs { Verbs }
import /src/access { is_no_farm }
import /src/load
import /src/state { database }
import ./inputs { Between }
import ./replies { PeriodReply }

pub fn add_routes(edit router: http.Router<Text>) {
  router.read("GET /farms/:farm/plots/:plot/removals", list)
  router.write("DELETE /farms/:farm/plots/:plot/removals", forget)
}

data RemovalsReply is Json { removals: List<PeriodReply> }

fn list(caller: SignedIn<Text>, request: Request, farm: Str, plot: Str) -> RemovalsReply {
  database.read(request, state => {
    claim if state.role(farm, caller.id) is none { fails error.Error(e) and is_no_farm(e) }

    remembered = load.removed_from(state, access.viewer_for(state, caller, farm), farm, plot)
    RemovalsReply { removals: remembered.list.map(PeriodReply.of) }
  })
}

fn forget(
  caller: SignedIn<Text>,
  request: Request,
  farm: Str,
  plot: Str,
  between: Between,
) -> Response {
  stretch = between.period()
  database.write(request, caller, (state, tx) => {
    remembered = load.removed_from(state, access.officer_for(state, tx, farm), farm, plot)
    state.removals.put((farm, plot), Private(farm, remembered.without(stretch)))
    http.empty(204)
  })
}
