// The routes for plots. A plot is a place on a farm with one logger.
import error
import json { Json }
import server/http { Created, Reply, Request, Response, SignedIn }
import server/private_rows { Private }
import server/verbs { Verbs }
import /src/access { is_no_farm }
import /src/load
import /src/series { Series }
import /src/state { database, Name, Plot }
import ./inputs

pub fn add_routes(edit router: http.Router<Text>) {
  router.read("GET /farms/:farm/plots", list)
  router.write("POST /farms/:farm/plots", create)
  router.write("DELETE /farms/:farm/plots/:plot", remove)
}

data PlotReply is Json { id: Text, name: Text }
data PlotsReply is Json { plots: List<PlotReply> }

fn list(caller: SignedIn<Text>, request: Request, farm: Str) -> PlotsReply {
  database.read(request, state => {
    claim if state.role(farm, caller.id) is none { fails error.Error(e) and is_no_farm(e) }

    viewer = access.viewer_for(state, caller, farm)
    rows = state.plots.all().under(farm).to_list()
    PlotsReply {
      plots: rows.map((((_, id), plot)) => PlotReply { id, name: viewer.open(plot).name }),
    }
  })
}

data NewPlot is Json { name: Name }

fn create(caller: SignedIn<Text>, request: Request, farm: Str, new: NewPlot) -> Response {
  database.write(request, caller, (state, tx) => {
    _ = access.officer_for(state, tx, farm)
    id = tx.new_id()
    state.plots.insert((farm, id), Private(farm, Plot { name: new.name }))
    state.series.insert((farm, id), Private(farm, Series.empty()))
    Created(PlotReply { id, name: new.name }).respond()
  })
}

fn remove(
  caller: SignedIn<Text>,
  request: Request,
  farm: Str,
  plot: Str,
  body: http.Body,
) -> Response {
  inputs.check_no_parameters(request, body)
  database.write(request, caller, (state, tx) => {
    _ = access.officer_for(state, tx, farm)
    load.check_plot(state, farm, plot)
    state.plots.remove((farm, plot))
    state.series.remove((farm, plot))
    state.removals.remove((farm, plot))
    state.sightings.remove((farm, plot))
    _ = state.plantings.remove_range(:under((farm, plot)))
    http.empty(204)
  })
}
