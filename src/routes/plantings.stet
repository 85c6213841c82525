// The routes for plantings, and the heat that each endured.
import error
import json { Json }
import time { Date }
import server/http { Created, Reply, Request, Response, SignedIn }
import server/private_rows { Private }
import server/verbs { Verbs }
import /src/access
import /src/heat
import /src/judge { Judgment }
import /src/local_time
import /src/periods { Periods }
import /src/series { Celsius }
import /src/state { database, Name, Planting }
import ./exposure
import ./inputs { HotLimit }
import ./replies { HeatReply }

pub fn add_routes(edit router: http.Router<Text>) {
  router.read("GET /farms/:farm/plots/:plot/plantings", list)
  router.write("POST /farms/:farm/plots/:plot/plantings", create)
  router.write("PUT /farms/:farm/plots/:plot/plantings/:id", replace_planting)
  router.write("DELETE /farms/:farm/plots/:plot/plantings/:id", remove)
}

data Report { id: Text, name: Text, planted_on: Date, harvested_on: Date?, heat: HeatReply }
Report is Json { writes_null = true }

data Reports is Json { hot_above_c: Celsius, plantings: List<Report> }

fn list(
  caller: SignedIn<Text>,
  request: Request,
  farm: Str,
  plot: Str,
  limit: HotLimit,
) -> Reports {
  today = local_time.date_of(Clock.now())
  database.read(request, state => {
    viewer = access.viewer_for(state, caller, farm)
    (judgment, _) = exposure.judge_plot(state, caller, farm, plot)
    var plantings = state.plantings.all()
      .under((farm, plot))
      .to_list()
      .map((((_, _, id), stored)) => {
        report(id, viewer.open(stored), judgment, limit.hot_above_c, today)
      })

    plantings.sort_by(planting => planting.planted_on)
    Reports { hot_above_c: limit.hot_above_c, plantings }
  })
}

// A planting that hasn't been harvested runs through today.
fn report(id: Str, planting: Planting, plot: Judgment, hot_above: Celsius, today: Date) -> Report {
  Planting { name, planted_on, harvested_on } = planting
  last_day = harvested_on else (if today < planted_on { planted_on } else { today })
  days = local_time.days(planted_on, last_day) else panic("the last day isn't before the first")
  endured = heat.tally(plot.readings, Periods.of(days), hot_above)
  Report { id, name, planted_on, harvested_on, heat: HeatReply.of(endured, days.minutes()) }
}

data NewPlanting is Json { name: Name, planted_on: Date, harvested_on: Date? }

fn NewPlanting.checked(self) -> Planting {
  error.check(
    @planted_on <= (@harvested_on else @planted_on),
    "harvested_on can't be before planted_on",
  )
  Planting { name: @name, planted_on: @planted_on, harvested_on: @harvested_on }
}

data Added is Json { id: Text }

fn create(
  caller: SignedIn<Text>,
  request: Request,
  farm: Str,
  plot: Str,
  new: NewPlanting,
) -> Response {
  database.write(request, caller, (state, tx) => {
    _ = access.officer_for(state, tx, farm)
    if not state.plots.has((farm, plot)) { fail error.not_found() }
    id = tx.new_id()
    state.plantings.insert((farm, plot, id), Private(farm, new.checked()))
    Created(Added { id }).respond()
  })
}

fn replace_planting(
  caller: SignedIn<Text>,
  request: Request,
  farm: Str,
  plot: Str,
  id: Str,
  new: NewPlanting,
) -> Response {
  database.write(request, caller, (state, tx) => {
    _ = access.officer_for(state, tx, farm)
    if not state.plantings.has((farm, plot, id)) { fail error.not_found() }
    state.plantings.put((farm, plot, id), Private(farm, new.checked()))
    http.empty(204)
  })
}

fn remove(caller: SignedIn<Text>, request: Request, farm: Str, plot: Str, id: Str) -> Response {
  database.write(request, caller, (state, tx) => {
    _ = access.officer_for(state, tx, farm)
    if not state.plantings.has((farm, plot, id)) { fail error.not_found() }
    state.plantings.remove((farm, plot, id))
    http.empty(204)
  })
}
