// The routes for plantings, and the heat that each endured.
import error
import json { Json }
import time { Date }
import server/http { Created, Reply, Request, Response, SignedIn }
import server/private_rows { Private }
import server/verbs { Verbs }
import /src/access { is_no_farm }
import /src/heat
import /src/judge { Judgment }
import /src/laws
import /src/load
import /src/local_time
import /src/periods { count_minutes, Periods }
import /src/series { Celsius, Series }
import /src/sightings { Sightings }
import /src/state { database, Name, Planting, State }
import /src/tides { TideTable }
import ./inputs { HotLimit }
import ./replies { HeatReply }

pub fn add_routes(edit router: http.Router<Text>) {
  router.read("GET /farms/:farm/plots/:plot/plantings", list)
  router.write("POST /farms/:farm/plots/:plot/plantings", create)
  router.write("PUT /farms/:farm/plots/:plot/plantings/:id", replace_planting)
  router.write("DELETE /farms/:farm/plots/:plot/plantings/:id", remove)
}

data Report { id: Text, name: Text, planted_on: Date, harvested_on: Date?, heat: HeatReply }
Report is Json { writes_null = true }

data Reports is Json { hot_above_c: Celsius, plantings: List<Report> }

fn list(
  caller: SignedIn<Text>,
  request: Request,
  farm: Str,
  plot: Str,
  limit: HotLimit,
) -> Reports {
  today = local_time.date_of(Clock.now())
  database.read(request, state => reports(state, caller, farm, plot, limit.hot_above_c, today))
}

fn reports(
  state: State,
  caller: SignedIn<Text>,
  farm: Str,
  plot: Str,
  hot_above: Celsius,
  today: Date,
) -> Reports {
  claim if state.role(farm, caller.id) is none { fails error.Error(e) and is_no_farm(e) }

  // Each of the plot's plantings is reported once, from that plot's readings and sightings, and its
  // farm's tides.
  claim if succeeds {
    result.plantings.size == state.plantings.count_under((farm, plot))
  }

  claim if succeeds { result.hot_above_c == hot_above }
  claim if succeeds { result.plantings.all_distinct(shown => shown.id) }
  claim if succeeds {
    state.has_plot((farm, plot))
      and state.tides_of(farm) is some(table)
      and every shown in result.plantings {
        access.contents(state.plantings.row((farm, plot, shown.id))) is some(planting)
          and shown == report(
            shown.id,
            planting,
            judge.judge_all(state.logged_at((farm, plot)), state.seen_at((farm, plot)), table),
            hot_above,
            today,
          )
      }
  }

  viewer = access.viewer_for(state, caller, farm)
  (judgment, _) = load.judged(state, viewer, farm, plot)
  rows = state.plantings.all().under((farm, plot)).to_list()
  prove every row in rows { row.0.0 == farm and row.0.1 == plot }

  var plantings = List<Report>()
  for done, ((_, _, id), stored) in rows {
    invariant plantings.size == done and every i, shown in plantings { shown.id == rows[i].0.2 }
    invariant every shown in plantings {
      access.contents(state.plantings.row((farm, plot, shown.id))) is some(planting)
        and shown == report(shown.id, planting, judgment, hot_above, today)
    }

    plantings.push(report(id, viewer.open(stored), judgment, hot_above, today))
  }

  plantings.sort_by(planting => planting.planted_on)
  Reports { hot_above_c: hot_above, plantings }
}

// A planting that hasn't been harvested runs through today.
fn report(id: Str, planting: Planting, plot: Judgment, hot_above: Celsius, today: Date) -> Report {
  claim result.id == id and result.name == planting.name
  claim result.planted_on == planting.planted_on and result.harvested_on == planting.harvested_on
  claim local_time.days(planting.planted_on, final_day(planting, today)) is some(days)
    and result.heat.shows(
      heat.tally(plot.readings, Periods.of(days), hot_above),
      days.end - days.start,
    )

  Planting { name, planted_on, harvested_on } = planting
  last_day = harvested_on else (if today < planted_on { planted_on } else { today })
  days = local_time.days(planted_on, last_day) else panic("the last day isn't before the first")
  endured = heat.tally(plot.readings, Periods.of(days), hot_above)
  Report { id, name, planted_on, harvested_on, heat: HeatReply.of(endured, days.minutes()) }
}

spec fn final_day(planting: Planting, today: Date) -> Date {
  if planting.harvested_on is some(harvest) { return harvest }
  if today.day_number() >= planting.planted_on.day_number() { today } else { planting.planted_on }
}

// A report counts exactly the minutes that the plot logged on the planting's days, in local time.
pub proof fn a_planting_counts_its_own_days(
  planting: Planting,
  logged: Series,
  seen: Sightings,
  table: TideTable,
  hot_above: Celsius,
  today: Date,
) {
  claim if judge.judge_all(logged, seen, table) returns judgment
      and report("", planting, judgment, hot_above, today) returns shown {
    shown.heat.logged_minutes() == count_minutes(
      planting.planted_on.day_number() * 1440 - 180,
      final_day(planting, today).day_number() * 1440 + 1260,
      minute => logged.logs(minute),
    )
  }

  if local_time.days(planting.planted_on, final_day(planting, today)) is some(days)
      and judge.judge_all(logged, seen, table) returns judgment {
    laws.each_logged_minute_counts_once(logged, judgment.readings, Periods.of(days), days)
  }
}

data NewPlanting is Json { name: Name, planted_on: Date, harvested_on: Date? }

fn NewPlanting.checked(self) -> Planting {
  error.check(
    @planted_on <= (@harvested_on else @planted_on),
    "harvested_on can't be before planted_on",
  )
  Planting { name: @name, planted_on: @planted_on, harvested_on: @harvested_on }
}

data Added is Json { id: Text }

fn create(
  caller: SignedIn<Text>,
  request: Request,
  farm: Str,
  plot: Str,
  new: NewPlanting,
) -> Response {
  database.write(request, caller, (state, tx) => {
    _ = access.officer_for(state, tx, farm)
    load.check_plot(state, farm, plot)
    id = tx.new_id()
    state.plantings.insert((farm, plot, id), Private(farm, new.checked()))
    Created(Added { id }).respond()
  })
}

fn replace_planting(
  caller: SignedIn<Text>,
  request: Request,
  farm: Str,
  plot: Str,
  id: Str,
  new: NewPlanting,
) -> Response {
  database.write(request, caller, (state, tx) => {
    _ = access.officer_for(state, tx, farm)
    if not state.plantings.has((farm, plot, id)) { fail error.not_found() }
    state.plantings.put((farm, plot, id), Private(farm, new.checked()))
    http.empty(204)
  })
}

fn remove(
  caller: SignedIn<Text>,
  request: Request,
  farm: Str,
  plot: Str,
  id: Str,
  body: http.Body,
) -> Response {
  inputs.check_no_parameters(request, body)
  database.write(request, caller, (state, tx) => {
    _ = access.officer_for(state, tx, farm)
    if not state.plantings.has((farm, plot, id)) { fail error.not_found() }
    state.plantings.remove((farm, plot, id))
    http.empty(204)
  })
}
