// The routes for the times when an officer saw a plot dry.
import error
import json { Json }
import server/http { Created, Reply, Request, Response, SignedIn }
import server/private_rows { Private }
import server/verbs { Verbs }
import /src/access { is_no_farm }
import /src/load
import /src/local_time
import /src/sent_times
import /src/sightings { Refusal, Sighting }
import /src/state { database }
import /src/tides { Metres }
import ./inputs

pub fn add_routes(edit router: http.Router<Text>) {
  router.read("GET /farms/:farm/plots/:plot/sightings", list)
  router.write("POST /farms/:farm/plots/:plot/sightings", create)
  router.write("DELETE /farms/:farm/plots/:plot/sightings/:id", remove)
}

// Both figures are null if the sighting is unusable.
data SightingReply {
  id: Text,
  left_at: Text,
  returned_at: Text,
  delay_minutes: Int?,
  height_m: Metres?,
}

SightingReply is Json { writes_null = true }

data SightingsReply is Json { sightings: List<SightingReply> }

fn list(caller: SignedIn<Text>, request: Request, farm: Str, plot: Str) -> SightingsReply {
  database.read(request, state => {
    claim if state.role(farm, caller.id) is none { fails error.Error(e) and is_no_farm(e) }

    viewer = access.viewer_for(state, caller, farm)
    seen = load.seen_at(state, viewer, farm, plot)
    estimates = seen.estimates(load.tide_table(state, viewer, farm))
    var shown = List<SightingReply>()
    for i, Sighting { id, period } in seen.list {
      shown.push(SightingReply {
        id,
        left_at: local_time.format(period.start),
        returned_at: local_time.format(period.end),
        delay_minutes: estimates[i]?.delay,
        height_m: estimates[i]?.height,
      })
    }

    SightingsReply { sightings: shown }
  })
}

data NewSighting is Json { left_at: Text, returned_at: Text }
data Added is Json { id: Text }

fn create(
  caller: SignedIn<Text>,
  request: Request,
  farm: Str,
  plot: Str,
  new: NewSighting,
) -> Response {
  database.write(request, caller, (state, tx) => {
    saved = load.seen_at(state, access.officer_for(state, tx, farm), farm, plot)
    period = sent_times.read_sighting(new.left_at, new.returned_at, local_time.minute_of(tx.now))
    id = tx.new_id()
    seen = saved.including(Sighting { id, period }) catch refusal { fail conflict(refusal) }
    state.sightings.put((farm, plot), Private(farm, seen))
    Created(Added { id }).respond()
  })
}

fn conflict(refusal: Refusal) -> error.Error {
  match refusal {
    :overlaps =>
      error.conflict("this plot has another sighting in that time", code: "sightings_overlap")
    :too_many => error.conflict("a plot can have at most 100 sightings", code: "too_many_sightings")
  }
}

fn remove(
  caller: SignedIn<Text>,
  request: Request,
  farm: Str,
  plot: Str,
  id: Str,
  body: http.Body,
) -> Response {
  inputs.check_no_parameters(request, body)
  database.write(request, caller, (state, tx) => {
    saved = load.seen_at(state, access.officer_for(state, tx, farm), farm, plot)
    state.sightings.put((farm, plot), Private(farm, error.found(saved.without(id))))
    http.empty(204)
  })
}
