// The routes for a farm's tide table.
import error
import json { Json }
import server/http { Request, Response, SignedIn }
import server/private_rows { Private }
import server/verbs { Verbs }
import /src/access { is_no_farm }
import /src/load
import /src/local_time
import /src/state { database }
import /src/tides { BadTurn, Metres, TideTable }
import /src/uploads
import ./inputs { Days }

pub fn add_routes(edit router: http.Router<Text>) {
  router.read("GET /farms/:farm/tides", list)
  router.with(inputs.upload_limits, group => group.write("POST /farms/:farm/tides", upload))
  router.write("DELETE /farms/:farm/tides", clear)
}

data TurnReply is Json { time: Text, height_m: Metres }
data TidesReply is Json { tides: List<TurnReply> }

fn list(caller: SignedIn<Text>, request: Request, farm: Str, days: Days) -> TidesReply {
  period = days.period()
  database.read(request, state => {
    claim if state.role(farm, caller.id) is none { fails error.Error(e) and is_no_farm(e) }

    table = load.tide_table(state, access.viewer_for(state, caller, farm), farm)
    turns = table.turns.filter(turn => period.has(turn.at))
    TidesReply {
      tides: turns.map(turn => TurnReply {
        time: local_time.format(turn.at),
        height_m: turn.height,
      }),
    }
  })
}

data Uploaded is Json { received: Int, total: Int }

fn upload(caller: SignedIn<Text>, request: Request, farm: Str, file: http.Body) -> Response {
  turns = request.compute(() => uploads.read_turns(file.bytes))
  database.write(request, caller, (state, tx) => {
    saved = load.tide_table(state, access.officer_for(state, tx, farm), farm)
    table = saved.updated(turns) catch bad { fail refusal(bad) }
    state.tides.put(farm, Private(farm, table))
    http.json_of(200, Uploaded { received: turns.size, total: table.turns.size })
  })
}

fn refusal(bad: BadTurn) -> error.Error {
  match bad {
    :too_close(at) => error.bad_request(
      "the tide at {local_time.for_message(at)} is under 3 hours after the one before it"
    )
    :not_alternating(at) => error.bad_request(
      "high and low waters must alternate, and don't at {local_time.for_message(at)}"
    )
  }
}

fn clear(caller: SignedIn<Text>, request: Request, farm: Str, body: http.Body) -> Response {
  inputs.check_no_parameters(request, body)
  database.write(request, caller, (state, tx) => {
    _ = access.officer_for(state, tx, farm)
    state.tides.put(farm, Private(farm, TideTable.empty()))
    http.empty(204)
  })
}
