// The routes for a plot's logger readings.
import error
import json { Json }
import server/http { Request, Response, SignedIn }
import server/private_rows { Private }
import server/verbs { Verbs }
import /src/access
import /src/local_time
import /src/periods { Minute, Period }
import /src/state { database }
import /src/uploads
import ./inputs

pub fn add_routes(edit router: http.Router<Text>) {
  router.with(inputs.upload_limits, group => {
    group.write("POST /farms/:farm/plots/:plot/readings", upload)
  })

  router.write("DELETE /farms/:farm/plots/:plot/readings", remove)
}

data Uploaded is Json { added: Int, already_saved: Int }

fn upload(
  caller: SignedIn<Text>,
  request: Request,
  farm: Str,
  plot: Str,
  file: http.Body,
) -> Response {
  now = local_time.minute_of(Clock.now())
  sent = request.compute(() => uploads.read_series(file.bytes, now))
  database.write(request, caller, (state, tx) => {
    saved = access.officer_for(state, tx, farm).open(state.series.get((farm, plot)))
    merged = saved.merged(sent) catch clash {
      at = local_time.moment_of(clash.at)
      fail error.conflict("this plot has other readings for {at}", code: "readings_clash")
    }

    added = merged.readings.size - saved.readings.size
    state.series.put((farm, plot), Private(farm, merged))
    http.json_of(200, Uploaded { added, already_saved: sent.readings.size - added })
  })
}

// These are times and not dates, so that an officer can cut out a boat ride.
data Between is http.Query { from: Text, until: Text }
data Removed is Json { removed: Int }

fn remove(
  caller: SignedIn<Text>,
  request: Request,
  farm: Str,
  plot: Str,
  between: Between,
) -> Response {
  (start, end) = (read_time(between.from), read_time(between.until))
  error.check(start < end, "`until` must be after `from`")
  database.write(request, caller, (state, tx) => {
    saved = access.officer_for(state, tx, farm).open(state.series.get((farm, plot)))
    rest = saved.without(Period { start, end })
    removed = saved.readings.size - rest.readings.size
    state.series.put((farm, plot), Private(farm, rest))
    http.json_of(200, Removed { removed })
  })
}

fn read_time(text: Str) -> Minute {
  local_time.parse(text) else fail error.bad_request("a time must be like 2026-03-01T06:10")
}
