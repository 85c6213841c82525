// The routes for a plot's logger readings.
import error
import json { Json }
import server/http { Request, Response, SignedIn }
import server/private_rows { Private }
import server/saved_state { Tx }
import server/verbs { Verbs }
import /src/access { is_no_farm }
import /src/load
import /src/local_time
import /src/periods { Period, Periods }
import /src/sent_times
import /src/series { Celsius, Series }
import /src/state { database, State }
import /src/uploads
import ./inputs { Between, Days }

pub fn add_routes(edit router: http.Router<Text>) {
  router.read("GET /farms/:farm/plots/:plot/readings", list)
  router.with(inputs.upload_limits, group => {
    group.write("POST /farms/:farm/plots/:plot/readings", upload)
  })

  router.write("DELETE /farms/:farm/plots/:plot/readings", remove)

  // A move between two full plots comes close to the usual limit.
  router.with(http.Options { cpu: 5s }, group => {
    group.write("POST /farms/:farm/plots/:plot/readings/move", move)
  })
}

data ReadingReply is Json { time: Text, minutes: Int, temperature_c: Celsius, verdict: Text }
data ReadingsReply is Json { readings: List<ReadingReply> }

fn list(
  caller: SignedIn<Text>,
  request: Request,
  farm: Str,
  plot: Str,
  days: Days,
) -> ReadingsReply {
  window = days.period_of_at_most(31)
  database.read(request, state => {
    claim if state.role(farm, caller.id) is none { fails error.Error(e) and is_no_farm(e) }

    (judgment, _) = load.judged(state, access.viewer_for(state, caller, farm), farm, plot)
    taken = judgment.readings.filter(reading => window.has(reading.period.start))
    readings = taken.map(reading => ReadingReply {
      time: local_time.format(reading.period.start),
      minutes: reading.period.minutes(),
      temperature_c: reading.temperature,
      verdict: reading.verdict.name,
    })

    ReadingsReply { readings }
  })
}

data Uploaded is Json { added: Int, already_saved: Int, left_out: Int }

fn upload(
  caller: SignedIn<Text>,
  request: Request,
  farm: Str,
  plot: Str,
  file: http.Body,
) -> Response {
  now = local_time.minute_of(Clock.now())
  sent = request.compute(() => uploads.read_series(file.bytes, now))
  database.write(
    request,
    caller,
    (state, tx) => http.json_of(200, save(edit state, tx, farm, plot, sent)),
  )
}

fn save(edit state: State, tx: Tx, farm: Str, plot: Str, sent: Series) -> Uploaded {
  // All of an upload that's outside the removed stretches is saved, or none, and only to this plot.
  claim if succeeds {
    wanted = sent.without((old state).removed_from((farm, plot)))
    (old state).has_plot((farm, plot))
      and state.has_plot((farm, plot))
      and (old state).logged_at((farm, plot)).merged(wanted) returns both
      and state.logged_at((farm, plot)) == both
  }

  claim if fails { identical(state, old state) }
  claim state.series.differs_only_at((old state).series, (farm, plot))

  // The reply accounts for every reading that was sent.
  claim if succeeds {
    result.added + result.already_saved + result.left_out == sent.readings.size
  }

  // An officer's upload is refused only if that part clashes. `State.rules` then applies the
  // quotas.
  claim if (old state).role(farm, tx.user_id) == :officer
      and (old state).series.row((farm, plot)) is some(row)
      and row.owner == farm
      and not ((old state).removals.row((farm, plot)) is some(stretches)
        and stretches.owner != farm) {
    saved = (old state).logged_at((farm, plot))
    wanted = sent.without((old state).removed_from((farm, plot)))
    fails == (saved.clashes_with(wanted) or wanted.clashes_with(saved))
  }

  officer = access.officer_for(state, tx, farm)
  saved = load.logged_at(state, officer, farm, plot)
  wanted = sent.without(load.removed_from(state, officer, farm, plot))
  Merged { added, already_saved } = merge_in(edit state, farm, plot, saved, wanted, "this plot")
  Uploaded { added, already_saved, left_out: sent.readings.size - wanted.readings.size }
}

data Removed is Json { removed: Int }

fn remove(
  caller: SignedIn<Text>,
  request: Request,
  farm: Str,
  plot: Str,
  between: Between,
) -> Response {
  stretch = between.period()
  database.write(request, caller, (state, tx) => {
    officer = access.officer_for(state, tx, farm)
    saved = load.logged_at(state, officer, farm, plot)
    remembered = load.removed_from(state, officer, farm, plot)
    removed = cut_out(edit state, farm, plot, saved, remembered, stretch)
    http.json_of(200, Removed { removed })
  })
}

data Move is Json { to_plot: Text, from: Text, until: Text }
data Moved is Json { moved: Int, already_saved: Int }

fn move(caller: SignedIn<Text>, request: Request, farm: Str, plot: Str, asked: Move) -> Response {
  stretch = sent_times.read_stretch(asked.from, asked.until)
  error.check(asked.to_plot != plot, "`to_plot` must be another plot")
  database.write(request, caller, (state, tx) => {
    http.json_of(200, transfer(edit state, tx, farm, plot, asked.to_plot, stretch))
  })
}

fn transfer(
  edit state: State,
  tx: Tx,
  farm: Str,
  plot: Str,
  to_plot: Str,
  stretch: Period,
) -> Moved {
  require plot != to_plot

  // Between them, the two plots have just the times and temperatures that they had before.
  claim every at: Int, temperature: Celsius {
    (state.logged_at((farm, plot)).has_sample(at, temperature)
        or state.logged_at((farm, to_plot)).has_sample(at, temperature))
      == ((old state).logged_at((farm, plot)).has_sample(at, temperature)
        or (old state).logged_at((farm, to_plot)).has_sample(at, temperature))
  }

  claim state.keeps_temperatures_of(old state)
  claim if fails { identical(state, old state) }

  // The stretch's readings are merged with the other plot's.
  claim if succeeds {
    taken = (old state).logged_at((farm, plot)).taken_in(stretch)
    (old state).logged_at((farm, to_plot)).merged(taken) returns both
      and state.logged_at((farm, to_plot)) == both
      and result.moved == taken.readings.size
  }

  // The first plot keeps the rest, and remembers the stretch.
  claim if succeeds {
    state.logged_at((farm, plot))
        == (old state).logged_at((farm, plot)).without(Periods.of(stretch))
      and state.removed_from((farm, plot))
        == (old state).removed_from((farm, plot)).including(stretch)
  }

  // Nothing else changes.
  claim identical(state, State { ..old state, series: state.series, removals: state.removals })
  claim state.removals.differs_only_at((old state).removals, (farm, plot))
  claim every key: (Text, Text) {
    key == (farm, plot)
      or key == (farm, to_plot)
      or identical(state.series.row(key), (old state).series.row(key))
  }

  officer = access.officer_for(state, tx, farm)
  source = load.logged_at(state, officer, farm, plot)
  target = load.logged_at(state, officer, farm, to_plot)
  remembered = load.removed_from(state, officer, farm, plot)
  kept_out = load.removed_from(state, officer, farm, to_plot)
  moving = source.taken_in(stretch)

  // An upload would leave such a reading out, but a move would then lose it.
  if moving.readings.first_where(reading => kept_out.contains(reading.period.start))
      is some(barred) {
    at = local_time.for_message(barred.period.start)
    fail error.conflict(
      "the other plot remembers a removed stretch at {at}, so forget that first",
      code: "stretch_removed",
    )
  }

  merged = merge_in(edit state, farm, to_plot, target, moving, "the other plot")
  _ = cut_out(edit state, farm, plot, source, remembered, stretch)
  Moved { moved: moving.readings.size, already_saved: merged.already_saved }
}

data Merged { added: Int, already_saved: Int }

// Adds these readings to those that a plot has saved. A refusal calls that plot `whose`.
fn merge_in(
  edit state: State,
  farm: Str,
  plot: Str,
  saved: Series,
  incoming: Series,
  whose: Literal,
) -> Merged {
  claim if succeeds {
    saved.merged(incoming) returns both and identical(state.logged_at((farm, plot)), both)
  }

  claim state.series.differs_only_at((old state).series, (farm, plot))

  both = saved.merged(incoming) catch clash {
    at = local_time.for_message(clash.at)
    fail error.conflict("{whose} has other readings for {at}", code: "readings_clash")
  }

  added = both.readings.size - saved.readings.size
  state.series.put((farm, plot), Private(farm, both))
  Merged { added, already_saved: incoming.readings.size - added }
}

// Takes a stretch out of a plot's saved readings, adds it to those that the plot remembers, and
// returns how many readings were in it.
fn cut_out(
  edit state: State,
  farm: Str,
  plot: Str,
  saved: Series,
  remembered: Periods,
  stretch: Period,
) -> Int {
  claim identical(state.logged_at((farm, plot)), saved.without(Periods.of(stretch)))
  claim identical(state.removed_from((farm, plot)), remembered.including(stretch))
  claim state.series.differs_only_at((old state).series, (farm, plot))
  claim state.removals.differs_only_at((old state).removals, (farm, plot))

  rest = saved.without(Periods.of(stretch))
  count = saved.readings.size - rest.readings.size
  state.series.put((farm, plot), Private(farm, rest))
  state.removals.put((farm, plot), Private(farm, remembered.including(stretch)))
  count
}
