// Fills plots to their quotas in the built server, kills it, and checks what it then reports.
// The program's path is in PROGRAM, and the address for it to serve is in URL.
import exec
import json { Json }
import settings
import time
import unix
import web

data Joined is Json { token: Text }
data Created is Json { id: Text }

const plot_quota = 600_000

// Starts the server, and waits until it says that it's ready.
fn start() -> exec.Child {
  program = settings.program("PROGRAM") else panic("PROGRAM isn't set")
  options = exec.Start { output: :pipe, error: :inherit, overrides: exec.any_environment() }
  :started(server) = exec.start(program, options) else panic("the server didn't start")
  if Exec.stream(server, :output)?.next() is none { panic("the server didn't start") }
  server
}

// A local time, this many minutes into 2024.
fn time_at(minute: Int) -> Text {
  stamp = time.format(Moment.from_seconds(1_704_067_200 + 60 * minute))
  stamp.first_bytes(16)
}

fn tide_file() -> Text {
  var text = "time,height_m\n"
  for turn in 0..100_000 {
    text.add("{time_at(turn * 372)},{if turn % 2 == 0 { 4 } else { 1 }}\n")
  }

  text
}

fn logger_file(first: Int, end: Int, temperature: Int) -> Text {
  var text = "time,temperature_c\n"
  for minute in first..end { text.add("{time_at(minute)},{temperature}\n") }
  text
}

fn upload(api: web.Client, path: Url, file: Str) { _ = api.post(path, :bytes("text/csv", file)) }

// Returns the plot's id.
fn add_full_plot(api: web.Client, farm: Str, name: Str, temperature: Int) -> Text {
  plot = api.post_json<Created>("/farms/{farm}/plots", json.object().put("name", name).finish()).id

  // The first of these is just under the limit on a request's size.
  for (first, end) in [(0, 419_000), (419_000, plot_quota)] {
    upload(api, "/farms/{farm}/plots/{plot}/readings", logger_file(first, end, temperature))
  }

  one_more = logger_file(plot_quota - 1, plot_quota + 1, temperature)
  request = web.Request { method: "POST", body: :bytes("text/csv", one_more) }
  sent = api.send("/farms/{farm}/plots/{plot}/readings", request)
  if not (sent is :response(reply) and reply.status == 409) { panic("a plot went over its quota") }
  plot
}

// Each lasts four hours, around a tide that's 45 minutes late.
fn add_most_sightings(api: web.Client, farm: Str, plot: Str) {
  for i in 0..100 {
    middle = 372 * (14 * i + 1) + 45
    times =
      json.object().put("left_at", time_at(middle - 120)).put("returned_at", time_at(middle + 120))
    _ = api.post_json<Created>("/farms/{farm}/plots/{plot}/sightings", times.finish())
  }
}

// Removes every other minute of the first 2,000, and returns the plot's id.
fn add_plot_with_most_stretches(api: web.Client, farm: Str) -> Text {
  plot = api.post_json<Created>("/farms/{farm}/plots", `{"name":"Cut"}`).id
  for i in 0..1_000 {
    (from, until) = (time_at(2 * i), time_at(2 * i + 1))
    _ = api.request("/farms/{farm}/plots/{plot}/readings?from={from}&until={until}", web.Request {
      method: "DELETE",
    })
  }

  plot
}

// Moves all of a plot's readings, and returns the reply's status and body.
fn move_all(api: web.Client, farm: Str, plot: Str, to_plot: Str) -> Text {
  body = json.object()
    .put("to_plot", to_plot)
    .put("from", time_at(0))
    .put("until", time_at(2 * plot_quota))
  request = web.Request { method: "POST", body: :bytes("application/json", body.finish()) }
  :response(reply) =
    api.send("/farms/{farm}/plots/{plot}/readings/move", request) else panic("a move got no reply")
  "{reply.status} {reply.body.utf8_lossy()}"
}

fn check_largest_moves(api: web.Client, farm: Str) {
  (first, twin) = (add_full_plot(api, farm, "First", 28), add_full_plot(api, farm, "Twin", 28))
  extra = api.post_json<Created>("/farms/{farm}/plots", `{"name":"Extra"}`).id
  upload(
    api,
    "/farms/{farm}/plots/{extra}/readings",
    logger_file(plot_quota - 1, plot_quota + 1, 28),
  )
  if not move_all(api, farm, first, extra).starts_with("409 ") {
    panic("a move took a plot over its quota")
  }

  if move_all(api, farm, twin, first) != `200 {"moved":600000,"already_saved":600000}` {
    panic("a full plot wasn't moved, or the refused move changed its first plot")
  }

  empty = api.post_json<Created>("/farms/{farm}/plots", `{"name":"Empty"}`).id
  if move_all(api, farm, extra, empty) != `200 {"moved":2,"already_saved":0}` {
    panic("the refused move changed its other plot")
  }
}

fn main() {
  url = settings.url("URL") else panic("URL isn't set")
  var api = web.Client { site: web.site(url) }, server = start()
  token = api.post_json<Joined>("/join", `{"name":"asha","password":"a long password"}`).token
  api.auth = web.bearer_from_secret(copy token, url)
  farm = api.post_json<Created>("/farms", `{"name":"Paje"}`).id
  upload(api, "/farms/{farm}/tides", tide_file())
  warm = add_full_plot(api, farm, "Warm", 31)
  _ = add_full_plot(api, farm, "Cool", 28)
  other_farm = api.post_json<Created>("/farms", `{"name":"Uroa"}`).id
  cut = add_plot_with_most_stretches(api, other_farm)

  _ = exec.stop(server, :kill, 0s)
  server = start()
  reply = json.parse(api.get("/farms/{farm}/comparison?from=2024-01-01&to=2024-12-31").body)
  for index, (name, hot_days) in [("Cool", 0), ("Warm", 366)] {
    plot = reply.at("plots").item(index)
    if plot.at("name").text() != name { panic("the plots are in the wrong order") }
    hot_minutes = plot.at("heat").at("hot_water").at("minutes").int()
    if hot_minutes != hot_days * 1440 { panic("the hot minutes are miscounted") }
  }

  add_most_sightings(api, farm, warm)
  depth = json.parse(api.get("/farms/{farm}/plots/{warm}/depth").body)
  if depth.at("tide_delay_minutes").int() != 45 { panic("the plot's tide has the wrong delay") }
  sighted = json.parse(api.get("/farms/{farm}/comparison?from=2024-01-01&to=2024-12-31").body)
  hot_minutes = sighted.at("plots").item(1).at("heat").at("hot_water").at("minutes").int()
  if not (0 < hot_minutes <= 366 * 1440 - 100 * 240) { panic("sighted minutes count as water") }

  largest = logger_file(0, 419_000, 28)
  counts = api.post("/farms/{other_farm}/plots/{cut}/readings", :bytes("text/csv", largest))
  if json.parse(counts.body).at("left_out").int() != 1_000 { panic("removed readings came back") }

  check_largest_moves(api, other_farm)

  // On Windows, :term is a kill.
  stopped = exec.stop(server, :term, 10s)
  if stopped is not :exited(0) and Process.system() is not :windows {
    panic("the server didn't stop cleanly")
  }
}
