// What the scenes share. A helper that only one topic needs is in that topic's file.
import json
import server/scenarios { TestClient, anonymous, as_user }
import /src/local_time
import /src/series { Celsius }
import /src/shore { Logger }
import /src/tides { Turn }

// --- Times and queries. A minute is counted from the start of March 2026.

// The minutes from the start of March 2026 to this day and time, as in `on(2, "06:10")`.
pub fn on(day: Int, time_of_day: Str = "00:00") -> Int {
  on_the_1st = local_time.parse("2026-03-01T{time_of_day}") else panic("it's like 06:10")
  on_the_1st - shore.first_minute + (day - 1) * shore.day
}

// Such a minute as an officer would write it, as in "2026-03-02T06:10".
fn time_of(minute: Int) -> Text {
  local_time.format(shore.first_minute + minute).first_bytes(16)
}

// The query for the stretch from one minute of March up to, but not at, another.
pub fn between(start: Int, end: Int) -> Text { "from={time_of(start)}&until={time_of(end)}" }

pub const march = "from=2026-03-01&to=2026-03-31"
pub const first_day = "from=2026-03-01&to=2026-03-01"
pub const all_year = "from=2026-01-01T00:00&until=2027-01-01T00:00"
pub const all_of_the_1st = "from=2026-03-01T00:00&until=2026-03-02T00:00"

// --- Files.

// A logger's file with a reading at each of these minutes, counted from the start of March.
pub fn log_at(minutes: [Int], temperature_at: fn(Int) -> Celsius) -> Text {
  rows = minutes.map(minute => "{time_of(minute)},{temperature_at(minute)}\n")
  "time,temperature_c\n{rows.join("")}"
}

// When a logger reads, if it runs on the days of March from `first` through `last`.
pub fn reading_times(first: Int, last: Int, interval: Int = 10) -> List<Int> {
  List.filled_by((on(last + 1) - on(first)).ceil_div(interval), i => on(first) + i * interval)
}

// A file for the first hour of 2 March, with a reading at each of these minutes.
pub fn short_log(minutes: [Int], temperature: Celsius = 28.0) -> Text {
  log_at(minutes.map(minute => on(2) + minute), _ => temperature)
}

// A file for these days of March. It reads 28.5, or `from_eleven` in the hours from 11:00.
pub fn march_log(first: Int, last: Int, interval: Int, from_eleven: [Celsius] = []) -> Text {
  log_at(reading_times(first, last, interval), minute => {
    from_eleven.get(minute % shore.day / 60 - 11) else 28.5
  })
}

// The logger is in air from 10:00 to 14:00 for four days, and then in a channel.
pub fn carried_log(days: Int = 8) -> Text {
  log_at(reading_times(1, days), minute => {
    if minute < on(5) and 600 <= minute % shore.day < 840 { 35.0 } else { 28.5 }
  })
}

// The file from a logger on the simulated shore.
pub fn shore_log(logger: Logger) -> Text {
  readings = logger.record().series.readings
  log_at(reading_times(1, logger.days, logger.interval), minute => {
    readings[minute / logger.interval].temperature
  })
}

pub const one_ebb = "time,height_m\n2026-03-01 04:00,4.1\n2026-03-01T07:12:00Z,0.2\n"

// Tides from 1 March, with lows of 0.3 m at 00:00 and 12:00, and highs of 3.9 m between them.
pub fn noon_lows(days: Int) -> List<Turn> {
  List.filled_by(4 * days + 1, i => {
    Turn { at: shore.first_minute + 360 * i, height: if i % 2 == 0 { 0.3 } else { 3.9 } }
  })
}

// --- The bodies of other requests.

// The body of a planting on the days of March from `first` through `last`.
pub fn planting_on(first: Int, last: Int) -> Text {
  json.object()
    .put("name", "A")
    .put("planted_on", "2026-03-{first.zero_pad(2)}")
    .put("harvested_on", "2026-03-{last.zero_pad(2)}")
    .finish()
}

// The body of a sighting on this day of March, between two times such as "11:00".
pub fn sighting(day: Int, left_at: Str, returned_at: Str) -> Text {
  date = "2026-03-{day.zero_pad(2)}"
  json.object()
    .put("left_at", "{date}T{left_at}")
    .put("returned_at", "{date}T{returned_at}")
    .finish()
}

// The body of a move to this plot, between two times in minutes from the start of March.
pub fn move_to(plot: Str, start: Int, end: Int) -> Text {
  json.object()
    .put("to_plot", plot.cut_last('/').1 else panic("it's a path"))
    .put("from", time_of(start))
    .put("until", time_of(end))
    .finish()
}

pub fn from_the_5th_to(plot: Str) -> Text { move_to(plot, on(5), on(9)) }

// --- Setting up a scene.

pub fn sign_up(name: Str) -> TestClient {
  as_user(name).with_login(anonymous().post("/join", "name={name}&password={name}+password", :form))
}

// Makes a farm or a plot, and returns its path.
pub fn create(officer: TestClient, path: Str, name: Str) -> Text {
  id = officer.post(path, json.object().put("name", name).finish()).text_at("id")
  "{path}/{id}"
}

// Returns the path that takes the role away again.
pub fn give_role(officer: TestClient, farm: Str, name: Str, role: Str) -> Text {
  reply = officer.post("{farm}/people", json.object().put("name", name).put("role", role).finish())
  "{farm}/people/{reply.text_at("id")}"
}

pub fn new_plot(officer: TestClient) -> Text {
  create(officer, "{create(officer, "/farms", "Paje")}/plots", "Reef")
}

pub fn upload_tides(officer: TestClient, farm: Str, turns: [Turn]) {
  rows = turns.map(turn => "{local_time.format(turn.at)},{turn.height}\n")
  expect officer.post("{farm}/tides", "time,height_m\n{rows.join("")}", :text).status() == 200
}

// Makes a farm with `noon_lows` for this many days.
pub fn farm_with_noon_lows(officer: TestClient, days: Int = 6) -> Text {
  farm = create(officer, "/farms", "Paje")
  upload_tides(officer, farm, noon_lows(days))
  farm
}

// Makes a farm on the simulated shore, with tides for the first week of March 2026.
pub fn farm_on_the_shore(officer: TestClient) -> Text {
  farm = create(officer, "/farms", "Paje")
  upload_tides(officer, farm, shore.tide_table(7).turns)
  farm
}

// Makes a plot with these files, and a planting from one day of March through another.
pub fn logged_plot(
  officer: TestClient,
  farm: Str,
  name: Str,
  files: [Text],
  planted: (Int, Int) = (1, 31),
) -> Text {
  plot = create(officer, "{farm}/plots", name)
  for file in files {
    expect officer.post("{plot}/readings", file, :text).status() == 200
  }

  expect officer.post("{plot}/plantings", planting_on(planted.0, planted.1)).status() == 201
  plot
}

// Returns a farm, a flat that has all of `carried_log`, and a channel that has these files.
pub fn flat_and_channel(officer: TestClient, channel_files: [Text] = []) -> (Text, Text, Text) {
  farm = farm_with_noon_lows(officer, 8)
  flat = logged_plot(officer, farm, "Flat", [carried_log()], planted: (1, 8))
  channel = logged_plot(officer, farm, "Channel", channel_files, planted: (1, 8))
  (farm, flat, channel)
}

// Records a sighting, and returns its path.
pub fn sight(officer: TestClient, plot: Str, day: Int, left_at: Str, returned_at: Str) -> Text {
  reply = officer.post("{plot}/sightings", sighting(day, left_at, returned_at))
  expect reply.status() == 201
  "{plot}/sightings/{reply.text_at("id")}"
}

// --- Reading back what the server shows.

// The readings that a plot has for 2 March 2026, as "00:10 28".
pub fn saved_readings(reader: TestClient, readings: Str) -> List<Text> {
  reply = json.parse(reader.get("{readings}?from=2026-03-02&to=2026-03-02").body)
  reply.at("readings").items().map(reading => {
    "{reading.at("time").text()[11..16]} {reading.at("temperature_c").float()}"
  })
}

// A plot's readings in March, each as its day, time and minutes, such as "05T00:10 10".
pub fn reading_lengths(reader: TestClient, plot: Str) -> List<Text> {
  json.parse(reader.get("{plot}/readings?{march}").body).at("readings").items().map(reading => {
    "{reading.at("time").text()[8..16]} {reading.at("minutes").int()}"
  })
}

// A plot's stretches, each as its time of day and its minutes, such as "01:30 90".
pub fn stretches(reader: TestClient, plot: Str) -> List<Text> {
  json.parse(reader.get("{plot}/removals").body).at("removals").items().map(stretch => {
    "{stretch.at("from").text()[11..16]} {stretch.at("minutes").int()}"
  })
}

// A plot's sightings, each as its day and times, such as "02T11:00 15:00".
pub fn sighted_times(reader: TestClient, plot: Str) -> List<Text> {
  json.parse(reader.get("{plot}/sightings").body).at("sightings").items().map(seen => {
    "{seen.at("left_at").text()[8..16]} {seen.at("returned_at").text()[11..16]}"
  })
}

// Each sighting's delay and height, such as "60 1.200".
pub fn sighted_figures(reader: TestClient, plot: Str) -> List<Text> {
  json.parse(reader.get("{plot}/sightings").body).at("sightings").items().map(seen => {
    "{seen.at("delay_minutes").json()} {seen.at("height_m").json()}"
  })
}

pub const unknown_depth = `{"finding":"unknown","tide_delay_minutes":0,"disputed":false}`

pub const wet_depth = `{"finding":"stays_wet","tide_delay_minutes":0,"disputed":false,`
  + `"below_height_m":0.300,"min_mean_depth_m":1.800}`

// A plot's finding and its delay, with its band if it has one.
pub fn finding_of(reader: TestClient, plot: Str) -> Text {
  depth = reader.get("{plot}/depth")
  (finding, delay) = (depth.text_at("finding"), depth.int_at("tide_delay_minutes"))
  if finding != "dries" { return "{finding}, {delay} late" }
  "dries from {depth.json_at("min_height_m")} to {depth.json_at("max_height_m")}, {delay} late"
}

// The minutes that a plot's planting was submerged, exposed and uncertain.
pub fn verdict_minutes(reader: TestClient, plot: Str) -> (Int, Int, Int) {
  report = reader.get("{plot}/plantings")
  (
    report.int_at("plantings.0.heat.submerged.minutes"),
    report.int_at("plantings.0.heat.exposed.minutes"),
    report.int_at("plantings.0.heat.uncertain.minutes"),
  )
}

// Each plot's rank and name, its minutes of hot water and of uncertain heat, and its mean.
pub fn standings_to(reader: TestClient, farm: Str, last_day: Int) -> List<Text> {
  days = "from=2026-03-01&to=2026-03-{last_day.zero_pad(2)}"
  reply = json.parse(reader.get("{farm}/comparison?{days}").body)
  reply.at("plots").items().map(plot => {
    heat = plot.at("heat")
    [hot, doubtful, uncertain] = ["hot_water", "uncertain_and_hot", "uncertain"].map(
      kind => heat.at(kind).at("minutes").int()
    ) else panic("there are three")
    figures = "{hot} hot, {doubtful} of {uncertain} uncertain, {heat.at("mean_water_c").json()}"
    "{plot.at("rank").json()} {plot.at("name").text()}: {figures}"
  })
}

pub fn refusal_of(reply: scenarios.Reply) -> Text {
  "{reply.status()} {reply.text_at("error")}: {reply.text_at("message")}"
}
