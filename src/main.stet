// Heat on Seaweed Plots. routes/ has the HTTP API, state.stet has the data, access.stet says who
// may do what, and load.stet fetches a plot's data for the routes.
//
// What must never happen, and what stops it:
// - A minute is counted twice, or lost. A `Series` can't overlap, and laws.stet proves the count.
// - An upload is half saved, or changes a saved temperature. `readings.save` and `Series.merged`
//   claim that it's whole, and `State.rules` proves that no route changes a temperature.
// - A removed reading comes back. `State.rules` proves that no route leaves one in a stretch that
//   its plot remembers.
// - A move loses or changes a reading, or is half made. `readings.transfer` claims that none of
//   those happens, and is one change to the store.
// - A verdict is guessed. `judge.judge_all` claims that it's uncertain without a tide or a depth.
// - Air enters a water figure. `heat.tally` makes them all, and laws.stet proves that it doesn't.
// - A minute that an officer saw dry counts as water, or its plot stays wet. `judge.judge_all`
//   claims that neither happens, and laws.stet proves it of the water figures.
// - Sightings change a plot that has none. `judge.judge_all` claims that it goes by its swings
//   alone, and each report that it's judged by its own plot's sightings.
// - Plots are ranked over different times. `compare.compare` claims that they aren't, and
//   routes/comparison.stet that each rank goes to the right plot.
// - A slow logger shows that a plot stays wet. `judge.judge_all` claims that it takes three tides
//   that were closely logged, and that it's no lower than they fell.
// - A few stray swings show that a plot dries. `judge.judge_all` claims that it takes swings on a
//   quarter of the daytime ebbs that should have dried it.
// - A delete takes more than the dates that it was sent. One that takes a whole thing calls
//   `inputs.check_no_parameters`, and scenes/refusals.tests tries dates on every delete.
// - A refusal names a time in UTC. local_time.stet only writes a minute as a local time.
// - A stranger reads a farm. Its rows are `Private`, and only access.stet can open them. Each read
//   claims that a stranger gets the same 404.
// - Anyone but an officer changes a farm. `State.rules` proves that no route allows that.

import cores
import settings
import system
import server/auth
import server/config
import server/http
import server/members
import server/private_rows
import server/saved_state
import ./access
import ./routes/accounts
import ./routes/farms
import ./routes/people
import ./routes/tide_tables
import ./routes/plots
import ./routes/readings
import ./routes/removals
import ./routes/sighting_log
import ./routes/exposure
import ./routes/plantings
import ./routes/comparison
import ./state { database }

// A farm's rows can only be opened for its own people. That takes this claim and those in
// access.stet.
claim never uses private_rows.read_as except [access.viewer_for, access.officer_for]

fn add_routes(edit router: http.Router<Text>) {
  accounts.add_routes(edit router)
  farms.add_routes(edit router)
  people.add_routes(edit router)
  tide_tables.add_routes(edit router)
  plots.add_routes(edit router)
  readings.add_routes(edit router)
  removals.add_routes(edit router)
  sighting_log.add_routes(edit router)
  exposure.add_routes(edit router)
  plantings.add_routes(edit router)
  comparison.add_routes(edit router)
  router.health("/healthz", () => true)
}

fn sign_in(request: http.SignInRequest) -> auth.SignIn<Text> {
  members.identify_caller(request, database.members())
}

// HOSTS lists the names that the server answers to, and DATA is the folder for its data.
fn main() {
  system.private_file_modes()  // so that this machine's other users can't read what it saves
  host = settings.host("HOST") else "127.0.0.1"
  port = settings.port("PORT") else 8080

  http_config = http.Config { max_body: 65_536 }

  // Check the settings first, since opening the data may upgrade it, and that can't be undone.
  http_config.validate(host)
  options = saved_state.Options { members: members.Options { names: :words } }
  with saved_state.Store = database.open(options) {
    // Up to four cores serve requests. They share what's provided above, and each has its own
    // copy of anything that's created inside this call.
    cores.each(config.core_count(port), _ => {
      http.serve(
        host,
        port,
        http_config,
        sign_in,
        http.coded_errors,
        add_routes,
        store: database.upkeep(),
      )
    })
  }
}
