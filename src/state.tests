// These tests break each rule in `State.rules` on purpose. The routes never do, so nothing else
// would notice if a rule were weakened or removed.
import ./series { Sample }

// Returns whether the rules let `member` make this edit to a State with one farm, Paje, where Asha
// is the officer and Mwana is a grower. It has one plot, with one planting.
fn is_allowed(member: Str, make_edit: fn(edit State)) -> Bool {
  var before = State {}
  add_farm(edit before, "paje", "asha")
  before.roles.put(("paje", "mwana"), :grower)
  add_plot(edit before, 1)
  before.series.put(("paje", "1"), Private("paje", Series.empty()))
  add_planting(edit before, 1)
  var after = copy before, tx = saved_state.fake_tx(member, Moment.epoch())
  make_edit(edit after)
  saved_state.run_rules(before, after, edit tx)
  tx.broken_rule is none
}

fn add_farm(edit state: State, id: Str, founder: Str) {
  state.farms.put(id, Private(id, Farm { name: "A farm", founder }))
  state.roles.put((id, founder), :officer)
}

fn add_plot(edit state: State, id: Int) {
  state.plots.put(("paje", "{id}"), Private("paje", Plot { name: "A plot" }))
}

fn add_planting(edit state: State, id: Int) {
  planting = Planting { name: "Cottonii", planted_on: Date.from_day_number(0), harvested_on: none }
  state.plantings.put(("paje", "1", "{id}"), Private("paje", planting))
}

test "only a farm's officers change it" {
  member = each("asha", "mwana", "stranger", "")
  is_officer = member == "asha"
  renamed = Private("paje", Farm { name: "Renamed", founder: "asha" })
  expect is_allowed(member, state => state.farms.put("paje", renamed)) == is_officer
  expect is_allowed(member, state => state.roles.put(("paje", "mwana"), :officer)) == is_officer
  tides = Private("paje", TideTable.empty())
  expect is_allowed(member, state => state.tides.put("paje", tides)) == is_officer
  expect is_allowed(member, state => add_plot(edit state, 0)) == is_officer
  series = Private("paje", Series.empty())
  expect is_allowed(member, state => state.series.put(("paje", "0"), series)) == is_officer
  removed = Private("paje", Periods.empty())
  expect is_allowed(member, state => state.removals.put(("paje", "1"), removed)) == is_officer
  seen = Private("paje", Sightings.empty())
  expect is_allowed(member, state => state.sightings.put(("paje", "1"), seen)) == is_officer
  expect is_allowed(member, state => add_planting(edit state, 0)) == is_officer
}

test "a row belongs to the farm that it's saved under" {
  owner = each("paje", "uroa")
  is_own = owner == "paje"
  farm = Private(owner, Farm { name: "Renamed", founder: "asha" })
  expect is_allowed("asha", state => state.farms.put("paje", farm)) == is_own
  tides = Private(owner, TideTable.empty())
  expect is_allowed("asha", state => state.tides.put("paje", tides)) == is_own
  plot = Private(owner, Plot { name: "Renamed" })
  expect is_allowed("asha", state => state.plots.put(("paje", "1"), plot)) == is_own
  series = Private(owner, Series.empty())
  expect is_allowed("asha", state => state.series.put(("paje", "1"), series)) == is_own
  removed = Private(owner, Periods.empty())
  expect is_allowed("asha", state => state.removals.put(("paje", "1"), removed)) == is_own
  seen = Private(owner, Sightings.empty())
  expect is_allowed("asha", state => state.sightings.put(("paje", "1"), seen)) == is_own
  planting = Planting { name: "Spinosum", planted_on: Date.from_day_number(0), harvested_on: none }
  expect is_allowed(
    "asha",
    state => state.plantings.put(("paje", "1", "1"), Private(owner, planting)),
  ) == is_own
}

test "a member founds at most 20 farms" {
  expect is_allowed("asha", state => for i in 1..20 { add_farm(edit state, "{i}", "asha") })
  expect not is_allowed("asha", state => for i in 1..21 { add_farm(edit state, "{i}", "asha") })
}

test "a farm keeps an officer" {
  expect not is_allowed("asha", state => state.roles.remove(("paje", "asha")))
  expect not is_allowed("asha", state => state.roles.put(("paje", "asha"), :grower))
}

test "a farm has at most 1,000 people" {
  total = each(1_000, 1_001)
  expect is_allowed(
    "asha",
    state => for i in 2..total { state.roles.put(("paje", "{i}"), :grower) },
  ) == (total == 1_000)
}

test "a farm has at most 500 plots" {
  total = each(500, 501)
  expect is_allowed("asha", state => for i in 0..total { add_plot(edit state, i) })
    == (total == 500)
}

test "a plot has at most 200 plantings" {
  total = each(200, 201)
  expect is_allowed("asha", state => for i in 0..total { add_planting(edit state, i) })
    == (total == 200)
}

test "a plot can't be removed without its plantings" {
  expect not is_allowed("asha", state => {
    state.plots.remove(("paje", "1"))
    state.series.remove(("paje", "1"))
  })
}

test "nor without its readings" {
  keeps_readings = each(false, true)
  expect is_allowed("asha", state => {
    state.plots.remove(("paje", "1"))
    state.plantings.remove(("paje", "1", "1"))
    if not keeps_readings { state.series.remove(("paje", "1")) }
  }) == not keeps_readings
}

test "nor without its stretches" {
  expect not is_allowed("asha", state => {
    state.plots.remove(("paje", "1"))
    state.plantings.remove(("paje", "1", "1"))
    state.series.remove(("paje", "1"))
    state.removals.put(("paje", "1"), Private("paje", Periods.empty()))
  })
}

test "nor without its sightings" {
  expect not is_allowed("asha", state => {
    state.plots.remove(("paje", "1"))
    state.plantings.remove(("paje", "1", "1"))
    state.series.remove(("paje", "1"))
    state.sightings.put(("paje", "1"), Private("paje", Sightings.empty()))
  })
}

fn readings(count: Int) -> Private<Series> {
  Private("paje", Series.of(List.filled_by(count, at => Sample { at, temperature: 28.0 })))
}

test "a farm has at most 10,000,000 readings" {
  set_time_limit(120s)
  (on_each_plot, one_more) = (readings(100_000), readings(100_001))
  for is_over in [false, true] {
    expect is_allowed("asha", state => {
      for plot in 0..100 { state.series.put(("paje", "{plot}"), on_each_plot) }
      if is_over { state.series.put(("paje", "0"), one_more) }
    }) == not is_over
  }
}
