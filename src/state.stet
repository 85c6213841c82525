// The stored data, and the rules that every change to it follows.
import json { Json }
import time { Date }
import server/private_rows { Private }
import server/saved_state { Tx }
import server/store
import ./access
import ./periods { Periods }
import ./series { Series }
import ./sightings { Sightings }
import ./tides { TideTable }

pub type Name = Text where it.size <= 200, not it.is_blank(), "can't be blank"

pub type Role = officer | grower
pub Role is Json

pub data Farm { name: Name, founder: Text }

pub data FarmIndexes { founder: store.Index<Text> }

pub FarmIndexes is store.Indexes<Text, Private<Farm>> {
  fn add_keys(edit self, _id: Text, farm: Private<Farm>) {
    @founder.add(farm.read_for_index(@founder).founder)
  }
}

pub data RoleIndexes { member: store.Index<Text> }

pub RoleIndexes is store.Indexes<(Text, Text), Role> {
  fn add_keys(edit self, key: (Text, Text), _role: Role) { @member.add(key.1) }
}

pub data Plot { name: Name }

// It's in the water on both of these days, and those between.
pub data Planting { name: Name, planted_on: Date, harvested_on: Date? }
  where planted_on <= (harvested_on else planted_on)

// These count readings, for the quotas.
pub data SeriesIndexes { farm: store.Index<Text>, plot: store.Index<Text> }

pub SeriesIndexes is store.Indexes<(Text, Text), Private<Series>> {
  fn add_keys(edit self, key: (Text, Text), stored: Private<Series>) {
    reading_count = stored.read_for_index(@farm).readings.size
    @farm.add_amount(key.0, reading_count)
    @plot.add_amount(key.1, reading_count)
  }
}

// This counts stretches, for their quota.
pub data RemovalIndexes { plot: store.Index<Text> }

pub RemovalIndexes is store.Indexes<(Text, Text), Private<Periods>> {
  fn add_keys(edit self, key: (Text, Text), stored: Private<Periods>) {
    @plot.add_amount(key.1, stored.read_for_index(@plot).list.size)
  }
}

// Every key begins with a farm's id, and that farm is the owner of each `Private` row.
pub type State {
  pub farms: store.Table<Text, Private<Farm>, store.InMemory, FarmIndexes> = store.Table(),
  // By farm and member.
  pub roles: store.Table<(Text, Text), Role, store.InMemory, RoleIndexes> = store.Table(),
  pub tides: store.Table<Text, Private<TideTable>> = store.Table(),
  // By farm and plot.
  pub plots: store.Table<(Text, Text), Private<Plot>> = store.Table(),
  pub series: store.Table<(Text, Text), Private<Series>, store.InMemory, SeriesIndexes> =
    store.Table(),
  // The stretches that uploads leave out. A plot has no row here until it needs one.
  pub removals: store.Table<(Text, Text), Private<Periods>, store.InMemory, RemovalIndexes> =
    store.Table(),
  // A plot has no row here until its first sighting.
  pub sightings: store.Table<(Text, Text), Private<Sightings>> = store.Table(),
  // By farm, plot and planting.
  pub plantings: store.Table<(Text, Text, Text), Private<Planting>> = store.Table(),
}

pub State is store.Tables

pub const database = saved_state.Database<State>.new()

pub fn State.role(self, farm: Str, member: Str) -> Role? { @roles.get((farm, member)) }

pub spec fn State.tides_of(self, farm: Str) -> TideTable? { access.contents(@tides.row(farm)) }

pub spec fn State.has_plot(self, plot: (Text, Text)) -> Bool {
  access.contents(@series.row(plot)) is not none
}

pub spec fn State.logged_at(self, plot: (Text, Text)) -> Series {
  access.contents(@series.row(plot)) else Series.empty()
}

pub spec fn State.removed_from(self, plot: (Text, Text)) -> Periods {
  access.contents(@removals.row(plot)) else Periods.empty()
}

pub spec fn State.seen_at(self, plot: (Text, Text)) -> Sightings {
  access.contents(@sightings.row(plot)) else Sightings.empty()
}

// Anyone may found a farm, and from then on only its officers may change it.
fn State.may_change(self, farm: Str, member: Str) -> Bool {
  not @farms.has(farm) or @role(farm, member) == :officer
}

fn is_owned_by<T>(farm: Str, row: Private<T>?) -> Bool {
  if row is some(saved) { saved.owner == farm } else { true }
}

// A change may add readings to a plot or remove some, but any that stays keeps its temperature.
pub spec fn State.keeps_temperatures_of(self, before: State) -> Bool {
  every key: (Text, Text) { @logged_at(key).agrees_with(before.logged_at(key)) }
}

// No plot holds a reading that was taken in one of its remembered stretches.
spec fn State.keeps_removed_out(self) -> Bool {
  every key: (Text, Text) {
    every reading in @logged_at(key).readings { not @removed_from(key).has(reading.period.start) }
  }
}

// So it's true of a new server, and of data that was saved before stretches were remembered.
pub proof fn holds_with_no_stretches(state: State) {
  require every key: (Text, Text) { state.removals.row(key) is none }
  claim state.keeps_removed_out()
}

pub State is saved_state.Stored {
  keeps_members = true

  fn rules(before: State, after: State, edit tx: Tx) {
    // A new table won't compile until it's listed here.
    State { farms, roles, tides, plots, series, removals, sightings, plantings } = after

    by_officer = farms.all_changes(
      before.farms,
      (farm, _, _) => before.may_change(farm, tx.user_id),
    )
      and roles.all_changes(before.roles, (key, _, _) => before.may_change(key.0, tx.user_id))
      and tides.all_changes(before.tides, (farm, _, _) => before.may_change(farm, tx.user_id))
      and plots.all_changes(before.plots, (key, _, _) => before.may_change(key.0, tx.user_id))
      and series.all_changes(before.series, (key, _, _) => before.may_change(key.0, tx.user_id))
      and removals.all_changes(before.removals, (key, _, _) => before.may_change(key.0, tx.user_id))
      and sightings.all_changes(
        before.sightings,
        (key, _, _) => before.may_change(key.0, tx.user_id),
      )
      and plantings.all_changes(
        before.plantings,
        (key, _, _) => before.may_change(key.0, tx.user_id),
      )
    kept_by_officer = tx.keeps_rule("only a farm's officers change it", by_officer)
    proved require kept_by_officer

    // A row's owner decides who can open it.
    owned_by_farm = farms.all_changes(before.farms, (farm, _, row) => is_owned_by(farm, row))
      and tides.all_changes(before.tides, (farm, _, row) => is_owned_by(farm, row))
      and plots.all_changes(before.plots, (key, _, row) => is_owned_by(key.0, row))
      and series.all_changes(before.series, (key, _, row) => is_owned_by(key.0, row))
      and removals.all_changes(before.removals, (key, _, row) => is_owned_by(key.0, row))
      and sightings.all_changes(before.sightings, (key, _, row) => is_owned_by(key.0, row))
      and plantings.all_changes(before.plantings, (key, _, row) => is_owned_by(key.0, row))
    kept_owned_by_farm =
      tx.keeps_rule("a row belongs to the farm that it's saved under", owned_by_farm)
    proved require kept_owned_by_farm

    // These are only proved, since testing them would read all of a plot's readings again.
    if not tx.skips_proof {
      proved require after.keeps_temperatures_of(before)
      proved require if before.keeps_removed_out() { after.keeps_removed_out() }
    }

    tx.guard_rule(
      "a farm keeps an officer",
      roles.all_changes(
        before.roles,
        (key, _, _) => roles.all().under(key.0).values().has(:officer),
      ),
      message: "A farm needs at least one officer.",
    )

    tx.guard_rule(
      "a farm has at most 1,000 people",
      roles.all_changes(before.roles, (key, _, _) => roles.count_under(key.0) <= 1_000),
      message: "A farm can have at most 1,000 people.",
    )

    tx.guard_rule(
      "a farm has at most 500 plots",
      plots.all_changes(before.plots, (key, _, _) => plots.count_under(key.0) <= 500),
      message: "A farm can have at most 500 plots.",
    )

    tx.guard_rule(
      "readings stay within their quotas",
      series.all_changes(before.series, ((farm, plot), _, _) => {
        series.sum_by(it => it.plot, plot) <= 600_000
          and series.sum_by(it => it.farm, farm) <= 10_000_000
      }),
      message: "A plot can hold at most 600,000 readings, and a farm 10,000,000.",
    )

    tx.guard_rule(
      "a plot remembers at most 1,000 stretches",
      removals.all_changes(
        before.removals,
        ((_, plot), _, _) => removals.sum_by(it => it.plot, plot) <= 1_000,
      ),
      message: "A plot can remember at most 1,000 removed stretches.",
    )

    tx.guard_rule(
      "a plot has at most 200 plantings",
      plantings.all_changes(
        before.plantings,
        ((farm, plot, _), _, _) => plantings.count_under((farm, plot)) <= 200,
      ),
      message: "A plot can have at most 200 plantings.",
    )

    kept_removed_together = tx.keeps_rule(
      "a plot's readings, stretches, sightings and plantings are removed with it",
      plots.all_changes(before.plots, (key, _, _) => {
        plots.has(key)
          or (not series.has(key)
            and not removals.has(key)
            and not sightings.has(key)
            and plantings.count_under(key) == 0)
      }),
    )
    proved require kept_removed_together

    tx.guard_rule(
      "a member founds at most 20 farms",
      farms.count_by(it => it.founder, tx.user_id) <= 20,
      message: "You can found at most 20 farms.",
    )
  }
}
