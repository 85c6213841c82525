// The times when an officer saw a plot's logger out of the water, and what they say about it.
import server/store
import ./periods { Period }
import ./tides { Metres, TideTable }

pub const shortest_sighting = 30
pub const longest_sighting = 6 * 60

// The water left the logger at the period's start, and came back at its end.
pub data Sighting { id: Text, period: Period }
  where shortest_sighting <= period.end - period.start <= longest_sighting

// All of one plot's sightings.
pub type Sightings { pub readonly list: List<Sighting> }
  // They're in order, and no minute belongs to two of them.
  claim every i in 1..@list.size { @list[i - 1].period.end <= @list[i].period.start }
  claim @list.size <= 100

pub Sightings is store.Row, Equal

pub fn Sightings.empty() -> Sightings { Sightings { list: [] } }

pub spec fn Sightings.has(self, minute: Int) -> Bool {
  any own in @list { own.period.start <= minute < own.period.end }
}

// Whether any of them shares a minute with this period.
pub fn Sightings.overlap(self, period: Period) -> Bool {
  claim result == any own in @list {
    own.period.start < period.end and period.start < own.period.end
  }

  @list.get(@count_ended_by(period)) is some(next) and next.period.start < period.end
}

fn Sightings.count_ended_by(self, period: Period) -> Int {
  @list.partition_point(own => own.period.end <= period.start)
}

const most_sightings = 100

pub type Refusal = overlaps | too_many

pub fn Sightings.including(self, take added: Sighting) -> Sightings {
  claim fails == (@overlap(added.period) or @list.size == 100)
  claim if succeeds { is_permutation(result.list, @list + [old added]) }

  if @overlap(added.period) { fail Refusal.overlaps }
  if @list.size == most_sightings { fail Refusal.too_many }
  var list = copy @list
  list.insert(@count_ended_by(added.period), added)
  Sightings { list }
}

// Returns none if there's no such sighting.
pub fn Sightings.without(self, id: Str) -> Sightings? {
  claim (result is none) == every own in @list { own.id != id }
  claim if result is some(rest) { rest.list == @list.filter(own => own.id != id) }

  list = @list.filter(own => own.id != id)
  if list.size < @list.size { Sightings { list } } else { none }
}

// What a usable sighting says: how many minutes after the table's tide the plot's comes, and how
// high its logger lies.
pub data Estimate { delay: Int, height: Metres }

// One for each sighting, in order. It's none for a sighting that's unusable.
pub fn Sightings.estimates(self, table: TideTable) -> List<Estimate?> {
  claim result.size == @list.size
  claim every estimate in result {
    if estimate is some(usable) {
      -60 <= usable.delay <= 120 and table.mean_level() is some(level) and usable.height <= level
    }
  }

  // Working out the mean level reads the whole table.
  if @list.is_empty() { return [] }
  mean_level = table.mean_level()
  @list.map(own => own.estimate(table, try mean_level))
}

pub fn Sightings.usable(self, table: TideTable) -> List<Estimate> {
  claim result.size <= @list.size
  claim every estimate in result {
    table.mean_level() is some(level) and estimate.height <= level
  }

  @estimates(table).filter_map(estimate => estimate)
}

const least_delay = -60
const most_delay = 120

// A plot is dry for as long before its own low water as after it.
fn Sighting.estimate(self, table: TideTable, mean_level: Metres) -> Estimate? {
  middle = @period.start + @period.minutes() / 2
  low_water =
    try table.low_water_in(Period { start: middle - most_delay, end: middle - least_delay + 1 })
  delay = middle - low_water.at

  // Each end is now within 3 hours of low water, and no turn is nearer to it than that. So if the
  // table has both ends, it covers all that's between them.
  left = try table.height_at(@period.start - delay)
  returned = try table.height_at(@period.end - delay)
  height = (left + returned).div(2, :half_even)
  if height <= mean_level { Estimate { delay, height } } else { none }
}

// How many minutes after the table's a plot's own tide comes. It's the median, and the lesser of
// two middle ones.
pub fn tide_delay(usable: [Estimate]) -> Int {
  if usable.is_empty() { return 0 }
  usable.map(estimate => estimate.delay).sorted()[(usable.size - 1) / 2]
}
