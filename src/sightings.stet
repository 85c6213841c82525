// The times when an officer saw a plot's logger out of the water.
import server/store
import ./periods { Period }

pub const shortest_sighting = 30
pub const longest_sighting = 6 * 60

// The water left the logger at the period's start, and came back at its end.
pub data Sighting { id: Text, period: Period }
  where shortest_sighting <= period.end - period.start <= longest_sighting

// All of one plot's sightings.
pub type Sightings { pub readonly list: List<Sighting> }
  // They're in order, and no minute belongs to two of them.
  claim every i in 1..@list.size { @list[i - 1].period.end <= @list[i].period.start }
  claim @list.size <= 100

pub Sightings is store.Row, Equal

pub fn Sightings.empty() -> Sightings { Sightings { list: [] } }

// Whether any of them shares a minute with this period.
pub fn Sightings.overlap(self, period: Period) -> Bool {
  claim result == any own in @list {
    own.period.start < period.end and period.start < own.period.end
  }

  @list.get(@count_ended_by(period)) is some(next) and next.period.start < period.end
}

fn Sightings.count_ended_by(self, period: Period) -> Int {
  @list.partition_point(own => own.period.end <= period.start)
}

const most_sightings = 100

pub type Refusal = overlaps | too_many

pub fn Sightings.including(self, take added: Sighting) -> Sightings {
  claim fails == (@overlap(added.period) or @list.size == 100)
  claim if succeeds { is_permutation(result.list, @list + [old added]) }

  if @overlap(added.period) { fail Refusal.overlaps }
  if @list.size == most_sightings { fail Refusal.too_many }
  var list = copy @list
  list.insert(@count_ended_by(added.period), added)
  Sightings { list }
}

// Returns none if there's no such sighting.
pub fn Sightings.without(self, id: Str) -> Sightings? {
  claim (result is none) == every own in @list { own.id != id }
  claim if result is some(rest) { rest.list == @list.filter(own => own.id != id) }

  list = @list.filter(own => own.id != id)
  if list.size < @list.size { Sightings { list } } else { none }
}
