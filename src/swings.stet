// Finds the sudden temperature swings that show a logger leaving the water or going back in.
import ./local_time
import ./periods { Minute, Period }
import ./series { Celsius, Reading, Series }
import ./tides { Metres, Tide, TideTable, Turn }

// What a logger felt from one high water to the next.
//
// Sun and cloud go on swinging the temperature while a logger is dry, so only the swing at the
// highest tide on each side can mark the water's edge. Those are the two that are kept.
pub data Cycle {
  low_water: Turn,
  logged_minutes: Int = 0,
  // The part of `logged_minutes` that frequent readings stand for.
  frequent_minutes: Int = 0,
  // Whether the minute of low water is one of those.
  saw_low_water: Bool = false,
  ebb_swing: Tide? = none,
  flood_swing: Tide? = none,
  // Whether its ebb had a swing, and still has one once half degrees are allowed for.
  has_sure_ebb_swing: Bool = false,
} where ebb_swing is not none or not has_sure_ebb_swing

// Returns each cycle in which something was logged, by the time of its low water.
pub fn cycles(logged: Series, table: TideTable) -> Map<Minute, Cycle> {
  claim every at, cycle in result {
    cycle.low_water.at == at
      and table.turns.has(cycle.low_water)
      and cycle.frequent_minutes <= closely_logged(logged, table, at)
      and (if cycle.saw_low_water { is_low_closely_logged(logged, table, at) })
  }

  var found = Map<Minute, Cycle>()
  for index, reading in logged.readings {
    invariant every at, cycle in found {
      cycle.low_water.at == at
        and table.turns.has(cycle.low_water)
        and cycle.frequent_minutes
          <= range_list(0, index).sum(i => close_minutes(logged, i, table, at))
        and (if cycle.saw_low_water { is_low_closely_logged(logged, table, at) })
    }

    low_water = (table.during(reading.period) else continue).low_water
    edit cycle = found.get_or_insert(low_water.at, Cycle { low_water })
    cycle.logged_minutes += reading.period.minutes()
    if is_frequent(logged.readings, index) {
      cycle.frequent_minutes += reading.period.minutes()
      if reading.period.has(low_water.at) { cycle.saw_low_water = true }
    }
  }

  Swings { all, sure } = find_swings(logged.readings)
  sure_ebbs = ebbs_of(sure, table)
  for swing in all {
    for tide in swing.tides(table) {
      edit cycle = found.get(tide.low_water.at) else panic("the swing was logged in it")
      cycle.add_swing(tide, sure_ebbs)
    }
  }

  found
}

fn Cycle.add_swing(edit self, tide: Tide, sure_ebbs: Set<Minute>) {
  edit kept = if tide.is_rising { @flood_swing } else { @ebb_swing }
  if kept is some(other) and other.highest >= tide.highest { return }
  kept = tide

  // A sure swing can take longer, and so start on an ebb that had no swing. That doesn't count.
  if not tide.is_rising { @has_sure_ebb_swing = sure_ebbs.has(@low_water.at) }
}

// Between slower readings, a logger can pass into mild air with no change that counts as sudden.
const longest_frequent_interval = 30

// A reading's length isn't enough to go by. Where a file's readings are slow and uneven, each still
// stands for just its usual interval.
fn is_frequent(readings: [Reading], index: Int) -> Bool {
  period = readings[index].period
  period.minutes() <= longest_frequent_interval and [index - 1, index + 1].any(i => {
    readings.get(i) is some(neighbour)
      and (neighbour.period.start - period.start).abs() <= longest_frequent_interval
  })
}

data Swing { earlier: Reading, later: Reading }

fn Swing.period(self) -> Period {
  Period { start: @earlier.period.start, end: @later.period.start }
}

// A swing can cross a high water, or an end of the table. It counts on each reading's own tide.
fn Swing.tides(self, table: TideTable) -> List<Tide> {
  throughout = table.during(@period())
  [@earlier, @later].filter_map(reading => {
    own = try table.during(reading.period)
    if throughout is some(tide) and tide.low_water == own.low_water { tide } else { own }
  })
}

// The ebbs that these swings count on, each by the time of its low water.
fn ebbs_of(swings: [Swing], table: TideTable) -> Set<Minute> {
  var ebbs = Set<Minute>()
  for swing in swings {
    for tide in swing.tides(table) {
      if not tide.is_rising { ebbs.add(tide.low_water.at) }
    }
  }

  ebbs
}

// The `sure` ones are those that rounding to half degrees can't explain. They needn't be between
// the same readings as any in `all`.
data Swings { all: List<Swing>, sure: List<Swing> }

fn find_swings(readings: [Reading]) -> Swings {
  var all = Distinct {}, sure = Distinct {}
  for index, later in readings {
    start = find_start(readings[..index], later, (a, b) => is_sudden_change(a, b)) else continue
    all.add(Swing { earlier: readings[start], later })

    // A sure swing is a swing too, so it can't start any later than that one.
    sure_start = find_start(readings[..=start], later, is_sure_change) else continue
    sure.add(Swing { earlier: readings[sure_start], later })
  }

  Swings { all: all.kept, sure: sure.kept }
}

// A logger's case takes a while to warm or cool, so a fast logger's readings are compared across
// this many minutes, and not just with their neighbours.
const shortest_swing = 10
const longest_swing = series.longest_interval + shortest_swing

// Finds the last of these readings that makes a swing with `later`, so that the swing is as narrow
// as the readings show it.
fn find_start(readings: [Reading], later: Reading, counts: fn(Reading, Reading) -> Bool) -> Int? {
  (earliest, latest) = (later.period.start - longest_swing, later.period.start - shortest_swing)
  for index, earlier in reverse readings {
    if earlier.period.start < earliest { break }
    if earlier.period.start <= latest and counts(earlier, later) { return index }
  }

  none
}

// Keeps one swing for each change, though several later readings may show it.
data Distinct { kept: List<Swing> = [], latest_start: Minute? = none }

fn Distinct.add(edit self, swing: Swing) {
  start = swing.period().start
  if @latest_start is some(latest) and start <= latest { return }
  @latest_start = start
  if not (@kept.last() is some(previous) and swing.is_tail_of(previous)) { @kept.push(swing) }
}

// A logger's case goes on settling, ever more slowly, after the water's edge has passed.
fn Swing.is_tail_of(self, previous: Swing) -> Bool {
  @period().start < previous.period().end and @period().minutes() > previous.period().minutes()
}

// `rounding` is taken off the difference between their temperatures.
fn is_sudden_change(earlier: Reading, later: Reading, rounding: Celsius = 0.0) -> Bool {
  change = (later.temperature - earlier.temperature).abs() - rounding
  is_sudden(change, later.period.start - earlier.period.start)
}

const half_degree: Celsius = 0.5

// A logger that reads in half degrees can make a change look that much larger than it was.
fn is_sure_change(earlier: Reading, later: Reading) -> Bool {
  is_coarse = [earlier, later].all(reading => reading.temperature.units % half_degree.units == 0)
  is_sudden_change(earlier, later, rounding: if is_coarse { half_degree } else { 0.0 })
}

// The sun can warm shallow water by 2 °C in an hour, so a swing has to be faster than that.
const smallest_swing: Celsius = 1.0
const slowest_swing_a_minute: Celsius = 0.04

fn is_sudden(change: Celsius, minutes: Int) -> Bool {
  change >= smallest_swing and change >= slowest_swing_a_minute * minutes
}

// A cycle is about 12½ hours.
const most_of_a_cycle = 11 * 60

// Whether a logger that dried out in this cycle should have shown it. At night the air is about as
// warm as the sea, and a swing can't be seen while the logger is off.
pub fn Cycle.would_show_drying(self) -> Bool {
  9 <= local_time.hour_of(@low_water.at) < 17 and @logged_minutes >= most_of_a_cycle
}

pub fn Cycle.has_swing(self) -> Bool { @ebb_swing is not none or @flood_swing is not none }

// Whether this cycle casts doubt on a drying. It takes more to show that there was none.
pub fn Cycle.is_calm(self) -> Bool { @would_show_drying() and not @has_swing() }

// Whether this cycle is evidence for or against a plot's staying wet. A swing is evidence from any
// logger, but the lack of one is only evidence from frequent readings that include low water.
pub fn Cycle.bears_on_staying_wet(self) -> Bool {
  @would_show_drying()
    and (@has_swing() or (@frequent_minutes >= most_of_a_cycle and @saw_low_water))
}

// --- The terms that claims use. None of this runs.

// How many minutes of the tide around this low water were logged by readings that stand for 30
// minutes or less, and have another within 30 minutes.
pub spec fn closely_logged(logged: Series, table: TideTable, low_at: Int) -> Int {
  range_list(0, logged.readings.size).sum(i => close_minutes(logged, i, table, low_at))
}

// Whether the minute of low water is one of those.
pub spec fn is_low_closely_logged(logged: Series, table: TideTable, low_at: Int) -> Bool {
  any i, reading in logged.readings {
    reading.period.start <= low_at < reading.period.end
      and close_minutes(logged, i, table, low_at) > 0
  }
}

spec fn close_minutes(logged: Series, index: Int, table: TideTable, low_at: Int) -> Int {
  reading = logged.readings.get(index) else return 0
  (start, end) = (reading.period.start, reading.period.end)
  is_close = (logged.readings.get(index - 1) is some(before) and start - before.period.start <= 30)
    or (logged.readings.get(index + 1) is some(after) and after.period.start - start <= 30)
  if is_close and end - start <= 30 and table.is_on_tide(start, low_at) { end - start } else { 0 }
}
