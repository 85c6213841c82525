// A table of high and low waters, and the height of the tide between them.
import math { pi }
import server/store
import ./periods { Minute, Period, Periods }

pub type Metres = Decimal(3)

// A high or a low water. Heights are above the table's own zero, which is usually chart datum.
pub data Turn { at: Minute, height: Metres }

// The tide turns about every 6 hours. A step that's longer than `longest_step` is a gap in the
// table, where the tide is unknown.
pub const shortest_step = 3 * 60
const longest_step = 9 * 60

pub type TideTable { pub readonly turns: List<Turn> }
  // The turns are in order, and at least 3 hours apart.
  claim every i in 1..@turns.size { @turns[i].at - @turns[i - 1].at >= 180 }

pub TideTable is store.Row, Equal

pub fn TideTable.empty() -> TideTable { TideTable { turns: [] } }

// Whether this minute is between two turns that are at most 9 hours apart.
pub spec fn TideTable.knows(self, minute: Int) -> Bool {
  any i in 1..@turns.size {
    @turns[i - 1].at <= minute < @turns[i].at and @turns[i].at - @turns[i - 1].at <= 540
  }
}

pub spec fn TideTable.knows_all(self, period: Period) -> Bool {
  every minute in period.start..period.end { @knows(minute) }
}

// Whether this minute is on the ebb to the low water at `low_at`, or on the flood from it.
pub spec fn TideTable.is_on_tide(self, minute: Int, low_at: Int) -> Bool {
  any i in 1..@turns.size {
    @turns[i - 1].at <= minute < @turns[i].at
      and low_at
        == if @turns[i - 1].height < @turns[i].height { @turns[i - 1].at } else { @turns[i].at }
  }
}

// Each case holds the time of the turn that's at fault.
pub type BadTurn = too_close(Minute) | not_alternating(Minute)

// Returns this table with newer turns laid over it.
pub fn TideTable.updated(self, newer_turns: [Turn]) -> TideTable {
  // Every newer turn is there, and none is invented.
  claim if succeeds {
    every turn in newer_turns { result.turns.has(turn) }
  }

  claim if succeeds {
    every turn in result.turns { newer_turns.has(turn) or @turns.has(turn) }
  }

  newer = newer_turns.sorted_by(turn => turn.at)
  kept = @turns.filter(turn => not is_replaced(turn, newer))
  turns = (kept + newer).sorted_by(turn => turn.at)
  check_turns(turns)
  TideTable { turns }
}

// An older turn goes if the newer ones cover its time or come near it, so that a correction can
// move a turn. One that falls in a gap stays.
fn is_replaced(older: Turn, newer: [Turn]) -> Bool {
  next = newer.partition_point(turn => turn.at < older.at)
  step_to(newer, next) is not none
    or [next - 1, next].any(
      i => newer.get(i) is some(near) and (near.at - older.at).abs() <= shortest_step
    )
}

fn check_turns(turns: [Turn]) {
  claim if succeeds {
    every i in 1..turns.size { turns[i].at - turns[i - 1].at >= 180 }
  }

  var was_rising: Bool? = none
  for i in 1..turns.size {
    (earlier, turn) = (turns[i - 1], turns[i])
    step = turn.at - earlier.at
    if step < shortest_step { fail BadTurn.too_close(turn.at) }
    if step > longest_step {
      was_rising = none
      continue
    }

    is_rising = turn.height > earlier.height
    if turn.height == earlier.height or was_rising == is_rising {
      fail BadTurn.not_alternating(turn.at)
    }

    was_rising = is_rising
  }
}

// The same tides, this many minutes later.
pub fn TideTable.later_by(self, delay: Int) -> TideTable {
  claim result.turns.size == @turns.size and every i, turn in @turns {
    result.turns[i].at == turn.at + delay and result.turns[i].height == turn.height
  }

  claim if delay == 0 { identical(result, self) }

  TideTable { turns: @turns.map(turn => Turn { at: turn.at + delay, height: turn.height }) }
}

// What the tide did over a short period. Its direction is as of the period's start, and
// `low_water` is the one that it was then falling to or rising from.
pub data Tide { lowest: Metres, highest: Metres, is_rising: Bool, low_water: Turn }
  where lowest <= highest

// Returns none unless the table covers the whole period.
pub fn TideTable.during(self, period: Period) -> Tide? {
  require period.minutes() <= shortest_step  // So the tide turns at most once.
  claim (result is not none) == @knows_all(period)
  claim if result is some(tide) {
    @turns.has(tide.low_water) and @is_on_tide(period.start, tide.low_water.at)
  }

  next = @turns.partition_point(turn => turn.at <= period.start)
  step = try step_to(@turns, next)
  start = step.height_at(period.start)
  middle = step.height_at(min(period.end, step.to.at))
  end = if period.end <= step.to.at {
    middle
  } else {
    (try step_to(@turns, next + 1)).height_at(period.end)
  }

  is_rising = step.from.height < step.to.height
  Tide {
    lowest: min(start, min(middle, end)),
    highest: max(start, max(middle, end)),
    is_rising,
    low_water: if is_rising { step.from } else { step.to },
  }
}

// The height at the start of this minute, which may be the last that the table reaches.
pub fn TideTable.height_at(self, minute: Minute) -> Metres? {
  next = @turns.partition_point(turn => turn.at < minute)
  if @turns.get(next) is some(turn) and turn.at == minute { return turn.height }
  (try step_to(@turns, next)).height_at(minute)
}

// The first low water in `window` that the tide is known to rise from.
pub fn TideTable.low_water_in(self, window: Period) -> Turn? {
  claim if result is some(low) { @turns.has(low) and window.start <= low.at < window.end }

  for index in @turns.partition_point(turn => turn.at < window.start)..@turns.size {
    turn = @turns[index]
    if turn.at >= window.end { break }
    if step_to(@turns, index + 1) is some(step) and step.from.height < step.to.height {
      return turn
    }
  }

  none
}

// The mean level of the sea over the time that the table covers, or none if it covers none.
pub fn TideTable.mean_level(self) -> Metres? {
  steps = @steps()
  if steps.is_empty() { return none }
  steps.sum(step => step.from.height + step.to.height).div(2 * steps.size, :half_even)
}

// The minutes of `window` that the table covers.
pub fn TideTable.coverage(self, window: Period) -> Periods {
  var covered = Periods.empty()
  for step in @steps() { covered.append(step.period().overlap(window) else continue) }
  covered
}

// The minutes of `window` at whose start the tide is known to be below `height`.
pub fn TideTable.times_below(self, height: Metres, window: Period) -> Periods {
  var below = Periods.empty()
  for step in @steps() {
    part = step.period().overlap(window) else continue
    for minute in part.start..part.end {
      if step.height_at(minute) < height { below.append(Period { start: minute, end: minute + 1 }) }
    }
  }

  below
}

// One ebb or one flood.
data Step { from: Turn, to: Turn }

fn Step.period(self) -> Period { Period { start: @from.at, end: @to.at } }

fn TideTable.steps(self) -> List<Step> {
  var steps = List<Step>()
  for index in 1..@turns.size { steps.push(step_to(@turns, index) else continue) }
  steps
}

fn step_to(turns: [Turn], index: Int) -> Step? {
  step = Step { from: try turns.get(index - 1), to: try turns.get(index) }
  if step.to.at - step.from.at <= longest_step { step } else { none }
}

// Between two turns the tide follows half a cosine wave, which is how tide tables are usually read.
fn Step.height_at(self, minute: Minute) -> Metres {
  require @from.at <= minute <= @to.at

  phase = pi * F64(minute - @from.at) / F64(@to.at - @from.at)
  moved = F64((@to.height - @from.height).units) * (1.0 - phase.cos()) / 2.0
  @from.height + Metres.units(moved.round().to_int() else panic("it's within the tide's range"))
}
