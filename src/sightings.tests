import math { pi }
import ./tides { Turn }

fn sighting(start: Int, end: Int) -> Sighting {
  Sighting { id: "{start}", period: Period { start, end } }
}

test "sightings may meet, but can't share a minute" {
  seen = Sightings.empty().including(sighting(100, 200))
  (start, end) = each((71, 101), (199, 229), (120, 150), (50, 250), (100, 200))
  expect seen.including(sighting(start, end)) fails :overlaps
  expect seen.including(sighting(200, 230)).including(sighting(70, 100)).list.map(own => own.id)
    == ["70", "100", "200"]
}

test "a plot has at most 100 sightings" {
  var seen = Sightings.empty()
  for i in 0..100 { seen = seen.including(sighting(30 * i, 30 * i + 30)) }
  expect seen.including(sighting(-30, 0)) fails :too_many
  expect seen.without("60") is some(rest) and rest.including(sighting(-30, 0)).list.size == 100
}

test "removing a sighting leaves the others" {
  seen = Sightings.empty().including(sighting(0, 30)).including(sighting(30, 60))
  expect seen.without("0")?.list == [sighting(30, 60)]
  expect seen.without("60") is none
}

fn table_of(turns: [(Int, Metres)]) -> TideTable {
  TideTable.empty().updated(turns.map(((at, height)) => Turn { at, height }))
}

// Its mean level is 2.1 m.
fn low_at_720() -> TideTable { table_of([(360, 3.9), (720, 0.3), (1080, 3.9)]) }

fn estimate_of(start: Int, end: Int, table: TideTable) -> Estimate? {
  Sightings.empty().including(sighting(start, end)).estimates(table)[0]
}

test "a sighting's middle is rounded down, and is from an hour before low water to two after" {
  (start, end, delay): (Int, Int, Int?) =
    each((644, 675, none), (645, 675, -60), (825, 856, 120), (826, 856, none), (345, 375, none))
  expect estimate_of(start, end, low_at_720())?.delay == delay
}

test "a low water is found beside a high water that's in reach too" {
  table = table_of([(540, 3.9), (720, 0.3), (900, 3.9)])
  expect estimate_of(630, 690, table)?.delay == -60
  expect estimate_of(810, 870, table)?.delay == 120
}

test "a sighting may be at mean sea level, but not above it" {
  expect estimate_of(540, 900, low_at_720()) == Estimate { delay: 0, height: 2.1 }
  expect estimate_of(540, 900, table_of([(360, 3.9), (720, 0.3), (1070, 3.9)])) is none
}

test "the table has to cover a sighting once it's moved back, and needn't before" {
  // The later turns only raise the mean level.
  ends_early = table_of([(360, 1.3), (720, 0.3), (900, 1.3), (5000, 9.0), (5360, 8.0)])
  expect estimate_of(660, 1020, ends_early) == Estimate { delay: 120, height: 1.05 }

  (before, after) = each((360, 1261), (179, 1080))
  expect estimate_of(690, 750, table_of([(before, 3.9), (720, 0.3), (after, 3.9)])) is none
  expect estimate_of(720, 780, table_of([(720, 0.3), (1080, 3.9)])) is none
  expect estimate_of(660, 720, table_of([(360, 3.9), (720, 0.3)])) is none
  expect estimate_of(690, 750, TideTable.empty()) is none
}

// The minutes until the next turn, where over 540 is a gap, and how far each is from 2 m, in cm.
type TurnStep = Int where 180 <= it <= 560
type Reach = Int where 1 <= it <= 200
type DrawnTurns = List<(TurnStep, Reach)> where 3 <= it.size <= 6
type Length = Int where 30 <= it <= 360

// The tide in millimetres, on the step that holds this minute.
fn plain_height(turns: [Turn], minute: Int) -> Int? {
  for i in 1..turns.size {
    (from, to) = (turns[i - 1], turns[i])
    if from.at <= minute <= to.at and to.at - from.at <= 540 {
      share = (1.0 - (pi * F64(minute - from.at) / F64(to.at - from.at)).cos()) / 2.0
      moved = (share * F64(to.height.units - from.height.units)).round()
      return from.height.units + (moved.to_int() else panic("it's small"))
    }
  }

  none
}

// Tries each delay in turn. The low waters are those below 2 m.
fn plain_estimate(start: Int, end: Int, table: TideTable) -> Estimate? {
  for delay in -60..=120 {
    low_at = (start + end).floor_div(2) - delay
    if not table.turns.any(turn => turn.at == low_at and turn.height < 2.0) { continue }
    for minute in start..=end { _ = try plain_height(table.turns, minute - delay) }
    [left, returned] = [start, end].filter_map(at => plain_height(table.turns, at - delay))
      else panic("both are covered")
    height = Metres.units(left + returned).div(2, :half_even)
    return if height > (try table.mean_level()) { none } else { Estimate { delay, height } }
  }

  none
}

test "a sighting says what a plain search of the table does" (drawn: DrawnTurns, length: Length) {
  var turns = List<(Int, Metres)>(), at = -1000
  for i, (step, reach) in drawn {
    turns.push((at, Metres.units(2000 + if i % 2 == 0 { 10 * reach } else { -10 * reach })))
    at += step
  }

  table = table_of(turns)
  for start in -1400..at by 23 {
    expect estimate_of(start, start + length, table) == plain_estimate(start, start + length, table)
  }
}

test "a plot's delay is the median, and the lesser of two middle ones" {
  (delays, expected): (List<Int>, Int) = each(
    ([], 0),
    ([-20], -20),
    ([60, 30], 30),
    ([10, -30], -30),
    ([60, 30, 40], 40),
    ([120, 5, 0, 7], 5),
  )
  expect tide_delay(delays.map(delay => Estimate { delay, height: 1.0 })) == expected
}
