fn turn(hour: Int, height: Metres) -> Turn { Turn { at: hour * 60, height } }

fn one_tide() -> TideTable {
  TideTable.empty().updated([turn(12, 3.0), turn(0, 4.0), turn(6, 0.0)])
}

fn heights(tides: TideTable, start: Minute, end: Minute) -> Text {
  tide = tides.during(Period { start, end }) else return "unknown"
  "{tide.lowest} to {tide.highest}"
}

test "the tide follows a cosine between turns" {
  expect heights(one_tide(), 0, 120) == "3.000 to 4.000"
  expect heights(one_tide(), 180, 240) == "1.000 to 2.000"
  expect heights(one_tide(), 600, 720) == "2.250 to 3.000"
}

test "a period across a turn reaches that turn's height" {
  expect heights(one_tide(), 300, 480) == "0.000 to 0.750"
}

type Start = Int where 0 <= it <= 540
type Length = Int where 1 <= it <= 180

test "a period's range is that of the tide at each of its minutes" (start: Start, length: Length) {
  millimetres = List.filled_by(length + 1, elapsed => {
    minute = start + elapsed
    range = if minute < 360 { 4000.0 } else { 3000.0 }
    (range * (pi * F64(minute - 360) / 720.0).sin().powi(2)).round().to_int()
      else panic("it's small")
  })

  tide = one_tide().during(Period { start, end: start + length }) else panic("it's covered")
  expect tide.lowest.units == millimetres.min() and tide.highest.units == millimetres.max()
}

test "an ebb and the flood after it share their low water" {
  start = each(0, 359, 360, 719)
  expect one_tide().during(Period { start, end: start + 1 }) is some(tide)
    and tide.low_water == turn(6, 0.0)
    and tide.is_rising == (start >= 360)
}

test "the tide is unknown outside the table and in its gaps" {
  tides = one_tide().updated([turn(24, 3.5), turn(30, 0.5)])
  start = each(-1, 711, 1000, 1439, 1791)
  expect heights(tides, start, start + 10) == "unknown"
  expect heights(TideTable.empty(), start, start + 10) == "unknown"
}

test "a correction replaces the turns that it's near" {
  expect one_tide().updated([turn(7, 0.2)]).turns == [turn(0, 4.0), turn(7, 0.2), turn(12, 3.0)]
  expect one_tide().updated(one_tide().turns) == one_tide()
  expect one_tide().updated([]) == one_tide()
}

test "a correction replaces a turn that's 3 hours from it, and no further" {
  expect one_tide().updated([turn(15, 3.5)]).turns == [turn(0, 4.0), turn(6, 0.0), turn(15, 3.5)]
  later = Turn { at: 15 * 60 + 1, height: 0.5 }
  expect one_tide().updated([later]).turns == one_tide().turns + [later]
}

test "a newer table replaces a turn that it covers, though none of its own is near" {
  expect one_tide().updated([turn(2, 4.1), turn(10, 0.1)]).turns == [turn(2, 4.1), turn(10, 0.1)]
}

test "turns that are far apart leave those between them alone" {
  expect one_tide().updated([turn(-100, 1.0), turn(100, 1.0)]).turns[1..4] == one_tide().turns
}

test "a table that isn't of high and low waters is refused" {
  expect one_tide().updated([turn(30, 1.0), turn(31, 2.0)]) fails :too_close(1860)
  expect one_tide().updated([turn(18, each(3.0, 3.5))]) fails :not_alternating(1080)
}

test "turns may be 3 hours apart, and the tide is known across 9" {
  (step, is_known) = each((180, true), (540, true), (541, false))
  tides = TideTable.empty().updated([turn(0, 4.0), Turn { at: step, height: 0.0 }])
  expect (heights(tides, 0, 10) != "unknown") == is_known
  expect one_tide().updated([turn(30, 1.0), Turn { at: 1979, height: 2.0 }]) fails :too_close(1979)
}

test "turns have to alternate across 9 hours, but not across a gap" {
  expect one_tide().updated([turn(21, 3.5)]) fails :not_alternating(1260)
  expect one_tide().updated([turn(22, 0.5), turn(28, 3.5)]).turns.size == 5
}

test "drying times run across low water, and stop at the window's edge" {
  day = Period { start: 0, end: 1440 }
  expect one_tide().times_below(0.75, day).list == [Period { start: 258, end: 480 }]
  expect one_tide().times_below(0.75, Period { start: 300, end: 400 }).minutes() == 100
  expect one_tide().times_below(0.0, day).list == []
  expect one_tide().coverage(day).list == [Period { start: 0, end: 720 }]
}

test "a later tide has the same heights, and is known for as long" {
  delay = each(-60, 0, 120)
  later = one_tide().later_by(delay)
  expect heights(later, 300 + delay, 480 + delay) == "0.000 to 0.750"
  expect later.coverage(Period { start: -1440, end: 1440 }).list
    == [Period { start: delay, end: 720 + delay }]
}

expect one_tide().mean_level() == 1.75
expect TideTable.empty().mean_level() is none
