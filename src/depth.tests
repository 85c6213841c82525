import ./shore { Logger }
import ./tides { Turn }

const mean_level: Metres = 2.1

fn inferred(logger: Logger) -> Depth {
  infer(swings.cycles(logger.record().series, shore.tide_table(logger.days)).values(), mean_level)
}

test "a simulated logger is inside the inferred band, and within 15 cm of its middle" {
  height: Metres = each(0.6, 1.0, 1.8)
  logger = Logger {
    height: F64(height.units) / 1000.0,
    interval: each(1, 10, 30, 60),
    seed: each(1, 2),
  }

  :dries(band) = inferred(logger) else panic("no drying was found")
  expect band.bottom <= height <= band.top
  expect (band.middle() - height).abs() <= 0.15
}

test "a logger below the lowest tide stays wet, if it reads often enough to show that" {
  height = each(-2.0, 0.0)
  expect inferred(Logger { height, interval: each(10, 30) }) == :stays_wet(0.3)
  expect inferred(Logger { height, interval: 60 }) == :unknown
}

test "a day's readings, or none, aren't enough for a plot that didn't dry" {
  expect inferred(Logger { height: 0.0, days: 1 }) == :unknown
  expect infer([], mean_level) == :unknown
}

// A fully logged cycle with low water at noon, and swings at these heights.
fn cycle(low: Metres, ebb: Metres? = none, flood: Metres? = none) -> Cycle {
  low_water = Turn { at: 540, height: low }
  Cycle {
    low_water,
    logged_minutes: 745,
    frequent_minutes: 745,
    saw_low_water: true,
    ebb_swing: ebb.map(at => Tide { lowest: at, highest: at, is_rising: false, low_water }),
    flood_swing: flood.map(at => Tide { lowest: at, highest: at, is_rising: true, low_water }),
    has_sure_ebb_swing: ebb is not none,
  }
}

test "two dryings locate a logger, and a stray swing doesn't move it" {
  drying = cycle(0.3, 1.0, 1.0)
  expect infer([drying], mean_level) == :unknown
  expect infer([drying, drying, cycle(0.3, 3.5)], mean_level)
    == :dries(Band { bottom: 0.9, top: 1.1 })
}

test "a plot that seems to be above mean sea level isn't believed" {
  expect infer(List.filled(2, cycle(0.3, 2.1, 2.1)), mean_level) is :dries(_)
  expect infer(List.filled(2, cycle(0.3, 2.101, 2.101)), mean_level) == :unknown
}

test "swings that disagree, or come only with the flood, locate nothing" {
  expect infer(List.filled(5, cycle(0.3, flood: 1.0)), mean_level) == :unknown
  agreeing = cycle(0.3, 2.0, 2.0)
  expect infer([agreeing, agreeing, cycle(0.3, 0.5, 3.0), cycle(0.3, 1.0, 3.5)], mean_level)
    == :unknown
}

test "it takes two swings on the ebb and two on the flood" {
  (both, ebb_only, flood_only) = (cycle(0.3, 1.0, 1.0), cycle(0.3, 1.0), cycle(0.3, flood: 1.0))
  expect infer([both, ebb_only, flood_only], mean_level) is :dries(_)
  expect infer([both, ebb_only, ebb_only], mean_level) == :unknown
  expect infer([both, flood_only, flood_only], mean_level) == :unknown
}

test "swings agree within 25 cm, above or below" {
  (height, agrees): (Metres, Bool) =
    each((0.749, false), (0.75, true), (1.25, true), (1.251, false))
  lows = [cycle(0.3, 1.0, 1.0), cycle(0.3, 1.0, height)]
  expect (infer(lows, mean_level) is :dries(_)) == agrees
}

test "a logger that's lifted out on a few visits isn't taken to dry" {
  lows = List.filled(2, cycle(0.3, 0.6, 0.6)) + List.filled(5, cycle(0.4))
  expect infer(lows, mean_level) == :stays_wet(0.4)
}

test "a low water should have dried a plot if it's below the middle of its band" {
  dryings = List.filled(2, cycle(0.3, 1.0, 1.0))
  expect infer(dryings + List.filled(3, cycle(0.999)), mean_level) == :stays_wet(0.999)
  expect infer(dryings + List.filled(3, cycle(1.0)), mean_level) is :dries(_)
}

test "a plot with too few swings on the ebb is unknown, though higher low waters were calm" {
  lows = List.filled(2, cycle(0.3, 1.0, 1.0)) + List.filled(20, cycle(1.5))
  expect infer(lows + List.filled(6, cycle(0.3, flood: 1.0)), mean_level) is :dries(_)
  expect infer(lows + List.filled(7, cycle(0.3, flood: 1.0)), mean_level) == :unknown
}

test "an ebb counts toward the quarter only if it had a swing, and a sure one" {
  drying = cycle(0.3, 1.0, 1.0)
  other = each(Cycle { ..drying, has_sure_ebb_swing: false }, cycle(0.3, flood: 1.0))
  expect infer(List.filled(2, drying) + List.filled(6, other), mean_level) is :dries(_)
  expect infer(List.filled(2, drying) + List.filled(7, other), mean_level) == :unknown
}

test "swings locate a plot that has no low water that should have dried it" {
  partly_logged = Cycle { ..cycle(0.3, 1.0, 1.0), logged_minutes: 659 }
  floods = List.filled(9, Cycle { ..cycle(0.3, flood: 1.0), logged_minutes: 659 })
  expect infer(List.filled(2, partly_logged) + floods, mean_level) is :dries(_)
}

test "slowly logged calm low waters still cast doubt on a drying" {
  slow = Cycle { ..cycle(0.4), frequent_minutes: 0 }
  expect infer(List.filled(2, cycle(0.3, 0.6, 0.6)) + List.filled(5, slow), mean_level) == :unknown
}

test "a tide whose low water was missed still casts doubt, on a drying or on staying wet" {
  calm = Cycle { ..cycle(0.4), saw_low_water: false }
  expect infer(List.filled(2, cycle(0.3, 0.6, 0.6)) + List.filled(5, calm), mean_level) == :unknown
  swung = Cycle { ..cycle(0.8, flood: 1.0), saw_low_water: false }
  expect infer(List.filled(3, swung) + List.filled(3, cycle(0.3)), mean_level) == :unknown
}

test "one calm low water below a drying doesn't show that the plot stays wet there" {
  lows = [cycle(0.2), cycle(0.3, 0.5, 0.5), cycle(0.7), cycle(0.8), cycle(0.9)]
  expect infer(lows, mean_level) == :stays_wet(0.7)
}

test "nor do three, if most of the higher ones had swings" {
  lows = List.filled(3, cycle(0.8, flood: 1.0)) + List.filled(3, cycle(0.3))
  expect infer(lows, mean_level) == :unknown
}

const sighted = Band { bottom: 1.1, top: 1.3 }

test "a swing disputes a band only from wholly more than 25 cm outside it" {
  (lowest, highest, is_far): (Metres, Metres, Bool) = each(
    (0.5, 0.849, true),
    (0.5, 0.85, false),
    (0.5, 2.0, false),
    (1.55, 2.0, false),
    (1.551, 2.0, true),
  )

  calm = cycle(0.3)
  ebb_swing = Tide { lowest, highest, is_rising: false, low_water: calm.low_water }
  expect swings_dispute(List.filled(4, Cycle { ..calm, ebb_swing }), sighted) == is_far
}

test "a dispute takes four swings, and over half of them" {
  (far, near, is_disputed) = each(
    (0, 0, false),
    (3, 0, false),
    (4, 0, true),
    (3, 1, true),
    (2, 2, false),
    (3, 2, true),
    (3, 3, false),
  )

  // Ebbs and floods add up, and so do swings above the band and below it.
  cycles =
    List.filled_by(far, i => if i % 2 == 0 { cycle(0.3, 2.0) } else { cycle(0.3, flood: 0.5) })
  expect swings_dispute(cycles + List.filled(near, cycle(0.3, 1.2)), sighted) == is_disputed
}
