import ./heat { Water }
import ./shore { Logger, day, first_minute }

fn days(first: Int, end: Int) -> Period {
  Period { start: first_minute + first * day, end: first_minute + end * day }
}

fn compared(plots: [Series]) -> Comparison {
  compare(plots, plots.map(_ => Sightings.empty()), shore.tide_table(30), days(0, 30), 30.0)
}

test "a logger that missed a hot spell doesn't make its plot seem cool" {
  before_spell = Logger { height: -1.0, sea: 28.0, days: 15 }.record().series
  in_spell = Logger { height: -1.0, sea: 32.0 }.record().series.without(Periods.of(days(0, 15)))
  warmer_but_stopped = Logger { height: -1.0, sea: 29.5, days: 15 }.record().series

  comparison = compared([before_spell.merged(in_spell), warmer_but_stopped])
  expect comparison.shared.list == [days(0, 15)]
  expect comparison.ranks == [some(1), some(2)]
  expect comparison.heats[0].water.hot_minutes == 0
}

test "a gap in any one logger is left out for all, to the minute" {
  hourly = Logger { height: -1.0, interval: 60 }.record().series
  gap = Period { start: first_minute + 70, end: first_minute + 140 }
  with_gap = Logger { height: 1.0, interval: 7 }.record().series.without(Periods.of(gap))
  comparison = compared([hourly, with_gap, hourly.without(Periods.of(days(5, 6)))])
  expect comparison.heats.all(plot => plot.logged() == 29 * day - 70)
}

test "loggers that never ran together aren't ranked" {
  whole = Logger { height: -1.0 }.record().series
  comparison =
    compared([whole.without(Periods.of(days(0, 15))), whole.without(Periods.of(days(15, 30)))])
  expect comparison.shared.list == [] and comparison.ranks.all(rank => rank is none)
}

fn endured(hot_minutes: Int, mean: Celsius, uncertain: Int = 0) -> Heat {
  submerged = 300 - uncertain
  Heat { submerged, uncertain, water: Water { hot_minutes, degree_minutes: mean * submerged } }
}

test "plots are ranked by hot water, then by mean temperature, and ties share a rank" {
  all = [endured(20, 27.0), endured(10, 29.0), endured(10, 28.0), endured(10, 29.0)]
  expect all.map(own => rank_among(own, all)) == [some(4), some(2), some(1), some(2)]
}

test "uncertain heat counts with hot water, and other uncertain time doesn't" {
  all = [
    Heat { ..endured(0, 27.0, uncertain: 90), uncertain_and_hot: 21 },
    endured(20, 27.0),
    Heat { ..endured(5, 29.0, uncertain: 90), uncertain_and_hot: 15 },
    Heat { ..endured(5, 29.0, uncertain: 15), uncertain_and_hot: 15 },
    Heat { ..endured(5, 28.0, uncertain: 90), uncertain_and_hot: 15 },
    endured(19, 29.5, uncertain: 100),
  ]
  expect all.map(own => rank_among(own, all))
    == [some(6), some(5), some(3), some(3), some(2), some(1)]
}

test "a plot that's over a third uncertain, or never under water, has no rank and displaces none" {
  all = [endured(0, 27.0, uncertain: 101), Heat { exposed: 300 }, endured(50, 30.0, uncertain: 100)]
  expect all.map(own => rank_among(own, all)) == [none, none, some(1)]
}
