import ./judge { Verdict }
import ./periods { Period }

fn judged(start: Int, end: Int, temperature: Celsius, verdict: Verdict) -> Judged {
  Judged { period: Period { start, end }, temperature, verdict }
}

fn tally_between(start: Int, end: Int) -> Heat {
  readings = [
    judged(0, 30, 30.0, :submerged),
    judged(30, 40, 34.0, :submerged),
    judged(40, 50, 37.0, :uncertain),
    judged(60, 80, 45.0, :exposed),
  ]

  tally(readings, Periods.of(Period { start, end }), 30.0)
}

test "water figures come only from submerged readings, weighted by their minutes" {
  heat = tally_between(0, 100)
  expect (heat.submerged, heat.exposed, heat.uncertain, heat.logged()) == (40, 20, 10, 70)
  expect heat.water.hot_minutes == 10 and heat.water.hottest == 34.0 and heat.mean_water() == 31.0
}

test "hot minutes that may or may not have been under water are counted apart" {
  readings = [
    judged(0, 10, 30.0, :uncertain),
    judged(10, 15, 30.01, :uncertain),
    judged(15, 60, 45.0, :exposed),
  ]
  expect tally(readings, Periods.of(Period { start: 0, end: 60 }), 30.0)
    == Heat { exposed: 45, uncertain: 15, uncertain_and_hot: 5 }
}

test "a reading outside the period has no effect" {
  expect tally_between(0, 30).water.hottest == 30.0
}

test "with no time under water there are no water temperatures" {
  heat = tally_between(40, 100)
  expect heat.water == Water {} and heat.mean_water() is none
}

test "a reading that crosses a period's end is split there" {
  cut = each(1..100)
  (early, late) = (tally_between(0, cut), tally_between(cut, 100))
  expect early.logged() + late.logged() == 70
  expect early.water.hot_minutes + late.water.hot_minutes == 10
}
