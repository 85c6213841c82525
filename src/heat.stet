// Adds up what a plot endured.
import ./judge { Judged, Verdict }
import ./periods { count_minutes, Periods }
import ./series { Celsius }

// The Ints count minutes.
pub data Heat {
  submerged: Int = 0,
  exposed: Int = 0,
  uncertain: Int = 0,
  // The hottest water is often the last few centimetres, where a reading is uncertain. This part of
  // `uncertain` tells a reader how much hot water may have gone uncounted.
  uncertain_and_hot: Int = 0,
  water: Water = Water {},
}

// Every water temperature figure is worked out from this.
pub data Water { hot_minutes: Int = 0, degree_minutes: Celsius = 0.0, hottest: Celsius? = none }

// Counts the minutes of these readings that fall in `during`.
pub fn tally(readings: [Judged], during: Periods, hot_above: Celsius) -> Heat {
  claim result.submerged == readings.sum(reading => minutes_as(:submerged, reading, during))
  claim result.exposed == readings.sum(reading => minutes_as(:exposed, reading, during))
  claim result.uncertain == readings.sum(reading => minutes_as(:uncertain, reading, during))
  claim result.uncertain_and_hot == readings.sum(reading => {
    if reading.temperature > hot_above { minutes_as(:uncertain, reading, during) } else { 0 }
  })

  // Only submerged minutes have any weight in a water figure.
  claim result.water.hot_minutes == readings.sum(reading => {
    if reading.temperature > hot_above { minutes_as(:submerged, reading, during) } else { 0 }
  })

  claim result.water.degree_minutes.units
    == readings.sum(reading => reading.temperature.units * minutes_as(:submerged, reading, during))
  claim is_hottest_water(result.water.hottest, readings, during)

  var heat = Heat {}
  for reading in readings {
    minutes = during.minutes_in(reading.period)
    if minutes == 0 { continue }
    match reading.verdict {
      :submerged => {
        heat.submerged += minutes
        heat.water.add(reading.temperature, minutes, hot_above)
      }
      :exposed => heat.exposed += minutes
      :uncertain => {
        heat.uncertain += minutes
        if reading.temperature > hot_above { heat.uncertain_and_hot += minutes }
      }
    }
  }

  heat
}

// How many minutes of `during` this reading adds to the count for `verdict`.
pub spec fn minutes_as(verdict: Verdict, reading: Judged, during: Periods) -> Int {
  if reading.verdict != verdict { return 0 }
  count_minutes(reading.period.start, reading.period.end, minute => during.has(minute))
}

spec fn is_hottest_water(hottest: Celsius?, readings: [Judged], during: Periods) -> Bool {
  none_is_hotter = every reading in readings {
    if minutes_as(:submerged, reading, during) > 0 {
      hottest is some(top) and reading.temperature <= top
    }
  }

  none_is_hotter
    and (hottest is none or any reading in readings {
      minutes_as(:submerged, reading, during) > 0 and hottest == reading.temperature
    })
}

fn Water.add(edit self, temperature: Celsius, minutes: Int, hot_above: Celsius) {
  if temperature > hot_above { @hot_minutes += minutes }
  @degree_minutes += temperature * minutes
  @hottest = max(@hottest else temperature, temperature)
}

pub fn Heat.logged(self) -> Int { @submerged + @exposed + @uncertain }

pub fn Heat.mean_water(self) -> Celsius? {
  claim (result is none) == (@submerged <= 0)

  // It's the exact mean, to the nearest hundredth of a degree.
  claim if result is some(mean) {
    -@submerged <= 2 * (mean.units * @submerged - @water.degree_minutes.units) <= @submerged
  }

  if @submerged > 0 { @water.degree_minutes.div(@submerged, :half_even) } else { none }
}
