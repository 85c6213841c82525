// A simulated shore, for tests that need to know where a logger really was. It shares nothing with
// the inference: its tide is a sum of the moon's and the sun's, and the weather shifts it.
import math { tau }
import random
import ./local_time
import ./periods { Minute }
import ./series { Celsius, Sample, Series }
import ./tides { Metres, TideTable, Turn }

// Midnight at the start of 1 March 2026, which here is a day of spring tides.
pub const first_minute = 29_538_540
pub const day = 24 * 60

expect local_time.format(first_minute) == "2026-03-01T00:00:00+03:00"

// As in Zanzibar, spring tides fall to 0.3 m in the late morning, and neaps to 1.5 m.
fn predicted_tide(minute: Minute) -> F64 {
  since_high = F64(minute - first_minute - 255)
  2.1 + 1.2 * (tau * since_high / 745.2).cos() + 0.6 * (tau * since_high / 720.0).cos()
}

pub fn tide_table(days: Int) -> TideTable {
  var turns = List<Turn>()
  for at in first_minute - day..first_minute + (days + 1) * day {
    here = predicted_tide(at)
    if (predicted_tide(at - 1) < here) != (here < predicted_tide(at + 1)) {
      height =
        Metres.from_float((here * 100.0).round() / 100.0, :half_even) else panic("it's small")
      turns.push(Turn { at, height })
    }
  }

  TideTable.empty().updated(turns)
}

pub data Logger {
  height: F64,
  interval: Int = 10,
  days: Int = 30,
  sea: F64 = 28.5,
  // What a dry logger reads at noon on the clearest day.
  noon_air: F64 = 40.5,
  // About how many minutes its case takes to follow what's around it.
  lag: F64 = 4.0,
  // How many minutes after the table's its tide comes.
  tide_delay: Int = 0,
  seed: u64 = 1,
}

// `dry_minutes` is the truth that the service has to find.
pub data Recording { series: Series, dry_minutes: Set<Minute> }

pub fn Logger.record(self) -> Recording {
  var rng = random.new(@seed), samples = List<Sample>(), dry_minutes = Set<Minute>()
  var water = @sea, sensor = @sea, surge = 0.0, clearness = 1.0, cloud = 1.0
  for elapsed in 0..@days * day {
    if elapsed % day == 0 { clearness = 0.3 + 0.7 * rng.float() }
    if elapsed % 20 == 0 {
      cloud = if rng.chance(0.2) { 0.5 } else { 1.0 }
    }

    surge += 0.002 * rng.normal() - surge / 1000.0

    at = first_minute + elapsed
    depth = predicted_tide(at - @tide_delay) + surge - @height
    sun = max(0.0, -(tau * F64(elapsed % day) / F64(day)).cos()) * clearness * cloud

    // Shallow water warms most, and the logger's case lags behind what's around it.
    water += (@sea + sun * (1.0 + 4.0 * (-max(depth, 0.0)).exp()) - water) / 45.0
    around = if depth < 0.0 { 26.5 + (@noon_air - 26.5) * sun } else { water }
    sensor += (around - sensor) / @lag

    if depth < 0.0 { dry_minutes.add(at) }
    if elapsed % @interval == 0 {
      temperature =
        Celsius.from_float(sensor + 0.03 * rng.normal(), :half_even) else panic("it's small")
      samples.push(Sample { at, temperature })
    }
  }

  Recording { series: Series.of(samples), dry_minutes }
}
