// The parts that several routes' replies share.
import json { Json }
import /src/heat { Heat }
import /src/local_time
import /src/periods { Period }
import /src/series { Celsius }

pub data PeriodReply is Json { from: Text, until: Text, minutes: Int }

pub fn PeriodReply.of(period: Period) -> PeriodReply {
  PeriodReply {
    from: local_time.format(period.start),
    until: local_time.format(period.end),
    minutes: period.minutes(),
  }
}

type Hours = Decimal(2)

// The minutes are exact, and the hours are rounded.
data TimeSpent { minutes: Int, hours: Hours }

fn TimeSpent.of(minutes: Int) -> TimeSpent {
  TimeSpent {
    minutes,
    hours: Hours.from_ratio(minutes, 60, :half_even) else panic("it's under 10,000 years"),
  }
}

pub data HeatReply {
  submerged: TimeSpent,
  exposed: TimeSpent,
  uncertain: TimeSpent,
  unlogged: TimeSpent,
  hot_water: TimeSpent,
  uncertain_and_hot: TimeSpent,
  mean_water_c: Celsius?,
  max_water_c: Celsius?,
}

pub HeatReply is Json { writes_null = true }

// `all_minutes` is the length of the time that was tallied.
pub fn HeatReply.of(endured: Heat, all_minutes: Int) -> HeatReply {
  HeatReply {
    submerged: TimeSpent.of(endured.submerged),
    exposed: TimeSpent.of(endured.exposed),
    uncertain: TimeSpent.of(endured.uncertain),
    unlogged: TimeSpent.of(all_minutes - endured.logged()),
    hot_water: TimeSpent.of(endured.water.hot_minutes),
    uncertain_and_hot: TimeSpent.of(endured.uncertain_and_hot),
    mean_water_c: endured.mean_water(),
    max_water_c: endured.water.hottest,
  }
}
