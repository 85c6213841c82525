// The parts that several routes' replies share.
import json { Json }
import /src/heat { Heat }
import /src/local_time
import /src/periods { Period }
import /src/series { Celsius }

pub data PeriodReply is Json { from: Text, until: Text, minutes: Int }

pub fn PeriodReply.of(period: Period) -> PeriodReply {
  PeriodReply {
    from: local_time.format(period.start),
    until: local_time.format(period.end),
    minutes: period.minutes(),
  }
}

pub type Hours = Decimal(2)

// The minutes are exact, and the hours are rounded.
pub data TimeSpent { minutes: Int, hours: Hours }

spec fn TimeSpent.lasts(self, minutes: Int) -> Bool {
  @minutes == minutes and -30 <= 60 * @hours.units - 100 * minutes <= 30
}

fn TimeSpent.of(minutes: Int) -> TimeSpent {
  claim result.lasts(minutes)

  TimeSpent {
    minutes,
    hours: Hours.from_ratio(minutes, 60, :half_even) else panic("it's under 10,000 years"),
  }
}

pub data HeatReply {
  submerged: TimeSpent,
  exposed: TimeSpent,
  uncertain: TimeSpent,
  unlogged: TimeSpent,
  hot_water: TimeSpent,
  uncertain_and_hot: TimeSpent,
  mean_water_c: Celsius?,
  max_water_c: Celsius?,
}

pub HeatReply is Json { writes_null = true }

// Each figure is under its own name, and the four kinds of time add up to `all_minutes`.
pub spec fn HeatReply.shows(self, endured: Heat, all_minutes: Int) -> Bool {
  @submerged.lasts(endured.submerged)
    and @exposed.lasts(endured.exposed)
    and @uncertain.lasts(endured.uncertain)
    and @unlogged.lasts(all_minutes - @logged_minutes())
    and @hot_water.lasts(endured.water.hot_minutes)
    and @uncertain_and_hot.lasts(endured.uncertain_and_hot)
    and @mean_water_c == endured.mean_water()
    and @max_water_c == endured.water.hottest
}

pub spec fn HeatReply.logged_minutes(self) -> Int {
  @submerged.minutes + @exposed.minutes + @uncertain.minutes
}

// `all_minutes` is the length of the time that was tallied.
pub fn HeatReply.of(endured: Heat, all_minutes: Int) -> HeatReply {
  claim result.shows(endured, all_minutes)

  HeatReply {
    submerged: TimeSpent.of(endured.submerged),
    exposed: TimeSpent.of(endured.exposed),
    uncertain: TimeSpent.of(endured.uncertain),
    unlogged: TimeSpent.of(all_minutes - endured.logged()),
    hot_water: TimeSpent.of(endured.water.hot_minutes),
    uncertain_and_hot: TimeSpent.of(endured.uncertain_and_hot),
    mean_water_c: endured.mean_water(),
    max_water_c: endured.water.hottest,
  }
}
