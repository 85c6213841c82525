// Ranking plots over the time that they share.
import json
import server/scenarios
import /src/main { with_server }
import /src/series { Celsius }
import /src/shore { Logger }
import ./helpers {
  between, carried_log, create, farm_on_the_shore, farm_with_noon_lows, log_at, logged_plot, march,
  march_log, on, reading_times, shore_log, sign_up, standings_to,
}

// Four days at `usual`, but for `count` readings of `hot` from noon on the 4th.
fn hot_spell_log(usual: Celsius, hot: Celsius, count: Int) -> Text {
  (start, end) = (on(4, "12:00"), on(4, "12:00") + 10 * count)
  log_at(reading_times(1, 4), minute => if start <= minute < end { hot } else { usual })
}

test "plots are compared over the days that all of their loggers ran" with scenarios {
  with_server(() => {
    asha = sign_up("asha")
    farm = farm_on_the_shore(asha)
    pool = logged_plot(asha, farm, "Pool", [shore_log(Logger { height: 0.0, days: 5 })])
    deep =
      logged_plot(asha, farm, "Deep", [shore_log(Logger { height: -2.0, days: 7, interval: 30 })])
    comparison = "{farm}/comparison?{march}"
    both = asha.get(comparison)
    expect both.int_at("shared_minutes") == 5 * 1440
    expect both.text_at("shared_periods.0.until") == "2026-03-06T00:00:00+03:00"
    expect both.int_at("plots.0.recorded_minutes") == 7 * 1440
    for i, name in ["Deep", "Pool"] {
      expect both.text_at("plots.{i}.name") == name and both.int_at("plots.{i}.rank") == i + 1
      expect both.int_at("plots.{i}.heat.unlogged.minutes") == 0
    }

    // A plot with no readings leaves no time in common, unless it's left out.
    _ = create(asha, "{farm}/plots", "New")
    expect asha.get(comparison).json_at("plots.0.rank") == "null"
    choices = [pool, deep].map(plot => plot.replace("{farm}/plots/", "&plot="))
    expect asha.get("{comparison}{choices[0]}{choices[1]}").body == both.body
    expect asha.get("{comparison}{choices[0]}{choices[0]}").status() == 400
    expect asha.get("{comparison}{choices[0]}&plot=missing").status() == 404
  })
}

test "a removal splits the shared time, and a request may cover 366 days" with scenarios {
  with_server(() => {
    asha = sign_up("asha")
    farm = farm_with_noon_lows(asha, 30)
    flat = logged_plot(asha, farm, "Flat", [carried_log()])
    channel = logged_plot(asha, farm, "Channel", [march_log(1, 6, 10)])
    _ = asha.delete("{channel}/readings?{between(on(3, "05:00"), on(3, "07:00"))}")

    both = asha.get("{farm}/comparison?from=2026-03-01&to=2027-03-01")
    expect both.int_at("shared_periods.size") == 2
    expect [0, 1].map(i => both.int_at("shared_periods.{i}.minutes")) == [3180, 5340]
    for i, (name, minutes) in [("Channel", [8520, 0, 0]), ("Flat", [5400, 2200, 920])] {
      expect both.text_at("plots.{i}.name") == name and both.int_at("plots.{i}.rank") == i + 1
      for j, kind in ["submerged", "exposed", "uncertain"] {
        expect both.int_at("plots.{i}.heat.{kind}.minutes") == minutes[j]
      }
    }

    expect both.int_at("plots.1.recorded_minutes") == 11_520
    for page in ["{farm}/comparison", "{flat}/drying"] {
      expect asha.get("{page}?from=2026-03-01&to=2027-03-01").status() == 200
      expect asha.get("{page}?from=2026-03-01&to=2027-03-02").status() == 400
    }
  })
}

test "each plot keeps its own rank, in whatever order they're chosen" with scenarios {
  with_server(() => {
    asha = sign_up("asha")
    farm = farm_with_noon_lows(asha)
    choices = [
      logged_plot(asha, farm, "Slow", [march_log(1, 3, 60)]),
      logged_plot(asha, farm, "Hot", [march_log(1, 3, 30, [29.5, 30.5, 29.5])]),
      logged_plot(asha, farm, "Warm", [march_log(1, 4, 30, [29.5, 30.0, 29.5])]),
      logged_plot(asha, farm, "Cool", [march_log(1, 3, 30)]),
    ].map(plot => plot.replace("{farm}/plots/", "&plot="))

    for first in 0..choices.size {
      query = "{march}{choices[first..].join("")}{choices[..first].join("")}"
      standings = json.parse(asha.get("{farm}/comparison?{query}").body)
      rows = standings.at("plots").items().map(plot => {
        days = plot.at("recorded_minutes").int() / shore.day
        "{plot.at("rank").json()} {plot.at("name").text()} {days}"
      })

      expect rows == ["1 Cool 3", "2 Warm 4", "3 Hot 3", "null Slow 3"]
    }

    // The limit decides the ranks: this plot's mean is above Warm's, but it never passes 29.5.
    _ = logged_plot(asha, farm, "Even", [march_log(1, 3, 30, [29.5, 29.5, 29.5, 29.5])])
    expect asha.get("{farm}/comparison?{march}&hot_above_c=29.5").text_at("plots.1.name") == "Even"
    expect asha.get("{farm}/comparison?{march}").text_at("plots.1.name") == "Warm"
  })
}

test "two uncertain hours at 33 °C rank behind ten minutes of hot water" with scenarios {
  with_server(() => {
    asha = sign_up("asha")
    farm = farm_with_noon_lows(asha)
    for _ in 0..2 {
      _ = logged_plot(asha, farm, "Pool", [hot_spell_log(29.8, 33.0, 12)])
    }

    _ = logged_plot(asha, farm, "Channel", [hot_spell_log(29.5, 30.1, 1)])
    expect standings_to(asha, farm, 4) == [
      "1 Channel: 10 hot, 0 of 0 uncertain, 29.50",
      "2 Pool: 0 hot, 120 of 720 uncertain, 29.80",
      "2 Pool: 0 hot, 120 of 720 uncertain, 29.80",
    ]
  })
}

test "of two plots that may have been hot for as long, less hot water is ahead" with scenarios {
  (count, first, second) = each(
    (
      11,
      "1 Channel: 110 hot, 0 of 0 uncertain, 29.51",
      "2 Pool: 0 hot, 120 of 720 uncertain, 29.80",
    ),
    (
      12,
      "1 Pool: 0 hot, 120 of 720 uncertain, 29.80",
      "2 Channel: 120 hot, 0 of 0 uncertain, 29.51",
    ),
  )

  with_server(() => {
    asha = sign_up("asha")
    farm = farm_with_noon_lows(asha)
    _ = logged_plot(asha, farm, "Pool", [hot_spell_log(29.8, 33.0, 12)])
    _ = logged_plot(asha, farm, "Channel", [hot_spell_log(29.5, 30.1, count)])
    expect standings_to(asha, farm, 4) == [first, second]
  })
}
