// Finding from its swings that a plot dries, and not being misled by other swings.
import json
import server/scenarios
import /src/main { with_server }
import /src/series { Celsius }
import /src/shore { Logger }
import ./helpers {
  farm_on_the_shore, farm_with_noon_lows, finding_of, first_day, log_at, logged_plot, march,
  march_log, new_plot, on, reading_times, shore_log, sight, sign_up, standings_to, unknown_depth,
  verdict_minutes, wet_depth,
}

// A pool that never dries. It warms from 10:00 until the flood cools it at 14:00, and its logger is
// lifted out at 10:00 on these days of March.
fn lifted_pool_log(days: Int, visits: [Int]) -> Text {
  log_at(reading_times(1, days), minute => {
    since_ten = minute % shore.day - 600
    if since_ten == 0 and visits.has(minute / shore.day + 1) { return 30.5 }
    if 0 <= since_ten < 240 { Celsius.units(2850 + 25 * since_ten / 10) } else { 28.5 }
  })
}

// Eight days of water that rests at 28.5 °C. It warms until noon, for this many minutes, and cools
// as fast. `rate` is in hundredths of a degree a minute, and `step` is what the logger rounds to.
fn sunny_log(interval: Int, minutes: Int, rate: Int, step: Celsius) -> Text {
  log_at(reading_times(1, 8, interval), minute => {
    exact = 2850 + rate * max(minutes - (minute % shore.day - 720).abs(), 0)
    step * ((exact + step.units / 2) / step.units)
  })
}

// Eight days in this water, but in this air from 10:00 to 14:00.
fn mild_air_log(air: Celsius, water: Celsius = 28.5) -> Text {
  log_at(reading_times(1, 8), minute => if 600 <= minute % shore.day < 840 { air } else { water })
}

test "a plot's depth, drying times and verdicts come from its uploads" with scenarios {
  with_server(() => {
    asha = sign_up("asha")
    plot = logged_plot(asha, farm_on_the_shore(asha), "Flat", [
      shore_log(Logger { height: 1.0, days: 7 }),
    ])
    depth = json.parse(asha.get("{plot}/depth").body)
    expect depth.at("finding").text() == "dries"
    expect 0.9 <= depth.at("height_m").float() <= 1.1
    expect 1.0 <= depth.at("mean_depth_m").float() <= 1.2

    // The first drying of the day is around a low water at about 10:25.
    drying = asha.get("{plot}/drying?{first_day}")
    expect drying.text_at("dry.0.from").starts_with("2026-03-01T08:")
    expect drying.text_at("dry.0.until").starts_with("2026-03-01T12:")
    expect drying.int_at("minutes_without_tides") == 0
    expect asha.get("{plot}/drying?from=2026-04-01&to=2026-04-01").int_at("minutes_without_tides")
      == 1440

    readings = asha.get("{plot}/readings?{first_day}")
    expect readings.int_at("readings.size") == 144
    expect readings.text_at("readings.{4 * 6}.verdict") == "submerged"
    expect readings.text_at("readings.{10 * 6}.verdict") == "exposed"
    expect asha.get("{plot}/readings?from=2026-03-01&to=2026-04-01").status() == 400
  })
}

test "drying times aren't given for a plot that hasn't been located" with scenarios {
  with_server(() => {
    asha = sign_up("asha")
    empty = new_plot(asha)
    deep = logged_plot(asha, farm_on_the_shore(asha), "Deep", [
      shore_log(Logger { height: -1.0, days: 7 }),
    ])
    expect asha.get("{empty}/depth").body == unknown_depth
    expect asha.get("{deep}/depth").json_at("below_height_m") == "0.300"
    for plot in [empty, deep] {
      expect asha.get("{plot}/drying?{march}").json_at("dry") == "null"
    }
  })
}

test "hourly readings locate a plot whose air is hot enough to swing them" with scenarios {
  with_server(() => {
    asha = sign_up("asha")
    file = march_log(1, 3, 60, [36.0, 36.0, 36.0, 36.0])
    plot = logged_plot(asha, farm_with_noon_lows(asha), "Flat", [file])
    depth = asha.get("{plot}/depth")
    expect depth.text_at("finding") == "dries" and depth.json_at("height_m") == "1.298"
    expect verdict_minutes(asha, plot) == (2160, 720, 1440)
  })
}

test "a fast logger finds the drying that a half-hourly one does" with scenarios {
  interval = each(30, 10, 5)
  with_server(() => {
    asha = sign_up("asha")

    // It's dry from 10:00 to 14:00, and warms and cools by 0.8 °C in 10 minutes.
    file = log_at(reading_times(1, 3, interval), minute => {
      Celsius.units(2850 + 8 * (120 - (minute % shore.day - 720).abs()).clamp(0, 90))
    })

    plot = logged_plot(asha, farm_with_noon_lows(asha), "Flat", [file])
    expect asha.get("{plot}/depth").text_at("finding") == "dries"
    expect asha.get("{plot}/plantings").int_at("plantings.0.heat.hot_water.minutes") == 0
  })
}

test "a hot pool whose logger is lifted out twice doesn't dry, or outrank a cooler channel"
    with scenarios {
  with_server(() => {
    asha = sign_up("asha")
    farm = farm_with_noon_lows(asha, 30)
    pool = logged_plot(asha, farm, "Pool", [lifted_pool_log(30, [3, 17])])
    channel = log_at(reading_times(1, 30), minute => {
      if 660 <= minute % shore.day < 780 { 30.5 } else { 29.75 }
    })

    _ = logged_plot(asha, farm, "Channel", [channel])
    expect asha.get("{pool}/depth").body == unknown_depth
    expect standings_to(asha, farm, 30) == [
      "1 Channel: 3600 hot, 0 of 0 uncertain, 29.81",
      "null Pool: 0 hot, 5120 of 43200 uncertain, null",
    ]
  })
}

test "swings on exactly a quarter of its daytime ebbs locate a plot, and fewer don't"
    with scenarios {
  with_server(() => {
    asha = sign_up("asha")
    farm = farm_with_noon_lows(asha, 30)
    six = logged_plot(asha, farm, "Six", [lifted_pool_log(28, [1, 2, 3, 4, 5, 6])])
    expect asha.get("{six}/depth").body == unknown_depth
    seven = logged_plot(asha, farm, "Seven", [lifted_pool_log(28, [1, 2, 3, 4, 5, 6, 7])])
    expect asha.get("{seven}/depth").json_at("height_m") == "1.216"
  })
}

test "a deep plot whose logger is lifted out twice at low water stays wet" with scenarios {
  with_server(() => {
    asha = sign_up("asha")
    file = log_at(reading_times(1, 30), minute => {
      is_lifted = minute / shore.day + 1 is 3 | 17 and minute % shore.day is 710 | 720
      if is_lifted { 33.0 } else { 28.5 }
    })

    plot = logged_plot(asha, farm_with_noon_lows(asha, 30), "Deep", [file])
    expect asha.get("{plot}/depth").body == wet_depth
    expect verdict_minutes(asha, plot) == (41_760, 0, 1440)
    expect asha.get("{plot}/drying?{march}").json_at("dry") == "null"
  })
}

test "a hot pool that's logged in half degrees doesn't dry, or outrank a cooler channel"
    with scenarios {
  with_server(() => {
    asha = sign_up("asha")
    farm = farm_with_noon_lows(asha, 30)
    _ = logged_plot(asha, farm, "Pool", [sunny_log(10, 180, 3, 0.5)])
    _ = logged_plot(asha, farm, "Channel", [sunny_log(10, 240, 1, 0.5)])
    expect standings_to(asha, farm, 8) == [
      "1 Channel: 1040 hot, 0 of 0 uncertain, 28.90",
      "null Pool: 0 hot, 2000 of 11520 uncertain, null",
    ]

    for interval in [1, 5, 10, 20] {
      pool = logged_plot(asha, farm, "Pool", [sunny_log(interval, 180, 3, 0.5)])
      expect asha.get("{pool}/depth").body == unknown_depth
    }

    finer = logged_plot(asha, farm, "Pool", [sunny_log(10, 180, 3, 0.1)])
    expect asha.get("{finer}/depth").body == wet_depth
    expect asha.get("{finer}/plantings").int_at("plantings.0.heat.hot_water.minutes") == 2000
  })
}

test "a step of 1 °C in half degrees doesn't locate a plot, but a sighting does" with scenarios {
  with_server(() => {
    asha = sign_up("asha")
    farm = farm_with_noon_lows(asha, 30)
    airs: List<Celsius> = [30.0, 29.6]
    for air in airs {
      located = logged_plot(asha, farm, "Flat", [mild_air_log(air)])
      expect asha.get("{located}/depth").json_at("height_m") == "1.217"
      expect verdict_minutes(asha, located) == (7360, 3520, 640)
    }

    plot = logged_plot(asha, farm, "Flat", [mild_air_log(29.5)])
    expect asha.get("{plot}/depth").body == unknown_depth
    _ = sight(asha, plot, 1, "10:00", "14:00")
    expect finding_of(asha, plot) == "dries from 1.100 to 1.300, 0 late"
    expect verdict_minutes(asha, plot) == (7360, 3520, 640)
  })
}

test "half a degree is allowed for only if both readings are whole or half degrees" with scenarios {
  with_server(() => {
    asha = sign_up("asha")
    farm = farm_with_noon_lows(asha, 30)
    coarse = logged_plot(asha, farm, "Flat", [mild_air_log(29.0, water: 28.0)])
    expect asha.get("{coarse}/depth").body == unknown_depth

    steps: List<(Celsius, Celsius)> = [(28.0, 30.0), (28.4, 29.4), (28.25, 29.25)]
    for (water, air) in steps {
      plot = logged_plot(asha, farm, "Flat", [mild_air_log(air, water)])
      expect finding_of(asha, plot) == "dries from 1.100 to 1.334, 0 late"
      depth = asha.get("{plot}/depth")
      expect depth.json_at("height_m") == "1.217" and depth.json_at("mean_depth_m") == "0.883"
    }
  })
}

// Twelve days, of which the first `dry_days` swing on both sides of low water. The rest swing on
// the flood alone, though a change that's beyond rounding starts on their ebb.
fn flood_swings_log(dry_days: Int) -> Text {
  log_at(reading_times(1, 12), minute => match (minute < on(dry_days + 1), minute % shore.day) {
    (true, 710 | 720) => 33.0
    (false, 720) => 29.0
    (false, 730) => 30.0
    else => 28.5
  })
}

test "a swing on the flood doesn't count toward the quarter of ebbs" with scenarios {
  with_server(() => {
    asha = sign_up("asha")
    farm = farm_with_noon_lows(asha, 30)
    two = logged_plot(asha, farm, "Two", [flood_swings_log(2)])
    expect asha.get("{two}/depth").body == unknown_depth
    expect verdict_minutes(asha, two) == (0, 0, 17_280)

    three = logged_plot(asha, farm, "Three", [flood_swings_log(3)])
    expect asha.get("{three}/depth").json_at("height_m") == "0.309"
    expect verdict_minutes(asha, three) == (14_880, 0, 2400)
  })
}
