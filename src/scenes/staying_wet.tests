// The evidence that it takes to find that a plot stays wet.
import server/scenarios
import /src/main { with_server }
import ./helpers {
  farm_with_noon_lows, log_at, logged_plot, march_log, on, reading_times, sign_up, unknown_depth,
  verdict_minutes, wet_depth,
}

test "readings every 30 minutes show that a plot stays wet, and every 31 don't" with scenarios {
  with_server(() => {
    asha = sign_up("asha")
    farm = farm_with_noon_lows(asha)
    fast = logged_plot(asha, farm, "Fast", [march_log(1, 3, 30)])
    expect asha.get("{fast}/depth").body == wet_depth
    expect verdict_minutes(asha, fast) == (4320, 0, 0)

    slow = logged_plot(asha, farm, "Slow", [march_log(1, 3, 31)])
    expect asha.get("{slow}/depth").body == unknown_depth
  })
}

test "mild air that's logged hourly isn't hot water, and earns no rank" with scenarios {
  with_server(() => {
    asha = sign_up("asha")
    farm = farm_with_noon_lows(asha)
    hourly = logged_plot(asha, farm, "Flat", [march_log(1, 3, 60, [30.5, 32.5, 32.5, 30.5])])
    expect asha.get("{hourly}/depth").body == unknown_depth
    expect verdict_minutes(asha, hourly) == (0, 0, 4320)
    report = asha.get("{hourly}/plantings")
    expect report.int_at("plantings.0.heat.uncertain_and_hot.minutes") == 720
    expect report.int_at("plantings.0.heat.hot_water.minutes") == 0
    expect report.json_at("plantings.0.heat.mean_water_c") == "null"
    expect report.json_at("plantings.0.heat.max_water_c") == "null"

    _ = logged_plot(asha, farm, "Deep", [march_log(1, 3, 30)])
    both = asha.get("{farm}/comparison?from=2026-03-01&to=2026-03-03")
    expect both.int_at("shared_minutes") == 4320
    expect both.text_at("plots.0.name") == "Deep" and both.int_at("plots.0.rank") == 1
    expect both.text_at("plots.1.name") == "Flat" and both.json_at("plots.1.rank") == "null"
  })
}

test "hourly readings are submerged only after three low waters of faster ones" with scenarios {
  with_server(() => {
    asha = sign_up("asha")
    farm = farm_with_noon_lows(asha)
    three = logged_plot(asha, farm, "Three", [march_log(1, 3, 30), march_log(4, 6, 60)])
    expect asha.get("{three}/depth").body == wet_depth
    expect verdict_minutes(asha, three) == (8640, 0, 0)

    two = logged_plot(asha, farm, "Two", [march_log(1, 2, 30), march_log(3, 6, 60)])
    expect asha.get("{two}/depth").body == unknown_depth
    expect verdict_minutes(asha, two) == (0, 0, 8640)
  })
}

test "a plot isn't said to stay wet through a low water that its logger missed" with scenarios {
  // Four readings are missing, from this many minutes after the third day's low water.
  (since_low, expected) = each((-30, unknown_depth), (-40, wet_depth), (10, wet_depth))
  with_server(() => {
    asha = sign_up("asha")
    stopped = on(3) + 720 + since_low
    minutes = reading_times(1, 3).filter(at => not (stopped <= at < stopped + 40))
    plot = logged_plot(asha, farm_with_noon_lows(asha), "Deep", [log_at(minutes, _ => 28.5)])
    expect asha.get("{plot}/depth").body == expected
  })
}

test "a logger that's collected at high water doesn't end its file with hot water" with scenarios {
  with_server(() => {
    asha = sign_up("asha")

    // Its last two readings are on the boat, at 06:00 and 06:30 on 4 March.
    minutes = reading_times(1, 4, 30).filter(minute => minute <= on(4, "06:30"))
    file = log_at(minutes, minute => if minute < on(4, "06:00") { 28.5 } else { 39.0 })
    plot = logged_plot(asha, farm_with_noon_lows(asha), "Deep", [file])
    expect asha.get("{plot}/depth").body == wet_depth
    expect asha.get("{plot}/plantings").json_at("plantings.0.heat.max_water_c") == "28.50"
  })
}
