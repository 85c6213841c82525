// How a plot's sightings change its finding, its tide and its verdicts.
import server/scenarios { kill, start }
import /src/main { with_server }
import /src/shore
import ./helpers {
  all_year, create, farm_with_noon_lows, finding_of, first_day, log_at, logged_plot, march,
  march_log, noon_lows, reading_times, sight, sighted_figures, sign_up, standings_to, unknown_depth,
  upload_tides, verdict_minutes, wet_depth,
}

// Its tide is an hour late, and it's in air at 35 °C from 11:00 to 15:00.
fn lagoon_log() -> Text { march_log(1, 4, 10, [35.0, 35.0, 35.0, 35.0]) }

test "one sighting locates a lagoon whose tide is an hour late" with scenarios {
  with_server(() => {
    asha = sign_up("asha")
    lagoon = logged_plot(asha, farm_with_noon_lows(asha), "Lagoon", [lagoon_log()], planted: (2, 4))
    expect asha.get("{lagoon}/depth").body == unknown_depth
    expect verdict_minutes(asha, lagoon) == (0, 0, 4320)

    _ = sight(asha, lagoon, 2, "11:00", "15:00")
    for _ in 0..2 {
      expect sighted_figures(asha, lagoon) == ["60 1.200"]
      expect finding_of(asha, lagoon) == "dries from 1.100 to 1.300, 60 late"
      depth = asha.get("{lagoon}/depth")
      expect depth.json_at("height_m") == "1.200" and depth.json_at("disputed") == "false"
      expect verdict_minutes(asha, lagoon) == (2760, 1320, 240)
      report = asha.get("{lagoon}/plantings")
      expect report.int_at("plantings.0.heat.hot_water.minutes") == 0
      expect report.int_at("plantings.0.heat.uncertain_and_hot.minutes") == 60
      expect asha.get("{lagoon}/drying?from=2026-03-05&to=2026-03-05").json_at("dry.1")
        == `{"from":"2026-03-05T11:01:00+03:00","until":"2026-03-05T15:00:00+03:00","minutes":239}`
      expect asha.get("{lagoon}/drying?{first_day}").int_at("minutes_without_tides") == 60

      kill()
      start([])
    }
  })
}

test "a plot's own tide is later by its sightings' delay, and the farm's table isn't"
    with scenarios {
  with_server(() => {
    asha = sign_up("asha")
    farm = farm_with_noon_lows(asha)
    tides = asha.get("{farm}/tides?{march}").body
    lagoon = logged_plot(asha, farm, "Lagoon", [lagoon_log()], planted: (2, 4))
    _ = sight(asha, lagoon, 2, "11:00", "15:00")
    expect asha.get("{lagoon}/depth").int_at("tide_delay_minutes") == 60
    expect asha.get("{lagoon}/readings?{first_day}").text_at("readings.{14 * 6}.verdict")
      == "exposed"
    for (day, minutes) in [(1, 60), (6, 0), (7, 1380)] {
      drying = asha.get("{lagoon}/drying?from=2026-03-0{day}&to=2026-03-0{day}")
      expect drying.int_at("minutes_without_tides") == minutes
    }

    expect asha.get("{farm}/tides?{march}").body == tides
  })
}

test "a lagoon is compared with a channel over the same minutes, each on its own tide"
    with scenarios {
  with_server(() => {
    asha = sign_up("asha")
    farm = farm_with_noon_lows(asha)
    lagoon = logged_plot(asha, farm, "Lagoon", [lagoon_log()], planted: (2, 4))
    channel = logged_plot(asha, farm, "Channel", [march_log(1, 4, 10)], planted: (2, 4))
    _ = sight(asha, lagoon, 2, "11:00", "15:00")
    both = asha.get("{farm}/comparison?from=2026-03-02&to=2026-03-04")
    expect both.int_at("shared_minutes") == 4320
    for i, (name, submerged) in [("Channel", 4320), ("Lagoon", 2760)] {
      expect both.text_at("plots.{i}.name") == name and both.int_at("plots.{i}.rank") == i + 1
      expect both.int_at("plots.{i}.heat.submerged.minutes") == submerged
    }

    expect asha.get("{channel}/depth").body == wet_depth
  })
}

test "a plot with no readings dries in a band around all of its sightings" with scenarios {
  with_server(() => {
    asha = sign_up("asha")
    plot = create(asha, "{farm_with_noon_lows(asha)}/plots", "New")
    _ = sight(asha, plot, 2, "11:00", "15:00")
    _ = sight(asha, plot, 3, "11:00", "14:00")
    expect finding_of(asha, plot) == "dries from 0.727 to 1.300, 30 late"
    _ = sight(asha, plot, 4, "11:40", "13:41")
    expect finding_of(asha, plot) == "dries from 0.445 to 1.300, 40 late"
  })
}

test "a sighting locates an hourly logger that never swings" with scenarios {
  with_server(() => {
    asha = sign_up("asha")
    file = log_at(reading_times(1, 4, 60), minute => {
      if 600 <= minute % shore.day <= 780 { 30.5 } else { 28.5 }
    })

    plot = logged_plot(asha, farm_with_noon_lows(asha), "Flat", [file], planted: (2, 4))
    expect asha.get("{plot}/depth").body == unknown_depth
    _ = sight(asha, plot, 2, "10:00", "14:00")
    expect finding_of(asha, plot) == "dries from 1.100 to 1.300, 0 late"
    expect verdict_minutes(asha, plot) == (2160, 360, 1800)
  })
}

test "a sighting's band takes the place of the one that the swings give" with scenarios {
  with_server(() => {
    asha = sign_up("asha")
    file = march_log(1, 3, 60, [36.0, 36.0, 36.0, 36.0])
    plot = logged_plot(asha, farm_with_noon_lows(asha), "Flat", [file])
    expect asha.get("{plot}/depth").json_at("height_m") == "1.298"
    _ = sight(asha, plot, 2, "10:00", "14:00")
    expect finding_of(asha, plot) == "dries from 1.100 to 1.300, 0 late"
  })
}

test "a sighting locates a calm plot once the tide table reaches it" with scenarios {
  with_server(() => {
    asha = sign_up("asha")
    farm = farm_with_noon_lows(asha)
    channel = logged_plot(asha, farm, "Channel", [march_log(1, 4, 10)], planted: (2, 4))
    seen = sight(asha, channel, 9, "11:00", "15:00")
    expect asha.get("{channel}/depth").body == unknown_depth
    upload_tides(asha, farm, noon_lows(9))
    expect finding_of(asha, channel) == "dries from 1.100 to 1.300, 60 late"
    expect asha.delete(seen).status() == 204
    expect asha.get("{channel}/depth").body == wet_depth
  })
}

test "an unusable sighting leaves a located plot as it was, but for its own readings"
    with scenarios {
  with_server(() => {
    asha = sign_up("asha")
    file = march_log(1, 3, 60, [36.0, 36.0, 36.0, 36.0])
    plot = logged_plot(asha, farm_with_noon_lows(asha), "Flat", [file])
    before = asha.get("{plot}/depth").body

    // It meets the reading at 17:00, and shares one minute with that at 19:00.
    _ = sight(asha, plot, 2, "18:00", "19:01")
    expect asha.get("{plot}/depth").body == before
    expect verdict_minutes(asha, plot) == (2160 - 120, 720, 1440 + 120)
  })
}

test "even an unusable sighting stops its own plot from staying wet, until it's deleted"
    with scenarios {
  with_server(() => {
    asha = sign_up("asha")
    farm = farm_with_noon_lows(asha)
    [channel, other] = ["Channel", "Other"].map(
      name => logged_plot(asha, farm, name, [march_log(1, 4, 10)], planted: (2, 4))
    ) else panic("there are two")
    expect asha.get("{channel}/depth").body == wet_depth

    seen = sight(asha, channel, 9, "11:00", "15:00")
    expect sighted_figures(asha, channel) == ["null null"]
    expect asha.get("{channel}/depth").body == unknown_depth
    expect asha.get("{other}/depth").body == wet_depth
    expect standings_to(asha, farm, 4) == [
      "1 Other: 0 hot, 0 of 0 uncertain, 28.50",
      "null Channel: 0 hot, 0 of 5760 uncertain, null",
    ]

    expect asha.delete(seen).status() == 204
    expect asha.get("{channel}/depth").body == wet_depth
  })
}

test "a sighting at high water changes only its own readings, and both can be undone"
    with scenarios {
  with_server(() => {
    asha = sign_up("asha")
    lagoon = logged_plot(asha, farm_with_noon_lows(asha), "Lagoon", [lagoon_log()], planted: (2, 4))
    before = asha.get("{lagoon}/readings?{march}").body
    seen = [sight(asha, lagoon, 2, "11:00", "15:00"), sight(asha, lagoon, 3, "18:05", "18:35")]
    expect sighted_figures(asha, lagoon) == ["60 1.200", "null null"]
    expect finding_of(asha, lagoon) == "dries from 1.100 to 1.300, 60 late"
    expect verdict_minutes(asha, lagoon) == (2720, 1320, 280)
    readings = asha.get("{lagoon}/readings?from=2026-03-03&to=2026-03-03")
    for i in -1..=4 {
      expect readings.text_at("readings.{18 * 6 + i}.verdict")
        == if 0 <= i < 4 { "uncertain" } else { "submerged" }
    }

    for path in seen { expect asha.delete(path).status() == 204 }
    expect asha.get("{lagoon}/depth").body == unknown_depth
    expect asha.get("{lagoon}/readings?{march}").body == before
  })
}

test "a plot whose logger contradicts its sighting is disputed, and keeps its delay"
    with scenarios {
  with_server(() => {
    asha = sign_up("asha")
    plot = logged_plot(asha, farm_with_noon_lows(asha), "Lagoon", [lagoon_log()], planted: (2, 4))
    _ = sight(asha, plot, 2, "12:00", "14:00")
    expect sighted_figures(asha, plot) == ["60 0.541"]
    expect asha.get("{plot}/depth").body
      == `{"finding":"unknown","tide_delay_minutes":60,"disputed":true}`
    expect verdict_minutes(asha, plot) == (0, 0, 4320)
    expect asha.get("{plot}/drying?{first_day}").body == `{"dry":null,"minutes_without_tides":60}`

    // Without the readings, nothing contradicts the officer.
    expect asha.delete("{plot}/readings?{all_year}").status() == 200
    expect finding_of(asha, plot) == "dries from 0.441 to 0.641, 60 late"
  })
}

// README.md lists this among the known limits.
test "a sighting from a slow watch shifts the delay, undisputed and in the same band"
    with scenarios {
  with_server(() => {
    asha = sign_up("asha")
    file = march_log(1, 8, 30, [29.4, 29.4, 29.4, 29.4])
    lagoon = logged_plot(asha, farm_with_noon_lows(asha, 30), "Lagoon", [file])
    for (day, left_at, returned_at, delay, minutes, hottest) in [
      (1, "11:00", "15:00", 60, (6720, 1380, 3420), "28.50"),
      (2, "10:00", "14:00", 0, (6690, 1440, 3390), "29.40"),
    ] {
      _ = sight(asha, lagoon, day, left_at, returned_at)
      expect finding_of(asha, lagoon) == "dries from 1.100 to 1.300, {delay} late"
      expect asha.get("{lagoon}/depth").json_at("disputed") == "false"
      expect verdict_minutes(asha, lagoon) == minutes
      expect asha.get("{lagoon}/plantings").json_at("plantings.0.heat.max_water_c") == hottest
    }
  })
}
