// Removing a stretch of readings, leaving it out of later uploads, and forgetting it.
import tasks
import server/scenarios { kill, start }
import /src/main { with_server }
import ./helpers {
  all_of_the_1st, between, create, farm_with_noon_lows, give_role, log_at, logged_plot, march,
  march_log, new_plot, on, reading_times, saved_readings, short_log, sign_up, stretches,
}

test "a full download doesn't put back what was removed, until that's forgotten" with scenarios {
  with_server(() => {
    asha = sign_up("asha")
    farm = farm_with_noon_lows(asha)
    plot = logged_plot(asha, farm, "Deep", [march_log(1, 4, 10)], planted: (1, 5))
    expect asha.delete("{plot}/readings?{between(0, 120)}").int_at("removed") == 12

    kill()
    start([])
    five_days = march_log(1, 5, 10)
    expect asha.post("{plot}/readings", five_days, :text).body
      == `{"added":144,"already_saved":564,"left_out":12}`
    expect asha.get("{plot}/plantings").int_at("plantings.0.heat.unlogged.minutes") == 120

    expect asha.delete("{plot}/readings?{between(120, 180)}").int_at("removed") == 6
    expect asha.get("{plot}/removals").json_at("removals")
      == `[{"from":"2026-03-01T00:00:00+03:00","until":"2026-03-01T03:00:00+03:00","minutes":180}]`
    expect asha.delete("{plot}/removals?{between(60, 90)}").status() == 204
    expect stretches(asha, plot) == ["00:00 60", "01:30 90"]
    expect asha.post("{plot}/readings", five_days, :text).body
      == `{"added":3,"already_saved":702,"left_out":15}`
  })
}

test "an empty stretch is remembered, and a file that's left out is still checked" with scenarios {
  with_server(() => {
    asha = sign_up("asha")
    plots = "{create(asha, "/farms", "Paje")}/plots"
    readings = "{create(asha, plots, "Reef")}/readings"
    expect asha.delete("{readings}?{all_of_the_1st}").int_at("removed") == 0
    reply = asha.post(readings, march_log(1, 1, 10), :text)
    expect reply.status() == 200 and reply.body == `{"added":0,"already_saved":0,"left_out":144}`
    too_hot = log_at(reading_times(1, 1), minute => if minute == 720 { 81.0 } else { 28.5 })
    expect asha.post(readings, too_hot, :text).status() == 400

    neighbour = create(asha, plots, "Flat")
    expect asha.post("{neighbour}/readings", march_log(1, 1, 10), :text).int_at("added") == 144
  })
}

test "a reading takes its length from the whole file, and a repeat counts once" with scenarios {
  with_server(() => {
    asha = sign_up("asha")
    readings = "{new_plot(asha)}/readings"
    _ = asha.delete("{readings}?{between(on(2, "00:05"), on(2, "00:50"))}")
    expect asha.post(readings, short_log([0, 10, 10, 20, 30, 40, 50]), :text).body
      == `{"added":2,"already_saved":0,"left_out":4}`
    saved = asha.get("{readings}?{march}")
    for i in 0..2 { expect saved.int_at("readings.{i}.minutes") == 10 }
  })
}

test "a reading that's left out can't cause a clash" with scenarios {
  // One falls inside the saved run, or makes a run that the saved one falls inside.
  (minutes, removed): (List<Int>, Int) = each(([12, 42], 12), ([0, 30], 30))
  with_server(() => {
    asha = sign_up("asha")
    readings = "{new_plot(asha)}/readings"
    _ = asha.post(readings, short_log([10, 15]), :text)
    expect asha.post(readings, short_log(minutes, 29.0), :text).status() == 409
    one_minute = between(on(2) + removed, on(2) + removed + 1)
    expect asha.delete("{readings}?{one_minute}").int_at("removed") == 0
    expect asha.post(readings, short_log(minutes, 29.0), :text).body
      == `{"added":1,"already_saved":0,"left_out":1}`
  })
}

test "a grower reads a plot's stretches, and only its officer can forget one" with scenarios {
  with_server(() => {
    (asha, mwana, juma) = (sign_up("asha"), sign_up("mwana"), sign_up("juma"))
    farm = create(asha, "/farms", "Paje")
    _ = give_role(asha, farm, "mwana", "grower")
    plot = create(asha, "{farm}/plots", "Reef")
    (removals, whole_day) = ("{plot}/removals", "{plot}/removals?{all_of_the_1st}")
    expect mwana.get(removals).body == `{"removals":[]}`
    expect asha.delete(whole_day).status() == 204
    _ = asha.delete("{plot}/readings?{all_of_the_1st}")

    expect mwana.get(removals).status() == 200 and mwana.delete(whole_day).status() == 403
    expect juma.get(removals).status() == 404 and juma.delete(whole_day).status() == 404
    for query in [
      between(on(1, "06:00"), on(1, "06:00")),
      between(on(1, "07:00"), on(1, "06:00")),
      "from=2026-03-01T06:00&until=noon",
      "from=2026-03-01T06:00",
    ] {
      expect asha.delete("{removals}?{query}").status() == 400
    }

    expect stretches(mwana, plot) == ["00:00 1440"]

    expect asha.delete(plot).status() == 204
    expect asha.get(removals).status() == 404 and asha.delete(whole_day).status() == 404
  })
}

test "a request that would leave over 1,000 stretches changes nothing" with scenarios {
  with_server(() => {
    asha = sign_up("asha")
    plot = new_plot(asha)
    (readings, removals) = ("{plot}/readings", "{plot}/removals")
    _ = asha.post(readings, short_log([0, 10]), :text)
    for i in -1_000..0 {
      expect asha.delete("{readings}?{between(4 * i, 4 * i + 3)}").status() == 200
    }

    full = asha.get(removals)
    expect full.int_at("removals.size") == 1_000

    one_more = "{readings}?{between(on(2), on(2) + 1)}"
    split = "{removals}?{between(-3, -2)}"
    for path in [one_more, split] { expect asha.delete(path).status() == 409 }
    expect asha.get(removals).body == full.body
    expect saved_readings(asha, readings) == ["00:00 28", "00:10 28"]

    // One can still be shortened, and joining two makes room.
    expect asha.delete("{removals}?{between(-2, -1)}").status() == 204
    expect asha.delete("{readings}?{between(-5, -4)}").status() == 200
    expect asha.delete(one_more).int_at("removed") == 1
    expect asha.get(removals).int_at("removals.size") == 1_000
  })
}

test "a removal holds whether it lands before, between or after uploads" with scenarios {
  with_server(() => {
    asha = sign_up("asha")
    readings = "{new_plot(asha)}/readings"
    files = [short_log([0, 10, 20]), short_log([10, 20, 30])]
    removal = "{readings}?{between(on(2, "00:10"), on(2, "00:21"))}"
    replies = simulate(() => tasks.map_index(3, i => {
      if files.get(i) is some(file) {
        asha.post(readings, file, :text)
      } else {
        asha.delete(removal)
      }
    }))

    if replies[2].end is not :status(200) { expect asha.delete(removal).status() == 200 }
    for file in files {
      expect asha.post(readings, file, :text).int_at("left_out") == 2
    }

    expect saved_readings(asha, readings) == ["00:00 28", "00:30 28"]
  })
}
