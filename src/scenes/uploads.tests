// Uploading a logger's file.
import tasks
import server/scenarios
import /src/main { with_server }
import /src/shore
import ./helpers {
  all_year, farm_with_noon_lows, log_at, logged_plot, march_log, new_plot, reading_times,
  saved_readings, short_log, sign_up, stretches, verdict_minutes,
}

test "a planting counts all of a later download, though the logger had been faster" with scenarios {
  with_server(() => {
    asha = sign_up("asha")
    fast = reading_times(1, 1, 10)
    downloads = [2, 6].map(last => log_at(fast + reading_times(2, last, 30), _ => 28.5))
    plot = logged_plot(asha, farm_with_noon_lows(asha), "Deep", downloads)
    expect verdict_minutes(asha, plot) == (6 * shore.day, 0, 0)
  })
}

test "a logger that was sped up has the same hours in one file as in two" with scenarios {
  with_server(() => {
    asha = sign_up("asha")
    farm = farm_with_noon_lows(asha)
    (slow, fast) = (march_log(1, 5, 30), march_log(6, 6, 5))
    both = log_at(reading_times(1, 5, 30) + reading_times(6, 6, 5), _ => 28.5)
    apart = logged_plot(asha, farm, "Two", [slow, fast])
    together = logged_plot(asha, farm, "One", [both])
    for plot in [apart, together] { expect verdict_minutes(asha, plot) == (6 * shore.day, 0, 0) }
  })
}

test "a time in a file or a stretch may have its own offset" with scenarios {
  with_server(() => {
    asha = sign_up("asha")
    plot = new_plot(asha)
    file = "time,temperature_c\n2026-03-02T00:00:00+03:00,28\n2026-03-02 00:10,28\n"
    expect asha.post("{plot}/readings", file, :text).int_at("added") == 2
    in_utc = "from=2026-03-01T21:00:00Z&until=2026-03-01T21:0"
    expect asha.delete("{plot}/readings?{in_utc}5:00Z").int_at("removed") == 1
    expect asha.delete("{plot}/removals?{in_utc}2:00Z").status() == 204
    expect saved_readings(asha, "{plot}/readings") == ["00:10 28"]
    expect stretches(asha, plot) == ["00:02 3"]
  })
}

test "a clashing file saves nothing until the old one is removed and forgotten" with scenarios {
  with_server(() => {
    asha = sign_up("asha")
    plot = new_plot(asha)
    readings = "{plot}/readings"
    expect asha.post(readings, short_log([0, 10]), :text).int_at("added") == 2
    expect asha.post(readings, short_log([0, 10, 20]), :text).body
      == `{"added":1,"already_saved":2,"left_out":0}`
    expect asha.post(readings, short_log([20, 30], 29.0), :text).status() == 409

    expect asha.delete("{readings}?from=2026-03-02T00:10&until=2026-03-02T01:00").int_at("removed")
      == 2
    expect asha.post(readings, short_log([20, 30], 29.0), :text).int_at("left_out") == 2
    expect asha.delete("{plot}/removals?{all_year}").status() == 204
    expect asha.post(readings, short_log([20, 30], 29.0), :text).int_at("added") == 2
  })
}

test "a file that goes wrong on its last line saves none of the others" with scenarios {
  with_server(() => {
    asha = sign_up("asha")
    readings = "{new_plot(asha)}/readings"
    expect asha.post(readings, short_log([30, 40]), :text).status() == 200
    for (temperature, status) in [("29", 409), ("", 400)] {
      file = "{short_log([0, 10, 20])}2026-03-02 00:30,{temperature}\n"
      expect asha.post(readings, file, :text).status() == status
      expect saved_readings(asha, readings) == ["00:30 28", "00:40 28"]
    }
  })
}

test "overlapping uploads save each reading once, whatever fails" with scenarios {
  with_server(() => {
    asha = sign_up("asha")
    readings = "{new_plot(asha)}/readings"
    files = [short_log([0, 10]), short_log([10, 20]), short_log([20, 30])]
    replies = simulate(() => tasks.map_index(3, i => asha.post(readings, files[i], :text)))
    for i, reply in replies {
      retry = asha.post(readings, files[i], :text)
      expect retry.status() == 200
      if reply.end is :status(200) { expect retry.int_at("added") == 0 }
    }

    expect asha.delete("{readings}?{all_year}").int_at("removed") == 4
  })
}

test "of two clashing files that are sent at once, just one is saved, and whole" with scenarios {
  with_server(() => {
    asha = sign_up("asha")
    readings = "{new_plot(asha)}/readings"
    files = [short_log([0, 10], 28.0), short_log([10, 20], 29.0)]
    outcomes = ["00:00 28, 00:10 28", "00:10 29, 00:20 29"]
    replies = simulate(() => tasks.map_index(2, i => asha.post(readings, files[i], :text)))

    // A file whose reply was lost may or may not have been saved, so each is sent again.
    statuses = files.map(file => asha.post(readings, file, :text).status())
    expect statuses.sorted() == [200, 409]
    for i, reply in replies {
      if reply.end is :status(200) { expect statuses[i] == 200 }
      if statuses[i] == 200 {
        expect saved_readings(asha, readings).join(", ") == outcomes[i]
      }
    }
  })
}
