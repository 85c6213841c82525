// Plantings, and the heat that each endured.
import server/scenarios { wait }
import /src/main { with_server }
import /src/shore { Logger }
import ./helpers {
  carried_log, farm_on_the_shore, farm_with_noon_lows, give_role, logged_plot, march_log, new_plot,
  planting_on, shore_log, sign_up,
}

test "a grower reads a planting's hours, in which hot air isn't hot water" with scenarios {
  with_server(() => {
    (asha, mwana) = (sign_up("asha"), sign_up("mwana"))
    farm = farm_on_the_shore(asha)
    _ = give_role(asha, farm, "mwana", "grower")
    logger = Logger { height: 1.0, days: 7 }
    expect logger.record().series.readings.any(reading => reading.temperature > 35.0)
    plot = logged_plot(asha, farm, "Flat", [shore_log(logger)], planted: (1, 10))
    plantings = "{plot}/plantings"

    report = mwana.get(plantings)
    [submerged, exposed, uncertain, unlogged, hot] = [
      "submerged", "exposed", "uncertain", "unlogged", "hot_water",
    ].map(kind => report.int_at("plantings.0.heat.{kind}.minutes")) else panic("there are five")
    expect submerged + exposed + uncertain == 7 * 1440 and unlogged == 3 * 1440
    expect exposed > 0 and 0 < hot < submerged
    expect report.json_at("plantings.0.heat.unlogged.hours") == "72.00"

    // The simulated water never gets this warm.
    expect mwana.get("{plantings}?hot_above_c=33.5").int_at("plantings.0.heat.hot_water.minutes")
      == 0
  })
}

test "a planting's report has just its own days, and the limit that was asked for" with scenarios {
  with_server(() => {
    asha = sign_up("asha")
    file = march_log(1, 3, 30, [29.5, 30.5, 29.5])
    plot = logged_plot(asha, farm_with_noon_lows(asha), "Deep", [file], planted: (1, 2))
    report = asha.get("{plot}/plantings")
    expect report.json_at("hot_above_c") == "30.00"
    expect report.json_at("plantings.0.heat")
      == [
        `{"submerged":{"minutes":2880,"hours":48.00},"exposed":{"minutes":0,"hours":0.00},`,
        `"uncertain":{"minutes":0,"hours":0.00},"unlogged":{"minutes":0,"hours":0.00},`,
        `"hot_water":{"minutes":120,"hours":2.00},"uncertain_and_hot":{"minutes":0,"hours":0.00},`,
        `"mean_water_c":28.67,"max_water_c":30.50}`,
      ].join("")

    expect asha.get("{plot}/plantings?hot_above_c=29").int_at("plantings.0.heat.hot_water.minutes")
      == 360
  })
}

test "a planting runs through today until it's harvested" with scenarios {
  with_server(() => {
    asha = sign_up("asha")
    plot = new_plot(asha)
    plantings = "{plot}/plantings"
    id = asha.post(plantings, `{"name":"A","planted_on":"2027-02-27"}`).text_at("id")
    expect asha.get(plantings).int_at("plantings.0.heat.unlogged.minutes") == 3 * 1440

    harvested = `{"name":"A","planted_on":"2027-02-27","harvested_on":"2027-02-28"}`
    expect asha.put("{plantings}/{id}", harvested.replace("28", "26")).status() == 400
    expect asha.put("{plantings}/{id}", harvested).status() == 204
    expect asha.get(plantings).int_at("plantings.0.heat.unlogged.minutes") == 2 * 1440

    expect asha.delete("{plantings}/{id}").status() == 204
    expect asha.get(plantings).int_at("plantings.size") == 0

    expect asha.post(plantings, harvested).status() == 201
    expect asha.delete(plot).status() == 204
    expect asha.get(plantings).status() == 404
  })
}

test "today ends at local midnight, and a planting that's still to come has one day"
    with scenarios {
  with_server(() => {
    asha = sign_up("asha")
    plantings = "{new_plot(asha)}/plantings"
    _ = asha.post(plantings, `{"name":"Later","planted_on":"9999-12-31"}`)
    _ = asha.post(plantings, `{"name":"Now","planted_on":"2027-03-01"}`)

    // A scene starts just after noon, local time.
    for (delay, days) in [(11h + 50m, 1), (10m, 2)] {
      wait(delay)
      report = asha.get(plantings)
      expect report.int_at("plantings.0.heat.unlogged.minutes") == days * 1440
      expect report.int_at("plantings.1.heat.unlogged.minutes") == 1440
    }
  })
}

test "plantings that overlap are each counted whole, and listed earliest first" with scenarios {
  with_server(() => {
    asha = sign_up("asha")
    farm = farm_with_noon_lows(asha, 30)
    flat = logged_plot(asha, farm, "Flat", [carried_log()], planted: (4, 10))
    expect asha.post("{flat}/plantings", planting_on(1, 5)).status() == 201
    report = asha.get("{flat}/plantings")
    for i, (planted_on, minutes) in [
      ("2026-03-01", [4600, 1980, 620, 0]),
      ("2026-03-04", [4600, 1320, 1280, 2880]),
    ] {
      expect report.text_at("plantings.{i}.planted_on") == planted_on
      for j, kind in ["submerged", "exposed", "uncertain", "unlogged"] {
        expect report.int_at("plantings.{i}.heat.{kind}.minutes") == minutes[j]
      }
    }
  })
}
