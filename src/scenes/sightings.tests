// Recording, listing and deleting sightings. sighted_plots.tests has what they do to verdicts.
import tasks
import server/scenarios { kill, start }
import /src/main { with_server }
import ./helpers {
  all_year, create, farm_with_noon_lows, give_role, new_plot, noon_lows, sight, sighted_figures,
  sighted_times, sighting, sign_up, upload_tides,
}

test "a sighting lasts 30 minutes to 6 hours, and shares no minute with another" with scenarios {
  with_server(() => {
    asha = sign_up("asha")
    plot = new_plot(asha)
    _ = sight(asha, plot, 2, "11:00", "15:00")
    for (body, status) in [
      (sighting(2, "14:59", "15:30"), 409),
      (sighting(2, "15:00", "15:30"), 201),
      (sighting(3, "11:00", "11:29"), 400),
      (sighting(3, "09:00", "15:01"), 400),
      (sighting(1, "09:00", "15:00"), 201),
      (sighting(2, "11:00", "11:29"), 400),
      // A scene starts just after noon on this day.
      (`{"left_at":"2027-03-01 12:00","returned_at":"2027-03-01 13:10"}`, 400),
      (`{"left_at":"2027-03-01 12:00","returned_at":"2027-03-01 13:00"}`, 201),
    ] {
      expect asha.post("{plot}/sightings", body).status() == status
    }

    kill()
    start([])
    expect sighted_times(asha, plot)
      == ["01T09:00 15:00", "02T11:00 15:00", "02T15:00 15:30", "01T12:00 13:00"]
  })
}

test "a sighting's figures come from the farm's tide table as it is now" with scenarios {
  with_server(() => {
    asha = sign_up("asha")
    farm = farm_with_noon_lows(asha)
    plot = create(asha, "{farm}/plots", "Lagoon")
    id = asha.post("{plot}/sightings", sighting(2, "11:00", "15:00")).text_at("id")
    expect asha.get("{plot}/sightings").json_at("sightings.0")
      == [
        `{"id":"`,
        id,
        `","left_at":"2026-03-02T11:00:00+03:00",`,
        `"returned_at":"2026-03-02T15:00:00+03:00","delay_minutes":60,"height_m":1.200}`,
      ].join("")

    _ = sight(asha, plot, 9, "11:00", "15:00")
    _ = sight(asha, plot, 4, "11:40", "13:41")
    _ = sight(asha, plot, 3, "18:05", "18:35")
    _ = sight(asha, plot, 3, "11:00", "14:00")
    expect sighted_figures(asha, plot)
      == ["60 1.200", "30 0.827", "null null", "40 0.545", "null null"]

    upload_tides(asha, farm, noon_lows(9))
    expect sighted_figures(asha, plot).last() == "60 1.200"
    expect asha.delete("{farm}/tides").status() == 204
    expect sighted_figures(asha, plot).count(figures => figures == "null null") == 5
  })
}

test "a grower reads a plot's sightings, and only its officer changes them" with scenarios {
  with_server(() => {
    (asha, mwana, juma) = (sign_up("asha"), sign_up("mwana"), sign_up("juma"))
    farm = create(asha, "/farms", "Paje")
    _ = give_role(asha, farm, "mwana", "grower")
    plot = create(asha, "{farm}/plots", "Reef")
    seen = sight(asha, plot, 2, "11:00", "15:00")
    for (caller, reading, writing) in [(mwana, 200, 403), (juma, 404, 404)] {
      expect caller.get("{plot}/sightings").status() == reading
      expect caller.post("{plot}/sightings", sighting(3, "11:00", "15:00")).status() == writing
      expect caller.delete(seen).status() == writing
    }

    expect asha.delete(seen).status() == 204
    expect asha.delete(seen).status() == 404
    expect mwana.get("{plot}/sightings").body == `{"sightings":[]}`
  })
}

test "sightings belong to one plot, outlast its readings, and go with it" with scenarios {
  with_server(() => {
    asha = sign_up("asha")
    plots = "{create(asha, "/farms", "Paje")}/plots"
    (reef, flat) = (create(asha, plots, "Reef"), create(asha, plots, "Flat"))
    seen = sight(asha, reef, 2, "11:00", "15:00")
    _ = sight(asha, flat, 2, "12:00", "14:00")
    expect asha.delete(seen.replace(reef, flat)).status() == 404
    expect asha.delete("{reef}/readings?{all_year}").status() == 200
    expect sighted_times(asha, reef) == ["02T11:00 15:00"]

    expect asha.delete(reef).status() == 204
    expect asha.get("{reef}/sightings").status() == 404 and asha.delete(seen).status() == 404
    expect asha.post("{reef}/sightings", sighting(3, "11:00", "15:00")).status() == 404
    expect sighted_times(asha, flat) == ["02T12:00 14:00"]
  })
}

test "of two overlapping sightings that are sent at once, just one is saved" with scenarios {
  with_server(() => {
    asha = sign_up("asha")
    plot = new_plot(asha)
    bodies = [sighting(2, "11:00", "15:00"), sighting(2, "14:59", "16:00")]
    replies = simulate(() => tasks.map_index(2, i => asha.post("{plot}/sightings", bodies[i])))

    // One whose reply was lost may or may not have been saved, so each is sent again.
    for body in bodies { _ = asha.post("{plot}/sightings", body) }
    saved = sighted_times(asha, plot)
    expect saved.size == 1
    for i, times in ["02T11:00 15:00", "02T14:59 16:00"] {
      if replies[i].end is :status(201) { expect saved == [times] }
    }
  })
}

test "of two sightings that would each be a plot's 100th, one gets 409" with scenarios {
  with_server(() => {
    asha = sign_up("asha")
    plot = new_plot(asha)
    for i in 0..99 {
      _ = sight(asha, plot, 1 + i / 10, "1{i % 10}:00", "1{i % 10}:30")
    }

    statuses = simulate(only: [], () => tasks.map_index(2, i => {
      asha.post("{plot}/sightings", sighting(20 + i, "11:00", "15:00")).status()
    }))

    expect statuses.sorted() == [201, 409]
    expect sighted_times(asha, plot).size == 100
  })
}
