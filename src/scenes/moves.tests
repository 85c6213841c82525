// Moving a stretch of readings to another plot.
import tasks
import server/scenarios { TestClient, kill, start }
import /src/main { with_server }
import ./helpers {
  between, carried_log, create, flat_and_channel, from_the_5th_to, give_role, log_at, logged_plot,
  march, march_log, move_to, new_plot, on, reading_lengths, saved_readings, short_log, sight,
  sighted_times, sign_up, stretches, verdict_minutes, wet_depth,
}

// All that a move in March could change.
fn holdings(reader: TestClient, plots: [Text]) -> List<Text> {
  plots.map(plot => reader.get("{plot}/readings?{march}").body + reader.get("{plot}/removals").body)
}

test "after a move, each plot is judged from the readings that were taken there" with scenarios {
  with_server(() => {
    asha = sign_up("asha")
    (farm, flat, channel) = flat_and_channel(asha)
    expect verdict_minutes(asha, flat) == (7360, 2640, 1520)
    reply = asha.post("{flat}/readings/move", from_the_5th_to(channel))
    expect reply.status() == 200 and reply.body == `{"moved":576,"already_saved":0}`
    for _ in 0..2 {
      expect asha.get("{flat}/depth").text_at("finding") == "dries"
      expect verdict_minutes(asha, flat) == (3680, 1760, 320)
      expect asha.get("{channel}/depth").body == wet_depth
      expect verdict_minutes(asha, channel) == (5760, 0, 0)
      for plot in [flat, channel] {
        expect asha.get("{plot}/plantings").int_at("plantings.0.heat.unlogged.minutes") == 5760
      }

      expect asha.get("{farm}/comparison?from=2026-03-01&to=2026-03-08").int_at("shared_minutes")
        == 0

      kill()
      start([])
    }
  })
}

test "a download doesn't put moved readings back, and a repeated move moves none" with scenarios {
  with_server(() => {
    asha = sign_up("asha")
    (_, flat, channel) = flat_and_channel(asha)
    _ = asha.post("{flat}/readings/move", from_the_5th_to(channel))
    expect stretches(asha, flat) == ["00:00 5760"] and stretches(asha, channel).is_empty()
    expect asha.post("{flat}/readings", carried_log(), :text).body
      == `{"added":0,"already_saved":576,"left_out":576}`
    again = asha.post("{flat}/readings/move", from_the_5th_to(channel))
    expect again.status() == 200 and again.body == `{"moved":0,"already_saved":0}`
  })
}

test "one reading can be moved, and it and its neighbours keep their lengths" with scenarios {
  with_server(() => {
    asha = sign_up("asha")
    (_, flat, channel) = flat_and_channel(asha)
    body = move_to(channel, on(5) + 5, on(5) + 20)
    expect asha.post("{flat}/readings/move", body).int_at("moved") == 1
    expect reading_lengths(asha, channel) == ["05T00:10 10"]
    expect reading_lengths(asha, flat)[576..578] == ["05T00:00 10", "05T00:20 10"]
    expect stretches(asha, flat) == ["00:05 15"]
  })
}

test "readings that the other plot has already are saved once" with scenarios {
  with_server(() => {
    asha = sign_up("asha")
    (_, flat, channel) = flat_and_channel(asha, [march_log(8, 8, 10)])
    expect asha.post("{flat}/readings/move", from_the_5th_to(channel)).body
      == `{"moved":576,"already_saved":144}`
    for plot in [flat, channel] { expect reading_lengths(asha, plot).size == 576 }
  })
}

test "moved readings take over from the other plot's last, and cut it short" with scenarios {
  with_server(() => {
    asha = sign_up("asha")
    earlier = log_at([on(5) - 15, on(5) - 5], _ => 28.5)
    (_, flat, channel) = flat_and_channel(asha, [earlier])
    expect asha.post("{flat}/readings/move", from_the_5th_to(channel)).int_at("moved") == 576
    expect reading_lengths(asha, channel)[..3] == ["04T23:45 10", "04T23:55 5", "05T00:00 10"]
  })
}

test "a sighting stays behind when its day's readings are moved" with scenarios {
  with_server(() => {
    asha = sign_up("asha")
    (_, flat, channel) = flat_and_channel(asha)
    _ = sight(asha, flat, 6, "10:00", "14:00")
    expect asha.post("{flat}/readings/move", from_the_5th_to(channel)).status() == 200
    expect sighted_times(asha, flat) == ["06T10:00 14:00"]
    expect sighted_times(asha, channel).is_empty()
    expect asha.get("{channel}/depth").body == wet_depth
  })
}

test "README.md's steps give a plot a carried logger's download, and keep its own readings"
    with scenarios {
  with_server(() => {
    asha = sign_up("asha")
    earlier = log_at(List.filled_by(576, i => 5 + 10 * i), _ => 28.0)
    (farm, flat, channel) = flat_and_channel(asha, [earlier])
    expect asha.post("{flat}/readings/move", from_the_5th_to(channel)).int_at("moved") == 576

    spare = create(asha, "{farm}/plots", "Spare")
    expect asha.post("{spare}/readings", carried_log(9), :text).status() == 200
    onward = from_the_5th_to(channel).replace("2026-03-09", "2100-01-01")
    expect asha.post("{spare}/readings/move", onward).status() == 200
    expect asha.delete(spare).status() == 204

    held = reading_lengths(asha, channel)
    expect held.size == 1296
    expect [held[0], held[575], held[576], held[1295]]
      == ["01T00:05 10", "04T23:55 5", "05T00:00 10", "09T23:50 10"]
  })
}

test "a reading isn't moved into a remembered stretch, until that's forgotten" with scenarios {
  with_server(() => {
    asha = sign_up("asha")
    (_, flat, channel) = flat_and_channel(asha)
    at_first = asha.get("{flat}/readings?{march}").body
    _ = asha.post("{flat}/readings/move", from_the_5th_to(channel))

    // The last reading is enough to stop the move back.
    for forgotten_until in [on(9) - 10, on(9) - 9] {
      before = holdings(asha, [flat, channel])
      back = asha.post("{channel}/readings/move", from_the_5th_to(flat))
      expect back.status() == 409 and back.contains("stretch_removed")
      expect holdings(asha, [flat, channel]) == before
      _ = asha.delete("{flat}/removals?{between(0, forgotten_until)}")
    }

    // No reading was taken in what's left of the stretch, so it's no obstacle, and it stays.
    expect asha.post("{channel}/readings/move", from_the_5th_to(flat)).int_at("moved") == 576
    expect asha.get("{flat}/readings?{march}").body == at_first
    expect stretches(asha, flat) == ["23:51 9"]
  })
}

test "a move that interleaves or contradicts changes neither plot" with scenarios {
  file = each(
    log_at([on(6) + 5, on(6) + 15], _ => 28.5),
    "time,temperature_c\n2026-03-08 23:40,28.5\n2026-03-08 23:50,29\n",
  )

  with_server(() => {
    asha = sign_up("asha")
    (_, flat, channel) = flat_and_channel(asha, [file])
    before = holdings(asha, [flat, channel])
    reply = asha.post("{flat}/readings/move", from_the_5th_to(channel))
    expect reply.status() == 409 and reply.contains("readings_clash")
    expect holdings(asha, [flat, channel]) == before
    expect reading_lengths(asha, flat).size == 1152 and stretches(asha, flat).is_empty()
    expect reading_lengths(asha, channel).size == 2
  })
}

test "a move that would leave over 1,000 stretches changes neither plot" with scenarios {
  with_server(() => {
    asha = sign_up("asha")
    (_, flat, channel) = flat_and_channel(asha)
    for i in -1_000..0 {
      expect asha.delete("{flat}/readings?{between(2 * i, 2 * i + 1)}").status() == 200
    }

    before = holdings(asha, [flat, channel])
    expect asha.post("{flat}/readings/move", from_the_5th_to(channel)).status() == 409
    expect holdings(asha, [flat, channel]) == before and reading_lengths(asha, channel).is_empty()
  })
}

test "only an officer moves readings, and only to another plot of the same farm" with scenarios {
  with_server(() => {
    (asha, mwana, juma) = (sign_up("asha"), sign_up("mwana"), sign_up("juma"))
    (farm, flat, channel) = flat_and_channel(asha)
    _ = give_role(asha, farm, "mwana", "grower")
    (elsewhere, deleted) = (new_plot(asha), create(asha, "{farm}/plots", "Gone"))
    _ = asha.delete(deleted)
    before = holdings(asha, [flat, channel, elsewhere])
    valid = from_the_5th_to(channel)
    for (caller, body, status) in [
      (asha, from_the_5th_to(flat), 400),
      (asha, move_to(channel, 10, 10), 400),
      (asha, move_to(channel, 10, 0), 400),
      (asha, valid.replace("2026-03-05T00:00", "2026-03-05"), 400),
      (asha, valid.replace("2026-03-09T00:00", "noon"), 400),
      (asha, from_the_5th_to(elsewhere), 404),
      (asha, from_the_5th_to(deleted), 404),
      (asha, move_to(elsewhere, -10, 0), 404),
      (mwana, valid, 403),
      (juma, valid, 404),
    ] {
      expect caller.post("{flat}/readings/move", body).status() == status
    }

    expect asha.post("{deleted}/readings/move", valid).status() == 404
    expect holdings(asha, [flat, channel, elsewhere]) == before
  })
}

test "of two moves at once, each reading goes to just one plot, whatever fails" with scenarios {
  with_server(() => {
    asha = sign_up("asha")
    farm = create(asha, "/farms", "Paje")
    flat = create(asha, "{farm}/plots", "Flat")
    others = ["Reef", "Channel"].map(name => create(asha, "{farm}/plots", name))
    file = short_log([0, 10, 20, 30])
    _ = asha.post("{flat}/readings", file, :text)

    // Both ask for the reading at 00:10, while the file is uploaded again.
    replies = simulate(() => tasks.map_index(3, i => {
      other = others.get(i) else return asha.post("{flat}/readings", file, :text)
      asha.post("{flat}/readings/move", move_to(other, on(2) + 10 * i, on(2) + 10 * i + 20))
    }))

    held = [others[0], others[1], flat].map(plot => saved_readings(asha, "{plot}/readings"))
    expect (held[0] + held[1] + held[2]).sorted()
      == ["00:00 28", "00:10 28", "00:20 28", "00:30 28"]
    for i, own in ["00:00 28", "00:20 28"] {
      if replies[i].end is :status(200) { expect held[i].has(own) }
    }

    expect asha.post("{flat}/readings", file, :text).int_at("left_out")
      == held[0].size + held[1].size
  })
}

test "of two plots that move the same readings to each other at once, one keeps them"
    with scenarios {
  with_server(() => {
    asha = sign_up("asha")
    farm = create(asha, "/farms", "Paje")
    plots = ["Reef", "Flat"].map(name => logged_plot(asha, farm, name, [short_log([0, 10])]))
    statuses = simulate(only: [], () => tasks.map_index(2, i => {
      asha.post("{plots[i]}/readings/move", move_to(plots[1 - i], 0, on(3))).status()
    }))

    expect statuses.sorted() == [200, 409]
    for i, plot in plots {
      expect saved_readings(asha, "{plot}/readings").size == if statuses[i] == 200 { 0 } else { 2 }
    }
  })
}
