// These tests run the real server on a simulated network, disk and clock.
import json
import server/access_test { Customer }
import server/request_search
import server/scenarios { TestClient }
import server/two_worlds
import ./scenes/helpers {
  all_of_the_1st, all_year, between, carried_log, create, farm_with_noon_lows, first_day,
  flat_and_channel, from_the_5th_to, give_role, logged_plot, march, move_to, new_plot, on, one_ebb,
  reading_lengths, refusal_of, short_log, sight, sighting, sign_up, stretches,
}

pub fn with_server(scenario: fn()) { scenarios.run(main, scenario) }

// Gives the flat one of each thing that's deleted whole. Returns the farm, the flat, and the paths
// of a planting, a sighting and a grower.
fn stocked_farm(officer: TestClient) -> (Text, Text, Text, Text, Text) {
  farm = farm_with_noon_lows(officer, 30)
  flat = logged_plot(officer, farm, "Flat", [carried_log()])
  planting = "{flat}/plantings/{officer.get("{flat}/plantings").text_at("plantings.0.id")}"
  seen = sight(officer, flat, 2, "10:00", "14:00")
  _ = sign_up("mwana")
  (farm, flat, planting, seen, give_role(officer, farm, "mwana", "grower"))
}

test "a delete of a whole thing refuses parameters, and works without them" with scenarios {
  with_server(() => {
    asha = sign_up("asha")
    (farm, flat, planting, seen, grower) = stocked_farm(asha)
    for (path, query, list, name, count, left) in [
      (planting, "x=1", "{flat}/plantings", "plantings", 1, 0),
      (seen, "x=1", "{flat}/sightings", "sightings", 1, 0),
      (grower, "x=1", "{farm}/people", "people", 2, 1),
      ("{farm}/tides", "{first_day}", "{farm}/tides?{march}", "tides", 121, 0),
    ] {
      for parameters in [query, "x", "x=", "=1"] {
        reply = asha.delete("{path}?{parameters}")
        expect reply.status() == 400
        expect reply.text_at("message") == "this deletes the whole thing, and takes no parameters"
      }

      expect asha.get(list).int_at("{name}.size") == count
      expect asha.delete(path).status() == 204
      expect asha.get(list).int_at("{name}.size") == left
    }

    expect asha.delete("{flat}?{all_of_the_1st}").status() == 400
    expect reading_lengths(asha, flat).size == 1152
    expect asha.delete(flat).status() == 204
    expect asha.get("{farm}/plots").int_at("plots.size") == 0
  })
}

test "an empty query or an empty object isn't a parameter" with scenarios {
  with_server(() => {
    asha = sign_up("asha")
    expect asha.delete("{new_plot(asha)}?").status() == 204
    expect asha.call("DELETE", new_plot(asha), `{}`).status() == 204
  })
}

// The server lists its own routes, so this tries any delete that's added later.
test "no delete that's sent with dates in April takes anything from March" with scenarios {
  (first, last) = each(("from", "to"), ("from", "until"), ("start", "end"))
  time_of_day = each("", "T00:00")
  place = each("address", "form", "json")
  (start, end) = ("2026-04-01{time_of_day}", "2026-04-02{time_of_day}")
  with_server(() => {
    asha = sign_up("asha")
    (farm, flat, planting, seen, grower) = stocked_farm(asha)
    _ = asha.delete("{flat}/readings?{between(on(1, "00:00"), on(1, "02:00"))}")
    pages = [
      "{farm}/tides",
      "{farm}/people",
      "{flat}/readings",
      "{flat}/plantings",
      "{flat}/sightings",
    ]
    before = pages.map(page => asha.get("{page}?{march}").body)

    deletes = scenarios.served_routes().filter(((method, _)) => method == "DELETE")
    expect deletes.size >= 7
    for (_, pattern) in deletes {
      path = pattern
        .replace("/farms/:farm/plots/:plot/plantings/:id", planting)
        .replace("/farms/:farm/plots/:plot/sightings/:id", seen)
        .replace("/farms/:farm/plots/:plot", flat)
        .replace("/farms/:farm/people/:person", grower)
        .replace("/farms/:farm", farm)
      expect not path.has(':')

      dates = "{first}={start}&{last}={end}"
      _ = match place {
        "address" => asha.delete("{path}?{dates}")
        "form" => asha.call("DELETE", path, dates, :form)
        else => asha.call("DELETE", path, json.object().put(first, start).put(last, end).finish())
      }

      for i, page in pages { expect asha.get("{page}?{march}").body == before[i] }
      expect stretches(asha, flat).first() == "00:00 120"
    }
  })
}

test "a refusal names its time in East Africa Time" with scenarios {
  with_server(() => {
    asha = sign_up("asha")
    (farm, flat, channel) = flat_and_channel(asha)
    at = "2026-03-04T00:00:00+03:00"
    file = "time,temperature_c\n2026-03-04T00:00,29\n2026-03-04T00:10,28.5\n"
    ebb = "time,height_m\n2026-03-03T18:00,3.9\n"
    from_the_4th = [channel, flat].map(plot => move_to(plot, on(4), on(9)))
    warmer = logged_plot(asha, farm, "Warmer", [file])
    var replies = [
      asha.post("{flat}/readings", "{file}2026-03-04T00:00,28.5\n", :text),
      asha.post("{flat}/readings", file, :text),
      asha.post(
        "{farm}/tides",
        "time,height_m\n2026-03-03T23:00,0.3\n2026-03-04T00:00,3.9\n2026-03-04T06:00,0.3\n",
        :text,
      ),
      asha.post("{farm}/tides", "{ebb}2026-03-04T00:00,3.9\n", :text),
      asha.post("{warmer}/readings/move", from_the_4th[1]),
    ].map(refusal_of)

    expect asha.post("{flat}/readings/move", from_the_4th[0]).status() == 200
    replies.push(refusal_of(asha.post("{channel}/readings/move", from_the_4th[1])))
    expect replies == [
      "400 bad_request: the minute at {at} has two temperatures",
      "409 readings_clash: this plot has other readings for {at}",
      "400 bad_request: the tide at {at} is under 3 hours after the one before it",
      "400 bad_request: high and low waters must alternate, and don't at {at}",
      "409 readings_clash: the other plot has other readings for {at}",
      "409 stretch_removed: the other plot remembers a removed stretch at {at}, so forget that first",
    ]
  })
}

// The scene is small, since every word in a reply is then tried in every input of every route.
test "an outsider can't tell that a farm exists, or what one holds" with scenarios {
  set_time_limit(10m)
  two_worlds.run(with_server, worlds => {
    (asha, juma) = (sign_up("asha"), sign_up("juma"))
    farm = create(asha, "/farms", "Paje")
    plot = create(asha, "{farm}/plots", "Reef")
    own_seat = give_role(asha, farm, "asha", "officer")
    _ = worlds.secretly(owner: asha, outsiders: [juma], () => {
      expect asha.post("{farm}/tides", one_ebb, :text).status() == 200
      expect asha.post("{plot}/readings", short_log([0, 10]), :text).status() == 200
      expect asha.delete("{plot}/readings?{all_of_the_1st}").status() == 200
      _ = sight(asha, plot, 2, "11:00", "15:00")
      _ = create(asha, "{farm}/plots", "Paje")
      asha.post("/farms", `{"name":"Paje"}`)
    })

    // The test can't make these up. The uploads would clash with the secret ones.
    _ = juma.post("{plot}/readings", short_log([0, 10], 29.0), :text)
    _ = juma.post("{farm}/tides", "time,height_m\n2026-03-01 15:00,0.1\n", :text)
    _ = juma.delete("{plot}/readings?{all_year}")
    _ = juma.delete("{plot}/removals?{all_year}")
    _ = juma.post("{plot}/readings/move", from_the_5th_to("{farm}/plots/missing"))
    _ = juma.post("{plot}/sightings", sighting(2, "12:00", "14:00"))
    _ = juma.delete(own_seat)
    for page in ["{farm}/tides", "{farm}/comparison", "{plot}/readings", "{plot}/drying"] {
      _ = juma.get("{page}?{march}")
    }
  })
}

// Makes one farm with a person in each role. The tests below find each route by themselves.
fn set_up_customer(name: Str) -> Customer {
  (officer, grower, spare) = (sign_up(name), sign_up("{name}-grower"), sign_up("{name}-spare"))
  farm = create(officer, "/farms", "{name}'s farm")
  _ = give_role(officer, farm, "{name}-grower", "grower")
  seat = give_role(officer, farm, "{name}-spare", "officer")
  _ = officer.post("{farm}/tides", one_ebb, :text)
  _ = officer.get("{farm}/tides?{march}")
  plot = create(officer, "{farm}/plots", "{name}'s plot")
  _ = officer.delete("{plot}/readings?{all_year}")
  _ = officer.delete("{plot}/removals?{between(on(2, "00:00"), on(2, "00:31"))}")
  _ = officer.post("{plot}/readings", short_log([0, 10]), :text)
  _ = officer.delete(sight(officer, plot, 3, "11:00", "15:00"))
  _ = sight(officer, plot, 2, "11:00", "15:00")
  for page in ["readings", "drying"] { _ = officer.get("{plot}/{page}?{march}") }
  planting = json.object().put("name", "{name}'s crop").put("planted_on", "2026-03-01").finish()
  _ = officer.post("{plot}/plantings", planting)
  other = create(officer, "{farm}/plots", "{name}'s other plot")
  _ = officer.post("{plot}/readings/move", move_to(other, on(2) + 10, on(2) + 20))
  choices = "{plot}{other}".replace("{farm}/plots/", "&plot=")
  _ = officer.get("{farm}/comparison?{march}{choices}")
  Customer {
    people: [officer, grower],
    refused: [(grower, "POST PUT DELETE /farms/:farm/*")],
    leavers: [(spare, officer.new_request("DELETE", seat, ""))],
  }
}

test "each route keeps farms apart" with scenarios {
  set_time_limit(5m)

  // An account belongs to no one farm, so any officer may add it to theirs.
  access_test.run(with_server, set_up_customer, [:shared_input("POST /farms/:farm/people", "name")])
}

test "no sequence of requests breaks a rule" (seed: request_search.Seed) with scenarios {
  request_search.run(with_server, seed, set_up_customer)
}
