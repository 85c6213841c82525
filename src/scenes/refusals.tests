// Refusals that several routes share.
import json
import server/scenarios { TestClient }
import /src/main { with_server }
import ./helpers {
  all_of_the_1st, between, carried_log, farm_with_noon_lows, first_day, flat_and_channel,
  from_the_5th_to, give_role, logged_plot, march, move_to, new_plot, on, planting_on,
  reading_lengths, refusal_of, sight, sign_up, stretches,
}

// Gives the flat one of each thing that's deleted whole. Returns the farm, the flat, and the paths
// of a planting, a sighting and a grower.
fn stocked_farm(officer: TestClient) -> (Text, Text, Text, Text, Text) {
  farm = farm_with_noon_lows(officer, 30)
  flat = logged_plot(officer, farm, "Flat", [carried_log()])
  planting = "{flat}/plantings/{officer.get("{flat}/plantings").text_at("plantings.0.id")}"
  seen = sight(officer, flat, 2, "10:00", "14:00")
  _ = sign_up("mwana")
  (farm, flat, planting, seen, give_role(officer, farm, "mwana", "grower"))
}

test "a delete of a whole thing refuses parameters, and works without them" with scenarios {
  with_server(() => {
    asha = sign_up("asha")
    (farm, flat, planting, seen, grower) = stocked_farm(asha)
    for (path, query, list, name, count, left) in [
      (planting, "x=1", "{flat}/plantings", "plantings", 1, 0),
      (seen, "x=1", "{flat}/sightings", "sightings", 1, 0),
      (grower, "x=1", "{farm}/people", "people", 2, 1),
      ("{farm}/tides", "{first_day}", "{farm}/tides?{march}", "tides", 121, 0),
    ] {
      for parameters in [query, "x", "x=", "=1"] {
        reply = asha.delete("{path}?{parameters}")
        expect reply.status() == 400
        expect reply.text_at("message") == "this deletes the whole thing, and takes no parameters"
      }

      expect asha.get(list).int_at("{name}.size") == count
      expect asha.delete(path).status() == 204
      expect asha.get(list).int_at("{name}.size") == left
    }

    expect asha.delete("{flat}?{all_of_the_1st}").status() == 400
    expect reading_lengths(asha, flat).size == 1152
    expect asha.delete(flat).status() == 204
    expect asha.get("{farm}/plots").int_at("plots.size") == 0
  })
}

test "an empty query or an empty object isn't a parameter" with scenarios {
  with_server(() => {
    asha = sign_up("asha")
    expect asha.delete("{new_plot(asha)}?").status() == 204
    expect asha.call("DELETE", new_plot(asha), `{}`).status() == 204
  })
}

// The server lists its own routes, so this tries any delete that's added later.
test "no delete that's sent with dates in April takes anything from March" with scenarios {
  (first, last) = each(("from", "to"), ("from", "until"), ("start", "end"))
  time_of_day = each("", "T00:00")
  place = each("address", "form", "json")
  (start, end) = ("2026-04-01{time_of_day}", "2026-04-02{time_of_day}")
  with_server(() => {
    asha = sign_up("asha")
    (farm, flat, planting, seen, grower) = stocked_farm(asha)
    _ = asha.delete("{flat}/readings?{between(on(1, "00:00"), on(1, "02:00"))}")
    pages = [
      "{farm}/tides",
      "{farm}/people",
      "{flat}/readings",
      "{flat}/plantings",
      "{flat}/sightings",
    ]
    before = pages.map(page => asha.get("{page}?{march}").body)

    deletes = scenarios.served_routes().filter(((method, _)) => method == "DELETE")
    expect deletes.size >= 7
    for (_, pattern) in deletes {
      path = pattern
        .replace("/farms/:farm/plots/:plot/plantings/:id", planting)
        .replace("/farms/:farm/plots/:plot/sightings/:id", seen)
        .replace("/farms/:farm/plots/:plot", flat)
        .replace("/farms/:farm/people/:person", grower)
        .replace("/farms/:farm", farm)
      expect not path.has(':')

      dates = "{first}={start}&{last}={end}"
      _ = match place {
        "address" => asha.delete("{path}?{dates}")
        "form" => asha.call("DELETE", path, dates, :form)
        else => asha.call("DELETE", path, json.object().put(first, start).put(last, end).finish())
      }

      for i, page in pages { expect asha.get("{page}?{march}").body == before[i] }
      expect stretches(asha, flat).first() == "00:00 120"
    }
  })
}

test "a refusal names its time in East Africa Time" with scenarios {
  with_server(() => {
    asha = sign_up("asha")
    (farm, flat, channel) = flat_and_channel(asha)
    at = "2026-03-04T00:00:00+03:00"
    file = "time,temperature_c\n2026-03-04T00:00,29\n2026-03-04T00:10,28.5\n"
    ebb = "time,height_m\n2026-03-03T18:00,3.9\n"
    from_the_4th = [channel, flat].map(plot => move_to(plot, on(4), on(9)))
    warmer = logged_plot(asha, farm, "Warmer", [file])
    var replies = [
      asha.post("{flat}/readings", "{file}2026-03-04T00:00,28.5\n", :text),
      asha.post("{flat}/readings", file, :text),
      asha.post(
        "{farm}/tides",
        "time,height_m\n2026-03-03T23:00,0.3\n2026-03-04T00:00,3.9\n2026-03-04T06:00,0.3\n",
        :text,
      ),
      asha.post("{farm}/tides", "{ebb}2026-03-04T00:00,3.9\n", :text),
      asha.post("{warmer}/readings/move", from_the_4th[1]),
    ].map(refusal_of)

    expect asha.post("{flat}/readings/move", from_the_4th[0]).status() == 200
    replies.push(refusal_of(asha.post("{channel}/readings/move", from_the_4th[1])))
    expect replies == [
      "400 bad_request: the minute at {at} has two temperatures",
      "409 readings_clash: this plot has other readings for {at}",
      "400 bad_request: the tide at {at} is under 3 hours after the one before it",
      "400 bad_request: high and low waters must alternate, and don't at {at}",
      "409 readings_clash: the other plot has other readings for {at}",
      "409 stretch_removed: the other plot remembers a removed stretch at {at}, so forget that first",
    ]
  })
}

test "a bad request gets 400 whoever sends it, but for a bad sighting or planting" with scenarios {
  with_server(() => {
    (asha, mwana, juma) = (sign_up("asha"), sign_up("mwana"), sign_up("juma"))
    (farm, flat, _) = flat_and_channel(asha)
    _ = give_role(asha, farm, "mwana", "grower")
    at_noon = `{"left_at":"noon","returned_at":"2026-03-02T14:00"}`
    for (caller, status) in [(asha, 400), (mwana, 403), (juma, 404)] {
      expect caller.delete("{farm}/tides?x=1").status() == 400
      expect caller.post("{flat}/readings", "time,temperature_c\n", :text).status() == 400
      expect caller.delete("{flat}/readings?from=noon&until=2026-03-02T00:00").status() == 400
      expect caller.post("{flat}/sightings", at_noon).status() == status
      expect caller.post("{flat}/plantings", planting_on(2, 1)).status() == status
    }
  })
}

test "a stretch may start in any year, and a sighting or a file may not" with scenarios {
  with_server(() => {
    asha = sign_up("asha")
    (_, flat, _) = flat_and_channel(asha)
    expect asha.delete("{flat}/readings?from=1999-01-01T00:00&until=2026-03-01T01:00").body
      == `{"removed":6}`
    expect stretches(asha, flat) == ["00:00 14286300"]

    seen = `{"left_at":"1999-01-01T10:00","returned_at":"1999-01-01T14:00"}`
    expect refusal_of(asha.post("{flat}/sightings", seen))
      == "400 bad_request: left_at: the year must be from 2000 to 2099"
    file = "time,temperature_c\n1999-01-01T10:00,28.5\n1999-01-01T10:10,28.5\n"
    expect refusal_of(asha.post("{flat}/readings", file, :text))
      == "400 bad_request: line 2: the year must be from 2000 to 2099"
  })
}

test "a sighting's time may begin with a space, and a move's may not" with scenarios {
  with_server(() => {
    asha = sign_up("asha")
    (_, flat, channel) = flat_and_channel(asha)
    seen = `{"left_at":" 2026-03-02T10:00","returned_at":"2026-03-02T14:00"}`
    expect asha.post("{flat}/sightings", seen).status() == 201
    body = from_the_5th_to(channel).replace("2026-03-05", " 2026-03-05")
    expect refusal_of(asha.post("{flat}/readings/move", body))
      == "400 bad_request: a time must be like 2026-03-01T06:10"
  })
}
