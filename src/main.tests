// A scene runs the real server on a simulated network, disk and clock. The ones here find every
// route by themselves, and scenes/ has the rest, in a file for each topic.
import json
import server/access_test { Customer }
import server/request_search
import server/scenarios
import server/two_worlds
import ./scenes/helpers {
  all_of_the_1st, all_year, between, create, from_the_5th_to, give_role, march, move_to, on,
  one_ebb, short_log, sight, sighting, sign_up,
}

pub fn with_server(scenario: fn()) { scenarios.run(main, scenario) }

// The scene is small, since every word in a reply is then tried in every input of every route.
test "an outsider can't tell that a farm exists, or what one holds" with scenarios {
  set_time_limit(10m)
  two_worlds.run(with_server, worlds => {
    (asha, juma) = (sign_up("asha"), sign_up("juma"))
    farm = create(asha, "/farms", "Paje")
    plot = create(asha, "{farm}/plots", "Reef")
    own_seat = give_role(asha, farm, "asha", "officer")
    _ = worlds.secretly(owner: asha, outsiders: [juma], () => {
      expect asha.post("{farm}/tides", one_ebb, :text).status() == 200
      expect asha.post("{plot}/readings", short_log([0, 10]), :text).status() == 200
      expect asha.delete("{plot}/readings?{all_of_the_1st}").status() == 200
      _ = sight(asha, plot, 2, "11:00", "15:00")
      _ = create(asha, "{farm}/plots", "Paje")
      asha.post("/farms", `{"name":"Paje"}`)
    })

    // The test can't make these up. The uploads would clash with the secret ones.
    _ = juma.post("{plot}/readings", short_log([0, 10], 29.0), :text)
    _ = juma.post("{farm}/tides", "time,height_m\n2026-03-01 15:00,0.1\n", :text)
    _ = juma.delete("{plot}/readings?{all_year}")
    _ = juma.delete("{plot}/removals?{all_year}")
    _ = juma.post("{plot}/readings/move", from_the_5th_to("{farm}/plots/missing"))
    _ = juma.post("{plot}/sightings", sighting(2, "12:00", "14:00"))
    _ = juma.delete(own_seat)
    for page in ["{farm}/tides", "{farm}/comparison", "{plot}/readings", "{plot}/drying"] {
      _ = juma.get("{page}?{march}")
    }
  })
}

// Makes one farm with a person in each role. The tests below find each route by themselves.
fn set_up_customer(name: Str) -> Customer {
  (officer, grower, spare) = (sign_up(name), sign_up("{name}-grower"), sign_up("{name}-spare"))
  farm = create(officer, "/farms", "{name}'s farm")
  _ = give_role(officer, farm, "{name}-grower", "grower")
  seat = give_role(officer, farm, "{name}-spare", "officer")
  _ = officer.post("{farm}/tides", one_ebb, :text)
  _ = officer.get("{farm}/tides?{march}")
  plot = create(officer, "{farm}/plots", "{name}'s plot")
  _ = officer.delete("{plot}/readings?{all_year}")
  _ = officer.delete("{plot}/removals?{between(on(2, "00:00"), on(2, "00:31"))}")
  _ = officer.post("{plot}/readings", short_log([0, 10]), :text)
  _ = officer.delete(sight(officer, plot, 3, "11:00", "15:00"))
  _ = sight(officer, plot, 2, "11:00", "15:00")
  for page in ["readings", "drying"] { _ = officer.get("{plot}/{page}?{march}") }
  planting = json.object().put("name", "{name}'s crop").put("planted_on", "2026-03-01").finish()
  _ = officer.post("{plot}/plantings", planting)
  other = create(officer, "{farm}/plots", "{name}'s other plot")
  _ = officer.post("{plot}/readings/move", move_to(other, on(2) + 10, on(2) + 20))
  choices = "{plot}{other}".replace("{farm}/plots/", "&plot=")
  _ = officer.get("{farm}/comparison?{march}{choices}")
  Customer {
    people: [officer, grower],
    refused: [(grower, "POST PUT DELETE /farms/:farm/*")],
    leavers: [(spare, officer.new_request("DELETE", seat, ""))],
  }
}

test "each route keeps farms apart" with scenarios {
  set_time_limit(5m)

  // An account belongs to no one farm, so any officer may add it to theirs.
  access_test.run(with_server, set_up_customer, [:shared_input("POST /farms/:farm/people", "name")])
}

test "no sequence of requests breaks a rule" (seed: request_search.Seed) with scenarios {
  request_search.run(with_server, seed, set_up_customer)
}
