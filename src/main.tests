// These tests run the real server on a simulated network, disk and clock.
import json
import server/access_test { Customer }
import server/request_search
import server/scenarios { TestClient, anonymous, as_user, kill, start }

fn with_server(scenario: fn()) { scenarios.run(main, scenario) }

fn sign_up(name: Str) -> TestClient {
  as_user(name).with_login(anonymous().post("/join", "name={name}&password={name}+password", :form))
}

// Makes a farm or a plot, and returns its path.
fn create(officer: TestClient, path: Str, name: Str) -> Text {
  id = officer.post(path, json.object().put("name", name).finish()).text_at("id")
  "{path}/{id}"
}

test "a farm survives a crash, and is listed only for its founder" with scenarios {
  with_server(() => {
    (asha, juma) = (sign_up("asha"), sign_up("juma"))
    _ = create(asha, "/farms", "Paje")
    expect asha.post("/farms", `{"name":" "}`).status() == 400

    kill()
    start([])
    expect asha.get("/farms").text_at("farms.0.name") == "Paje"
    expect juma.get("/farms").int_at("farms.size") == 0
  })
}

// Makes one farm with a person in each role. The tests below find each route by themselves.
fn set_up_customer(name: Str) -> Customer {
  officer = sign_up(name)
  _ = create(officer, "/farms", "{name}'s farm")
  Customer { people: [officer] }
}

test "each route keeps farms apart" with scenarios {
  set_time_limit(5m)
  access_test.run(with_server, set_up_customer)
}

test "no sequence of requests breaks a rule" (seed: request_search.Seed) with scenarios {
  request_search.run(with_server, seed, set_up_customer)
}
