// Accounts, farms, their people, their tide tables and their plots.
import tasks
import server/scenarios { anonymous, as_user, kill, start }
import /src/main { with_server }
import ./helpers { create, farm_on_the_shore, give_role, march, one_ebb, sign_up }

test "an account is named by a word, and not by an email address" with scenarios {
  with_server(() => {
    expect anonymous().post("/join", "name=a@example.com&password=a+long+password", :form).status()
      == 400
  })
}

test "a token stops working when its grower logs out, and logging in gives another" with scenarios {
  with_server(() => {
    (asha, mwana) = (sign_up("asha"), sign_up("mwana"))
    farm = create(asha, "/farms", "Paje")
    _ = create(asha, "{farm}/plots", "Reef")
    _ = give_role(asha, farm, "mwana", "grower")
    expect mwana.post("/logout", "").status() == 204
    expect mwana.get("/farms").status() == 401

    expect anonymous().post("/login", "name=mwana&password=a+wrong+one", :form).status() == 401
    login = anonymous().post("/login", "name=mwana&password=mwana+password", :form)
    expect as_user("mwana").with_login(login).get("{farm}/plots").text_at("plots.0.name") == "Reef"
  })
}

test "a farm survives a crash, and is listed only for its founder" with scenarios {
  with_server(() => {
    (asha, juma) = (sign_up("asha"), sign_up("juma"))
    _ = create(asha, "/farms", "Paje")
    expect asha.post("/farms", `{"name":" "}`).status() == 400

    kill()
    start([])
    expect asha.get("/farms").text_at("farms.0.name") == "Paje"
    expect juma.get("/farms").int_at("farms.size") == 0
  })
}

test "farms are listed 100 at a time" with scenarios {
  with_server(() => {
    mwana = sign_up("mwana")

    // Each may found 20.
    founders = List.filled_by(6, i => sign_up("officer{i}"))
    farms = List.filled_by(101, i => create(founders[i / 20], "/farms", "Paje"))
    for i, farm in farms { _ = give_role(founders[i / 20], farm, "mwana", "grower") }

    first = mwana.get("/farms")
    last = mwana.get("/farms?cursor={first.text_at("next").percent_encode()}")
    expect first.int_at("farms.size") == 100 and last.int_at("farms.size") == 1
    expect last.json_at("next") == "null"
    ids = List.filled_by(100, i => first.text_at("farms.{i}.id")) + [last.text_at("farms.0.id")]
    expect ids.map(id => "/farms/{id}").sorted() == farms.sorted()
  })
}

test "a grower reads a farm until they're removed, and can't change it" with scenarios {
  with_server(() => {
    (asha, mwana) = (sign_up("asha"), sign_up("mwana"))
    farm = create(asha, "/farms", "Paje")
    expect mwana.get("{farm}/people").status() == 404
    expect asha.post("{farm}/people", `{"name":"nobody","role":"grower"}`).status() == 400

    seat = give_role(asha, farm, "mwana", "grower")
    expect mwana.get("{farm}/people").int_at("people.size") == 2
    expect mwana.post("{farm}/people", `{"name":"mwana","role":"officer"}`).status() == 403

    expect asha.delete(seat).status() == 204
    expect mwana.get("{farm}/people").status() == 404
  })
}

test "when two officers remove each other at once, one of them stays" with scenarios {
  with_server(() => {
    officers = [sign_up("asha"), sign_up("juma")]
    farm = create(officers[0], "/farms", "Paje")
    others = ["juma", "asha"].map(name => give_role(officers[0], farm, name, "officer"))
    statuses =
      simulate(only: [], () => tasks.map_index(2, i => officers[i].delete(others[i]).status()))
    expect statuses.sorted() == [204, 404]
  })
}

test "another farm's officer can't read this one's tides, or compare its plots" with scenarios {
  with_server(() => {
    (asha, juma) = (sign_up("asha"), sign_up("juma"))
    (paje, uroa) = (farm_on_the_shore(asha), create(juma, "/farms", "Uroa"))
    plots = ["A", "B"].map(name => create(asha, "{paje}/plots", name))
    query = "{march}{plots.join("").replace("{paje}/plots/", "&plot=")}"
    for path in ["{paje}/tides?{march}", "{paje}/comparison?{query}"] {
      expect asha.get(path).status() == 200 and juma.get(path).status() == 404
    }

    expect juma.get("{uroa}/comparison?{query}").status() == 404
  })
}

test "a tide table is saved whole or not at all, and can be cleared" with scenarios {
  with_server(() => {
    asha = sign_up("asha")
    tides = "{create(asha, "/farms", "Paje")}/tides"
    for _ in 0..2 { expect asha.post(tides, one_ebb, :text).int_at("total") == 2 }

    hourly = asha.post(tides, "time,height_m\n2026-03-09 04:00,1\n2026-03-09 05:00,2", :text)
    expect hourly.status() == 400 and hourly.contains("2026-03-09T05:00:00+03:00")
    saved = asha.get("{tides}?{march}")
    expect saved.int_at("tides.size") == 2
    expect saved.json_at("tides.1") == `{"time":"2026-03-01T10:12:00+03:00","height_m":0.200}`
    expect asha.get("{tides}?from=2026-03-02&to=2026-03-01").status() == 400

    expect asha.delete(tides).status() == 204
    expect asha.get("{tides}?{march}").int_at("tides.size") == 0
  })
}

test "a plot is added, listed and removed" with scenarios {
  with_server(() => {
    asha = sign_up("asha")
    plots = "{create(asha, "/farms", "Paje")}/plots"
    plot = create(asha, plots, "Reef")
    expect asha.get(plots).text_at("plots.0.name") == "Reef"
    expect asha.delete(plot).status() == 204
    expect asha.delete(plot).status() == 404
    expect asha.get(plots).int_at("plots.size") == 0
  })
}
