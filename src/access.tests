// Each test runs twice, with and without something at Ann's depot, and compares all that's sent to
// Bo, who manages the lab. That finds a leak through a count, an order or a refusal.
import server/scenarios { Reply, anonymous }
import server/two_worlds
import ./scenes {
  add_meter, add_site, close_year, created_id, Depot, log_in, mark_bill, meter_json, new_person,
  prefer_bill, restate, send_bill, send_meter, void_bill, with_server,
}

with scenarios

// `secret` is also given the ids of two bills at the depot that clash.
fn is_hidden_from_bo(then_restates: Bool = false, secret: fn(Depot, Str, Str) -> Reply) {
  two_worlds.run(with_server, worlds => {
    office = log_in("admin")
    (site, lab) = (add_site(office, "Depot"), add_site(office, "Lab"))
    (ann, bo) =
      (new_person(office, "ann", "manager", [site]), new_person(office, "bo", "manager", [lab]))
    depot = Depot { office, ann, site, meter: add_meter(office, site, "E-1") }
    lab_meter = add_meter(office, lab, "E-2")
    expect close_year(office, 2025).status() == 200
    _ = created_id(send_bill(bo, lab_meter, "2025-12-01", "2026-01-31", 62))
    ids = [10, 20].map(quantity => depot.add_bill("2026-01-01", "2026-01-10", quantity))

    _ = worlds.secretly(
      owner: office,
      outsiders: [bo, anonymous()],
      () => secret(depot, ids[0], ids[1]),
    )

    if then_restates {
      expect restate(office, 2025, accept_incomplete: true).status() == 201
    }

    // two_worlds can't make these requests up.
    expect restate(bo, 2025).status() == 403
    expect bo.delete("/bills/{ids[0]}").status() == 404
    expect mark_bill(bo, ids[0]).status() == 404
    expect void_bill(bo, ids[0]).status() == 403
    expect bo.delete("/meters/{depot.meter}").status() == 403
    wrong = `{"password":"not his password","new_password":"a new password"}`
    expect bo.post("/password", wrong).status() == 403
    for year in [2025, 2026] {
      worlds.also_get([
        "/years/{year}/late-bills",
        "/years/{year}/manifest",
        "/years/{year}/sites/{site}",
        "/years/{year}/sites/{lab}",
      ])
    }

    for version in ["draft", "1"] {
      path = "/years/2025/restatements/{version}"
      worlds.also_get([path, "{path}/sites/{site}", "{path}/sites/{lab}"])
    }
  })
}

test "a manager can't tell that another site has a new bill, even a late one" {
  set_time_limit(5m)
  is_hidden_from_bo(
    (depot, _, _) => send_bill(depot.ann, depot.meter, "2025-12-22", "2026-01-10", 777)
  )
}

test "a manager can't tell that a restatement took in another site's late bill" {
  set_time_limit(5m)
  is_hidden_from_bo(
    then_restates: true,
    (depot, _, _) => send_bill(depot.ann, depot.meter, "2025-12-22", "2026-01-10", 777),
  )
}

test "a manager can't tell that another site has resolved an overlap" {
  set_time_limit(5m)
  is_hidden_from_bo((depot, one, other) => prefer_bill(depot.ann, one, other))
}

test "a manager can't tell that another site has a new meter" {
  set_time_limit(5m)
  meter = meter_json("G-1", "gas", "m3")
  is_hidden_from_bo((depot, _, _) => send_meter(depot.office, depot.site, meter))
}

test "a manager can't tell that there's a new site" {
  set_time_limit(5m)
  is_hidden_from_bo((depot, _, _) => depot.office.post("/sites", `{"name":"Yard"}`))
}
