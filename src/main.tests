// Tests of the whole server: races, faults, and searches that find each route by themselves.
import json
import tasks
import server/access_test { Customer }
import server/request_search
import server/scenarios { Reply, TestClient, power_loss, start, wait }
import ./scenes {
  add_meter, add_person, add_site, close_year, created_id, Depot, is_conflict, log_in, mark_bill,
  new_person, prefer_bill, restate, scan, send_bill, void_bill, with_depot, with_server,
}

with scenarios

test "a bill that's removed, or uploaded, as its year closes is either cited or not, and never half" {
  with_depot(depot => {
    Depot { office, ann, meter, .. } = depot
    id = depot.add_bill("2026-01-01", "2026-01-31", 310)
    (closed, removed, uploaded) = simulate(
      only: [],
      () => tasks.all(
        () => close_year(office, 2026),
        () => ann.delete("/bills/{id}"),
        () => send_bill(ann, meter, "2026-02-01", "2026-02-28", 28),
      ),
    )

    expect closed.status() == 200
    manifest = office.get("/years/2026/manifest")
    if manifest.contains(id) {
      expect removed.status() == 409 and ann.get("/bills/{id}/file").body == scan("2026-01-01", 310)
    } else {
      expect removed.status() == 204
    }

    new_id = created_id(uploaded)
    expect manifest.contains(new_id) != ann.get("/years/2026/late-bills").contains(new_id)
  })
}

test "when two people each prefer the other's bill at once, just one is counted" {
  with_depot(depot => {
    ids = [10, 200].map(quantity => depot.add_bill("2026-01-01", "2026-01-10", quantity))
    statuses = simulate(only: [], () => tasks.map_index(2, i => {
      client = if i == 0 { depot.ann } else { depot.office }
      prefer_bill(client, ids[i], ids[1 - i]).status()
    }))

    expect statuses == [200, 200]
    expect depot.office.get("/years/2026/manifest").int_at("totals.0.total") is 10 | 200
  })
}

test "a bill that two people void as its year closes is voided once, and either counted or listed" {
  with_depot(depot => {
    office = depot.office
    oz = new_person(office, "oz", "office")
    id = depot.add_bill("2025-12-15", "2026-11-14", 1000)
    expect close_year(office, 2025).status() == 200
    (closed, one, other) = simulate(
      only: [],
      () => tasks.all(
        () => close_year(office, 2026),
        () => void_bill(office, id),
        () => void_bill(oz, id),
      ),
    )

    expect closed.status() == 200 and [one.status(), other.status()].sorted() == [200, 409]
    expect office.get("/bills/{id}").body == if one.status() == 200 { one.body } else { other.body }
    manifest = office.get("/years/2026/manifest")
    listed = if manifest.contains("voided") { manifest.int_at("sites.0.voided.0.share") } else { 0 }
    expect (manifest.int_at("totals.0.total"), listed) is (949, 0) | (0, 949)
  })
}

test "when two people restate as a late bill is removed, it's either cited once or gone" {
  with_depot(depot => {
    Depot { office, ann, .. } = depot
    oz = new_person(office, "oz", "office")
    expect close_year(office, 2026).status() == 200
    id = depot.add_bill("2026-01-01", "2026-12-31", 365)
    draft = office.get("/years/2026/restatements/draft")
    (as_read, unchecked, removed) = simulate(
      only: [],
      () => tasks.all(
        () => restate(office, 2026, draft: draft),
        () => restate(oz, 2026),
        () => ann.delete("/bills/{id}"),
      ),
    )

    expect as_read.status() == 201 or is_conflict(as_read, "changed")
    expect unchecked.status() == 201 or is_conflict(unchecked, "unchanged")
    made = [as_read, unchecked].count(reply => reply.status() == 201)
    expect office.get("/years").int_at("years.0.restatements") == made
    expect (made, removed.status()) is (1, 409) | (0, 204)
    if made == 1 {
      expect office.get("/years/2026/restatements/1").json_at("sites") == draft.json_at("sites")
      expect ann.get("/bills/{id}/file").body == scan("2026-01-01", 365)
    }
  })
}

test "a bill that two people mark as its year closes is marked once or not at all, and adds up" {
  with_depot(depot => {
    Depot { office, ann, .. } = depot
    id = depot.add_bill("2025-12-15", "2026-01-14", 1000)
    (closed, one, other) = simulate(
      only: [],
      () => tasks.all(
        () => close_year(office, 2025),
        () => mark_bill(ann, id),
        () => mark_bill(office, id),
      ),
    )

    expect closed.status() == 200
    totals = [2025, 2026].map(year => office.get("/years/{year}/manifest").int_at("totals.0.total"))
    bill = ann.get("/bills/{id}")
    if bill.contains("read_to_read") {
      expect totals == [567, 433] and one.body == bill.body and other.body == bill.body
    } else {
      expect totals == [548, 452] and is_conflict(one, "cited") and is_conflict(other, "cited")
    }
  })
}

fn send_january(depot: Depot) -> Reply {
  client = depot.ann.with_header("idempotency-key", "january")
  send_bill(client, depot.meter, "2026-01-01", "2026-01-31", 310)
}

test "whatever fails, an acknowledged bill keeps its scan, and a retry doesn't store it twice" {
  with_depot(depot => {
    first = simulate(() => send_january(depot))
    if first.end is :status(201) {
      expect depot.ann.get(first.text_at("file.url")).body == scan("2026-01-01", 310)
    }

    id = created_id(send_january(depot))
    power_loss()
    start([])
    expect depot.ann.get("/meters/{depot.meter}/bills").int_at("bills.size") == 1
    expect depot.ann.get("/bills/{id}/file").body == scan("2026-01-01", 310)
  })
}

test "whatever fails, a bill that's being marked keeps its scan, and a retry takes no second day" {
  with_depot(depot => {
    ann = depot.ann
    id = depot.add_bill("2025-12-15", "2026-01-14", 1000)
    reply = simulate(() => mark_bill(ann, id))
    if reply.end is :status(200) { expect ann.get("/bills/{id}").body == reply.body }

    expect mark_bill(ann, id).int_at("shares.0.quantity") == 567
    wait(48h)  // A file that no row held would be gone by now.
    power_loss()
    start([])
    expect log_in("ann").get("/bills/{id}/file").body == scan("2025-12-15", 1000)
  })
}

test "whatever fails, a year is either closed with its files kept, or still open" {
  with_depot(depot => {
    id = depot.add_bill("2026-01-01", "2026-01-31", 310)
    reply = simulate(() => close_year(depot.office, 2026))

    manifest = depot.office.get("/years/2026/manifest")
    is_closed = manifest.json_at("closed") != "null"
    if reply.end is :status(200) { expect is_closed }
    expect manifest.int_at("totals.0.total") == 310
    expect depot.ann.get("/bills/{id}/file").body == scan("2026-01-01", 310)
    expect depot.ann.delete("/bills/{id}").status() == if is_closed { 409 } else { 204 }
  })
}

test "whatever fails, a restatement is whole or isn't there, and a retry doesn't make a second" {
  with_depot(depot => {
    office = depot.office
    expect close_year(office, 2026).status() == 200
    id = depot.add_bill("2026-01-01", "2026-12-31", 365)
    client = office.with_header("idempotency-key", "restating")
    reply = simulate(() => restate(client, 2026))

    is_restated = office.get("/years").int_at("years.0.restatements") == 1
    if reply.end is :status(201) { expect is_restated }
    expect office.get("/years/2026/restatements/1/sites/{depot.site}").contains(id) == is_restated
    expect office.get("/years/2026/late-bills").contains(id) != is_restated

    expect restate(client, 2026).int_at("number") == 1
    expect office.get("/years/2026/restatements/1").int_at("totals.0.total") == 365
    expect is_conflict(depot.ann.delete("/bills/{id}"), "cited")
  })
}

// To these two searches, a customer is one site and its manager.
fn set_up_site(name: Str) -> Customer {
  office = log_in("admin")
  site = add_site(office, "{name} depot")
  meter = add_meter(office, site, "{name} meter")
  manager = new_person(office, name, "manager", [site])
  auditor = new_person(office, "auditor-{name}", "auditor")
  leaver = add_person(office, "{name}-leaver", "manager", [site, add_site(office, "{name} yard")])

  ids = [1, 2].map(
    quantity => created_id(send_bill(manager, meter, "2026-12-22", "2027-01-10", quantity))
  )
  expect prefer_bill(manager, ids[0], ids[1]).status() == 200
  expect mark_bill(manager, ids[1]).status() == 200

  // The sites share their years, so each closes a different one. It then has a bill voided that
  // runs on into open ones, restates the year without it, and gets a late bill for that year.
  year =
    2020 + (access_test.names.find_where(it => it == name) else panic("it's one of those names"))
  _ = created_id(send_bill(manager, meter, "{year}-01-01", "{year}-01-31", 3))
  mistyped = created_id(send_bill(manager, meter, "{year}-12-15", "2026-01-14", 5))
  expect close_year(office, year).status() == 200
  expect void_bill(office, mistyped, "{name} mistyped it").status() == 200
  draft = office.get("/years/{year}/restatements/draft")
  expect restate(office, year, "{name} restated it", draft, accept_incomplete: true).status() == 201
  _ = created_id(send_bill(manager, meter, "{year}-02-01", "{year}-02-28", 4))

  assignment = json.object().put("role", "manager").put("sites", [site]).put("disabled", false)
  expect office.put("/people/{leaver}", assignment.finish()).status() == 200
  removal = office.new_request("PUT", "/people/{leaver}", `{"role":"manager","disabled":false}`)
  Customer {
    people: [manager],
    staff: [office, auditor],
    staff_only: [
      "/people/*",
      "/bills/:id/void",
      "/years/:year/manifest",
      "/years/:year/close",
      "/years/:year/restatements",
      "/years/:year/restatements/draft",
      "/years/:year/restatements/:number",
      "POST PUT /sites/*",
      "PUT DELETE /meters/:id",
    ],
    refused: [(auditor, "POST PUT DELETE /* except /login /logout /password")],
    leavers: [(log_in("{name}-leaver"), removal)],
  }
}

test "each route keeps sites apart" {
  set_time_limit(5m)

  // A year is closed for every site at once, so every manager sees the same list of them, and
  // has a draft of their own site for a year that another's set-up closed.
  access_test.run(with_server, set_up_site, [
    :shared_reply("GET /years"),
    :shared_input("GET /years/:year/restatements/draft/sites/:id", "year"),
  ])
}

test "no sequence of requests breaks a rule" (seed: request_search.Seed) {
  set_time_limit(5m)
  request_search.run(with_server, seed, set_up_site)
}
