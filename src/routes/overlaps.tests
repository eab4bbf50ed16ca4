import server/scenarios { Reply }
import ../scenes {
  add_meter, created_id, Depot, figures, is_conflict, new_person, prefer_bill, send_bill,
  with_depot, with_meter_from_2025, withdraw_preference,
}

with scenarios

fn report(depot: Depot) -> Reply { depot.ann.get("/years/2026/sites/{depot.site}") }

test "a preference resolves an overlap, and can be reversed or withdrawn" {
  with_depot(depot => {
    first = depot.add_bill("2026-01-01", "2026-01-10", 10)
    second = depot.add_bill("2026-01-09", "2026-01-18", 1000)
    expect figures(report(depot)) == [808, 0, 347, 2]

    expect prefer_bill(depot.ann, first, second).status() == 200
    expect figures(report(depot)) == [810, 0, 347, 0]
    shown = report(depot)
    fields = ["over", "reason", "decided_by"]
    expect fields.map(it => shown.text_at("meters.0.bills.0.preferred_over.0.{it}"))
      == [second, "reissued", "ann"]

    expect prefer_bill(depot.ann, second, first).status() == 200
    expect figures(report(depot)) == [1008, 0, 347, 0]

    expect withdraw_preference(depot.ann, first, second).status() == 404
    expect withdraw_preference(depot.ann, second, first).status() == 204
    expect figures(report(depot)) == [808, 0, 347, 2]
  })
}

test "a preference doesn't cover a third bill, and goes when either of its own does" {
  with_depot(depot => {
    ids = [10, 20, 30].map(quantity => depot.add_bill("2026-01-01", "2026-01-10", quantity))
    expect prefer_bill(depot.ann, ids[0], ids[1]).status() == 200
    expect prefer_bill(depot.ann, ids[1], ids[2]).status() == 200
    expect figures(report(depot)) == [0, 0, 355, 10]

    expect depot.ann.delete("/bills/{ids[1]}").status() == 204
    expect scenarios.stored_rows("preferences").is_empty()
  })
}

test "only bills that clash can be chosen between, and not by an auditor" {
  with_depot(depot => {
    bill = depot.add_bill("2026-01-01", "2026-01-10", 1)
    other_meter = add_meter(depot.office, depot.site, "E-2")
    for other in [
      bill,
      depot.add_bill("2026-01-11", "2026-01-20", 1),
      depot.add_bill("2026-01-01", "2026-01-10", 1, "estimated"),
      created_id(send_bill(depot.ann, other_meter, "2026-01-01", "2026-01-10", 1)),
    ] {
      expect prefer_bill(depot.ann, other, bill).text_at("error") == "no_overlap"
    }

    twin = depot.add_bill("2026-01-01", "2026-01-10", 1)
    expect prefer_bill(new_person(depot.office, "ida", "auditor"), twin, bill).status() == 403
  })
}

test "preferences don't chain, so a bill that's corrected twice needs a third" {
  with_meter_from_2025(depot => {
    Depot { office, ann, .. } = depot
    ids = [1_000, 2_000, 3_000].map(it => depot.add_bill("2025-01-01", "2025-12-31", it))
    expect prefer_bill(ann, ids[1], ids[0]).status() == 200
    expect prefer_bill(ann, ids[2], ids[1]).status() == 200
    expect depot.figures(2025) == [0, 0, 0, 365]
    expect is_conflict(office.post("/years/2025/close", `{}`), "incomplete")

    expect prefer_bill(ann, ids[2], ids[0]).status() == 200
    expect depot.figures(2025) == [3_000, 0, 0, 0]
    manifest = office.get("/years/2025/manifest")
    expect [0, 1].map(at => manifest.int_at("sites.0.meters.0.bills.{at}.superseded"))
      == [1_000, 2_000]
    expect office.post("/years/2025/close", `{}`).status() == 200
    for id in ids { expect is_conflict(ann.delete("/bills/{id}"), "cited") }
  })
}
