import server/scenarios { Reply, TestClient }
import ./scenes { add_meter, created_id, Depot, new_person, send_bill, with_depot }

with scenarios

fn choose(client: TestClient, bill: Str, other: Str) -> Reply {
  client.put("/bills/{bill}/preferred-over/{other}", `{"reason":"reissued"}`)
}

fn report(depot: Depot) -> Reply { depot.ann.get("/years/2026/sites/{depot.site}") }

fn total_and_overlap(depot: Depot) -> (Int, Int) {
  reply = report(depot)
  (reply.int_at("totals.0.total"), reply.int_at("totals.0.overlap_days"))
}

test "a preference resolves an overlap, and can be reversed or withdrawn" {
  with_depot(depot => {
    first = depot.add_bill("2026-01-01", "2026-01-10", 10)
    second = depot.add_bill("2026-01-09", "2026-01-18", 1000)
    expect total_and_overlap(depot) == (808, 2)

    expect choose(depot.ann, first, second).status() == 200
    expect total_and_overlap(depot) == (810, 0)
    shown = report(depot)
    fields = ["over", "reason", "decided_by"]
    expect fields.map(it => shown.text_at("meters.0.bills.0.preferred_over.0.{it}"))
      == [second, "reissued", "ann"]

    expect choose(depot.ann, second, first).status() == 200
    expect total_and_overlap(depot) == (1008, 0)

    expect depot.ann.delete("/bills/{first}/preferred-over/{second}").status() == 404
    expect depot.ann.delete("/bills/{second}/preferred-over/{first}").status() == 204
    expect total_and_overlap(depot) == (808, 2)
  })
}

test "a preference doesn't cover a third bill, and goes when either of its own does" {
  with_depot(depot => {
    ids = [10, 20, 30].map(quantity => depot.add_bill("2026-01-01", "2026-01-10", quantity))
    expect choose(depot.ann, ids[0], ids[1]).status() == 200
    expect choose(depot.ann, ids[1], ids[2]).status() == 200
    expect total_and_overlap(depot) == (0, 10)

    expect depot.ann.delete("/bills/{ids[1]}").status() == 204
    expect scenarios.stored_rows("preferences").is_empty()
  })
}

test "only bills that clash can be chosen between, and not by an auditor" {
  with_depot(depot => {
    bill = depot.add_bill("2026-01-01", "2026-01-10", 1)
    other_meter = add_meter(depot.office, depot.site, "E-2")
    for other in [
      bill,
      depot.add_bill("2026-01-11", "2026-01-20", 1),
      depot.add_bill("2026-01-01", "2026-01-10", 1, "estimated"),
      created_id(send_bill(depot.ann, other_meter, "2026-01-01", "2026-01-10", 1)),
    ] {
      expect choose(depot.ann, other, bill).text_at("error") == "no_overlap"
    }

    twin = depot.add_bill("2026-01-01", "2026-01-10", 1)
    expect choose(new_person(depot.office, "ida", "auditor"), twin, bill).status() == 403
  })
}
