// A row of the store has a limit, and a report doesn't. So no row may grow with a report.
import json
import server/scenarios { kill, start, stored_rows }
import ./scenes { add_meter, close_year, Depot, restate, void_bill, with_depot }

with scenarios

// Each list in a report that can be long.
type Growth = meters | preferences | voided

const megabyte = 1_000_000

// Makes the depot's report for 2026 larger than a megabyte.
fn grow(depot: Depot, growth: Growth) {
  longest = "x".repeat(2_000)
  match growth {
    :meters => for i in 0..2_000 {
      _ = add_meter(depot.office, depot.site, "{i}".pad_end(255, 'x'), "x".repeat(255))
    }
    :preferences => for month in 1..=3 {
      day = "2026-{month.zero_pad(2)}-01"
      ids = List.filled_by(20, _ => depot.add_bill(day, day, 1))
      for at, id in ids {
        for other in ids[..at] {
          why = json.object().put("reason", longest).finish()
          expect depot.ann.put("/bills/{id}/preferred-over/{other}", why).status() == 200
        }
      }
    }
    :voided => {
      var ids = List<Text>()
      for i in 0..28 {
        meter = add_meter(depot.office, depot.site, "V-{i}")
        for _ in 0..20 {
          ids.push(Depot { ..depot, meter }.add_bill("2025-12-31", "2026-01-01", 2))
        }
      }

      expect close_year(depot.office, 2025).status() == 200
      for id in ids { expect void_bill(depot.office, id, longest).status() == 200 }
    }
  }
}

test "however a report grows, each version of it is kept whole, and in small rows" {
  set_time_limit(5m)
  with_depot(depot => {
    Depot { office, site, .. } = depot
    grow(depot, each(Growth.all))
    original = office.get("/years/2026/sites/{site}").body
    expect original.size > megabyte and close_year(office, 2026).status() == 200

    _ = depot.add_bill("2026-12-31", "2026-12-31", 1)
    restated = office.get("/years/2026/restatements/draft/sites/{site}").body
    expect restate(office, 2026, accept_incomplete: true).status() == 201
    expect stored_rows().filter(row => row.value.size > megabyte).map(row => row.table) == []

    kill()
    start([])
    expect office.get("/years/2026/sites/{site}").body == original
    expect office.get("/years/2026/restatements/1/sites/{site}").body == restated
  })
}
