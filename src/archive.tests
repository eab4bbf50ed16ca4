// A row of the store has a limit, and a report doesn't. So no row may grow with a report.
import server/scenarios { kill, start, stored_rows }
import ./scenes { add_meter, close_year, Depot, prefer_bill, restate, void_bill, with_depot }

with scenarios

// Each list in a report that can be long.
type Growth = meters | preferences | voided

const megabyte = 1_000_000

// Makes the depot's report for 2026 larger than a megabyte.
fn grow(depot: Depot, growth: Growth) {
  longest = "x".repeat(2_000)
  match growth {
    :meters => for i in 0..2_000 {
      _ = add_meter(depot.office, depot.site, "{i}".pad_end(255, 'x'), "x".repeat(255))
    }
    :preferences => for month in 1..=3 {
      day = "2026-{month.zero_pad(2)}-01"
      ids = List.filled_by(20, _ => depot.add_bill(day, day, 1))
      for at, id in ids {
        for other in ids[..at] {
          expect prefer_bill(depot.ann, id, other, longest).status() == 200
        }
      }
    }
    :voided => {
      var ids = List<Text>()
      for i in 0..28 {
        meter = add_meter(depot.office, depot.site, "V-{i}")
        for _ in 0..20 {
          ids.push(Depot { ..depot, meter }.add_bill("2025-12-31", "2026-01-01", 2))
        }
      }

      expect close_year(depot.office, 2025).status() == 200
      for id in ids { expect void_bill(depot.office, id, longest).status() == 200 }
    }
  }
}

test "however a report grows, each version of it is kept whole, and in small rows" {
  set_time_limit(5m)
  with_depot(depot => {
    Depot { office, site, .. } = depot
    grow(depot, each(Growth.all))
    closed = office.get("/years/2026/sites/{site}").body
    expect closed.size > megabyte and close_year(office, 2026).status() == 200

    _ = depot.add_bill("2026-12-31", "2026-12-31", 1)
    restated = office.get("/years/2026/restatements/draft/sites/{site}").body
    expect restate(office, 2026, accept_incomplete: true).status() == 201
    expect stored_rows().filter(row => row.value.size > megabyte).map(row => row.table) == []

    kill()
    start([])
    expect office.get("/years/2026/sites/{site}").body == closed
    expect office.get("/years/2026/restatements/1/sites/{site}").body == restated
    expect office.get("/years/2026/restatements/0/sites/{site}").status() == 404
  })
}

test "a year that the disk has no room for gets 507, and stays open until there is" {
  with_depot(depot => {
    id = depot.add_bill("2026-01-01", "2026-01-31", 310)
    scenarios.set_disk_fault(:full)
    expect close_year(depot.office, 2026).status() == 507
    expect depot.office.get("/years").json_at("years") == "[]"

    scenarios.set_disk_fault(:ok)
    expect scenarios.becomes_true(1m, () => close_year(depot.office, 2026).status() == 200)
    expect depot.ann.delete("/bills/{id}").status() == 409
  })
}

// For state.tests, these are the ways to add, alter or remove a report's rows.
pub type Tampering = count | piece | next_piece | legacy | no_count | no_piece

pub fn tamper(edit archive: Archive, tampering: Tampering, key: ReportKey) {
  (year, version, site) = key
  match tampering {
    :count => archive.piece_counts.put(key, 2)
    :piece => archive.pieces.put((year, version, site, 0), [])
    :next_piece => archive.pieces.put((year, version, site, 1), [])
    :legacy => put_legacy(edit archive, key, SiteReport { name: "Depot", meters: [] })
    :no_count => archive.piece_counts.remove(key)
    :no_piece => archive.pieces.remove((year, version, site, 0))
  }
}

// Keeps a report whole, as was done before there were pieces.
pub fn put_legacy(edit archive: Archive, key: ReportKey, report: SiteReport) {
  (year, version, site) = key
  if version == original {
    archive.legacy_originals.put((year, site), report)
  } else {
    archive.legacy_restatements.put(key, report)
  }
}

pub fn remove_legacy(edit archive: Archive, key: ReportKey) {
  (year, _, site) = key
  archive.legacy_originals.remove((year, site))
  archive.legacy_restatements.remove(key)
}

pub fn remove_citation(edit archive: Archive, bill: Str) { archive.citations.remove(bill) }
