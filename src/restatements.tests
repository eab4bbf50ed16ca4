import server/scenarios { Reply }
import ./scenes { add_site, Depot, is_conflict, new_person, with_depot }

with scenarios

// 2025 has the bills `reading` and `estimate`, which add up to 36,200.
data Books { depot: Depot, reading: Text, estimate: Text }

fn with_open_year(scene: fn(Books)) {
  with_depot(depot => {
    expect depot.set_service("2025-01-01").status() == 200
    reading = depot.add_bill("2025-01-01", "2025-11-30", 33_400)
    estimate = depot.add_bill("2025-12-01", "2025-12-31", 2_800, "estimated")
    scene(Books { depot, reading, estimate })
  })
}

fn with_closed_year(scene: fn(Books)) {
  with_open_year(books => {
    expect books.depot.office.post("/years/2025/close", "\{}").status() == 200
    scene(books)
  })
}

// The real bill for December, of which 3,100 is in 2025.
fn add_late_bill(depot: Depot) -> Text { depot.add_bill("2025-12-01", "2026-01-14", 4_500) }

const draft_path = "/years/2025/restatements/draft"

fn figures_at(reply: Reply, path: Str) -> List<Int> {
  ["total", "estimated", "gap_days", "overlap_days"].map(it => reply.int_at("{path}.{it}"))
}

// Each bill of the manifest's only change, with its `before` and `after`.
fn changed_bills(manifest: Reply) -> List<(Text, Int, Int)> {
  expect manifest.int_at("changes.size") == 1
  List.filled_by(manifest.int_at("changes.0.bills.size"), at => {
    bill = "changes.0.bills.{at}"
    (
      manifest.text_at("{bill}.id"),
      manifest.int_at("{bill}.before"),
      manifest.int_at("{bill}.after"),
    )
  })
}

test "a closed year's draft counts a late bill, shows what that changes, and stores nothing" {
  with_closed_year(books => {
    Depot { office, ann, site, meter } = books.depot
    original = office.get("/years/2025/manifest")
    expect office.get(draft_path).body
      == original.body.trim_suffix("}") + `,"number":1,"restated":null,"changes":[]}`

    late = add_late_bill(books.depot)
    draft = office.get(draft_path)
    expect draft.int_at("number") == 1 and draft.json_at("restated") == "null"
    expect draft.json_at("closed") == original.json_at("closed")
    expect draft.int_at("totals.0.total") == 36_500
    expect changed_bills(draft) == [(books.estimate, 2_800, 0), (late, 0, 3_100)]
    expect figures_at(draft, "changes.0.before") == [36_200, 2_800, 0, 0]
    expect figures_at(draft, "changes.0.after") == [36_500, 0, 0, 0]
    expect ["utility", "unit", "bills.1.site", "bills.1.meter"].map(
      it => draft.text_at("changes.0.{it}")
    ) == ["electricity", "kWh", site, meter]
    expect ann.get("{draft_path}/sites/{site}").body == draft.json_at("sites.0")

    expect office.get("/years/2025/manifest").body == original.body
    expect ann.delete("/bills/{late}").status() == 204
  })
}

test "only a closed year has a draft, and a manager reads just their own site's" {
  with_closed_year(books => {
    Depot { office, ann, site, .. } = books.depot
    (ida, lab) = (new_person(office, "ida", "auditor"), add_site(office, "Lab"))
    expect ida.get(draft_path).status() == 200
    expect ida.get("{draft_path}/sites/{lab}").text_at("name") == "Lab"
    expect is_conflict(ida.get("/years/2026/restatements/draft"), "not_closed")
    expect is_conflict(ann.get("/years/2026/restatements/draft/sites/{site}"), "not_closed")
    for year in [2025, 2026] {
      expect ann.get("/years/{year}/restatements/draft").status() == 403
      expect ann.get("/years/{year}/restatements/draft/sites/{lab}").status() == 404
      expect ida.get("/years/{year}/restatements/draft/sites/unknown").status() == 404
    }
  })
}
