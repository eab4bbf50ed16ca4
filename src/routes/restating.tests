import json
import server/scenarios { Reply, power_loss, start }
import ../scenes {
  add_meter, add_site, close_year, created_id, Depot, figures, is_conflict, meter_json, new_person,
  prefer_bill, restate, scan, send_bill, send_meter, void_bill, with_depot,
}

with scenarios

// 2025 has the bills `reading` and `estimate`, which add up to 36,200.
data Books { depot: Depot, reading: Text, estimate: Text }

fn with_open_year(scene: fn(Books)) {
  with_depot(depot => {
    expect depot.set_service("2025-01-01").status() == 200
    reading = depot.add_bill("2025-01-01", "2025-11-30", 33_400)
    estimate = depot.add_bill("2025-12-01", "2025-12-31", 2_800, "estimated")
    scene(Books { depot, reading, estimate })
  })
}

fn with_closed_year(scene: fn(Books)) {
  with_open_year(books => {
    expect books.depot.office.post("/years/2025/close", "\{}").status() == 200
    scene(books)
  })
}

// The real bill for December, of which 3,100 is in 2025.
fn add_late_bill(depot: Depot) -> Text { depot.add_bill("2025-12-01", "2026-01-14", 4_500) }

const draft_path = "/years/2025/restatements/draft"

// Each bill of the manifest's only change, with its `before` and `after`.
fn changed_bills(manifest: Reply) -> List<(Text, Int, Int)> {
  expect manifest.int_at("changes.size") == 1
  List.filled_by(manifest.int_at("changes.0.bills.size"), at => {
    bill = "changes.0.bills.{at}"
    (
      manifest.text_at("{bill}.id"),
      manifest.int_at("{bill}.before"),
      manifest.int_at("{bill}.after"),
    )
  })
}

test "a closed year's draft counts a late bill, shows what that changes, and stores nothing" {
  with_closed_year(books => {
    Depot { office, ann, site, meter } = books.depot
    original = office.get("/years/2025/manifest")
    expect office.get(draft_path).body
      == original.body.trim_suffix("}") + `,"number":1,"restated":null,"changes":[]}`

    late = add_late_bill(books.depot)
    draft = office.get(draft_path)
    expect draft.int_at("number") == 1 and draft.json_at("restated") == "null"
    expect draft.json_at("closed") == original.json_at("closed")
    expect draft.int_at("totals.0.total") == 36_500
    expect changed_bills(draft) == [(books.estimate, 2_800, 0), (late, 0, 3_100)]
    expect figures(draft, "changes.0.before") == [36_200, 2_800, 0, 0]
    expect figures(draft, "changes.0.after") == [36_500, 0, 0, 0]
    expect ["utility", "unit", "bills.1.site", "bills.1.meter"].map(
      it => draft.text_at("changes.0.{it}")
    ) == ["electricity", "kWh", site, meter]
    expect ann.get("{draft_path}/sites/{site}").body == draft.json_at("sites.0")

    expect office.get("/years/2025/manifest").body == original.body
    expect ann.delete("/bills/{late}").status() == 204
  })
}

test "only a closed year has a draft, and a manager reads just their own site's" {
  with_closed_year(books => {
    Depot { office, ann, site, .. } = books.depot
    (ida, lab) = (new_person(office, "ida", "auditor"), add_site(office, "Lab"))
    expect ida.get(draft_path).status() == 200
    expect ida.get("{draft_path}/sites/{lab}").text_at("name") == "Lab"
    expect is_conflict(ida.get("/years/2026/restatements/draft"), "not_closed")
    expect is_conflict(ann.get("/years/2026/restatements/draft/sites/{site}"), "not_closed")
    for year in [2025, 2026] {
      expect ann.get("/years/{year}/restatements/draft").status() == 403
      expect ann.get("/years/{year}/restatements/draft/sites/{lab}").status() == 404
      expect ida.get("/years/{year}/restatements/draft/sites/unknown").status() == 404
    }
  })
}

test "restating fixes the draft as it was read, and leaves the original and the next year alone" {
  with_closed_year(books => {
    Depot { office, ann, site, .. } = books.depot
    late = add_late_bill(books.depot)
    (original, next_year) = (office.get("/years/2025/manifest"), office.get("/years/2026/manifest"))
    draft = office.get(draft_path)
    reply = restate(office, 2025, "December's bill came", draft)
    expect reply.status() == 201 and reply.int_at("number") == 1
    expect reply.text_at("restated.reason") == "December's bill came"
    expect reply.text_at("restated.restated_by") == "admin"
    expect reply.text_at("restated.restated_at").starts_with("2027-03-01T")

    if each(false, true) {
      power_loss()
      start([])
    }

    expect office.get("/years/2025/restatements/1").body
      == draft.body.replace(`"restated":null`, `"restated":` + reply.json_at("restated"))
    expect ann.get("/years/2025/restatements/1/sites/{site}").body == draft.json_at("sites.0")
    expect office.get("/years/2025/restatements").json_at("restatements") == "[{reply.body}]"
    expect office.get("/years/2025/manifest").body == original.body
    expect ann.get("/years/2025/sites/{site}").body == original.json_at("sites.0")
    expect office.get("/years/2026/manifest").body == next_year.body
    expect next_year.int_at("totals.0.total") == 1_400
    expect is_conflict(ann.delete("/bills/{late}"), "cited")
    expect office.get("/years/2025/late-bills").json_at("bills") == "[]"
    expect ann.get("/years").int_at("years.0.restatements") == 1

    next = office.get(draft_path)
    expect next.int_at("number") == 2 and next.json_at("changes") == "[]"
    expect is_conflict(restate(office, 2025), "unchanged")
    expect is_conflict(restate(office, 2025, draft: draft), "changed")
  })
}

test "a bill that a restatement cites is voided, and only the next restatement shows that" {
  with_closed_year(books => {
    office = books.depot.office
    late = add_late_bill(books.depot)
    expect restate(office, 2025, "first").status() == 201
    (original, first) =
      (office.get("/years/2025/manifest"), office.get("/years/2025/restatements/1"))

    expect void_bill(office, late).status() == 200
    corrected = books.depot.add_bill("2025-12-01", "2025-12-31", 3_000)
    late_bills = office.get("/years/2025/late-bills")
    expect late_bills.int_at("bills.size") == 1 and late_bills.text_at("bills.0.id") == corrected
    expect late_bills.int_at("bills.0.share") == 3_000
    expect restate(office, 2025, "second").int_at("number") == 2

    second = office.get("/years/2025/restatements/2")
    expect second.int_at("totals.0.total") == 36_400
    expect second.int_at("changes.0.before.total") == 36_500
    expect changed_bills(second) == [(late, 3_100, 0), (corrected, 0, 3_000)]
    expect second.text_at("sites.0.voided.0.id") == late
    expect second.int_at("sites.0.voided.0.share") == 3_100

    expect office.get("/years/2025/restatements/1").body == first.body
    expect office.get("/years/2025/manifest").body == original.body
    expect office.get("/bills/{late}/file").body == scan("2025-12-01", 4_500)
    listed = office.get("/years/2025/restatements")
    expect List.filled_by(listed.int_at("restatements.size"), at => {
      (
        listed.int_at("restatements.{at}.number"),
        listed.text_at("restatements.{at}.restated.reason"),
      )
    }) == [(1, "first"), (2, "second")]
  })
}

test "a manager resolves a late overlap, which moves units between bills and not the total" {
  with_closed_year(books => {
    Depot { office, ann, site, .. } = books.depot
    clash = books.depot.add_bill("2025-11-21", "2025-11-30", 1_000)
    report = ann.get("{draft_path}/sites/{site}")
    expect figures(report) == [35_200, 2_800, 0, 10]
    expect report.int_at("overlaps.size") == 1
    expect report.json_at("overlaps.0.bills") == json.encode([books.reading, clash])
    expect ann.get("/years/2025/sites/{site}").json_at("overlaps") == "[]"
    expect is_conflict(restate(office, 2025), "incomplete")
    expect ann.get("/years/2025/late-bills").text_at("bills.0.id") == clash

    stale = office.get(draft_path)
    expect prefer_bill(ann, clash, books.reading).status() == 200
    expect is_conflict(restate(office, 2025, draft: stale), "changed")
    expect restate(office, 2025).status() == 201

    restated = office.get("/years/2025/restatements/1")
    expect figures(restated, "changes.0.before") == [36_200, 2_800, 0, 0]
    expect figures(restated, "changes.0.after") == [36_200, 2_800, 0, 0]
    expect changed_bills(restated) == [(books.reading, 33_400, 32_400), (clash, 0, 1_000)]
  })
}

test "restating one year leaves another's late bills and count of restatements alone" {
  with_closed_year(books => {
    office = books.depot.office
    closed = close_year(office, 2026)
    expect closed.status() == 200 and not closed.body.contains("restatements")
    late = add_late_bill(books.depot)
    draft = office.get("/years/2026/restatements/draft")
    expect restate(office, 2025).status() == 201

    expect office.get("/years/2026/late-bills").text_at("bills.0.id") == late
    expect office.get("/years/2026/restatements/draft").body == draft.body
    expect office.get("/years/2026/restatements/1").status() == 404
    expect [0, 1].map(at => office.get("/years").int_at("years.{at}.restatements")) == [1, 0]
  })
}

test "a site that was added after closing is in the restatement, and not in the original" {
  with_closed_year(books => {
    Depot { office, ann, site, .. } = books.depot
    lab = add_site(office, "Lab")
    meter = created_id(send_meter(office, lab, meter_json("G-1", "gas", "m3", "2025-07-01")))
    gas = created_id(send_bill(office, meter, "2025-07-01", "2025-09-30", 920))
    expect is_conflict(restate(office, 2025), "incomplete")
    expect restate(office, 2025, accept_incomplete: true).status() == 201

    restated = office.get("/years/2025/restatements/1")
    expect changed_bills(restated) == [(gas, 0, 920)]
    expect restated.text_at("changes.0.utility") == "gas"
    expect figures(restated, "changes.0.before") == [0, 0, 0, 0]
    expect figures(restated, "changes.0.after") == [920, 0, 92, 0]

    ida = new_person(office, "ida", "auditor")
    expect ida.get("/years/2025/restatements/1/sites/{lab}").body == restated.json_at("sites.1")
    expect ann.get("/years/2025/restatements/1/sites/{lab}").status() == 404
    expect ida.get("/years/2025/sites/{lab}").status() == 404
    expect ida.get("/years/2025/restatements/1/sites/{add_site(office, "Yard")}").status() == 404
    for number in [0, 2] {
      expect ida.get("/years/2025/restatements/{number}/sites/{site}").status() == 404
    }
  })
}

test "a total that's gone is listed as a change, with no bills" {
  with_open_year(books => {
    Depot { office, site, .. } = books.depot
    meter = created_id(send_meter(office, site, meter_json("G-1", "gas", "m3", "2025-01-01")))
    expect close_year(office, 2025).status() == 200
    expect is_conflict(restate(office, 2025), "unchanged")
    expect office.delete("/meters/{meter}").status() == 204
    expect restate(office, 2025).status() == 201

    restated = office.get("/years/2025/restatements/1")
    expect restated.int_at("totals.size") == 1
    expect restated.text_at("totals.0.utility") == "electricity"
    expect changed_bills(restated).is_empty() and restated.text_at("changes.0.utility") == "gas"
    expect figures(restated, "changes.0.before") == [0, 0, 365, 0]
    expect figures(restated, "changes.0.after") == [0, 0, 0, 0]
  })
}

test "only the office restates, with a reason, and a refusal changes nothing" {
  with_closed_year(books => {
    Depot { office, ann, .. } = books.depot
    late = add_late_bill(books.depot)
    for (client, status) in [(ann, 403), (new_person(office, "ida", "auditor"), 200)] {
      expect client.get("/years/2025/restatements").status() == status
      expect client.get(draft_path).status() == status
      expect restate(client, 2025).status() == 403
    }

    expect ann.get("/years/2025/restatements/1").status() == 403
    expect restate(office, 2025, " ").status() == 400
    expect restate(office, 2025, "x".repeat(2_001)).status() == 400
    for body in [
      "\{}",
      `{"reason":"x","manifest_sha256":null}`,
      `{"reason":"x","manifest_sha256":""}`,
    ] {
      expect office.post("/years/2025/restatements", body).status() == 400
    }

    for number in ["0", "1", "abc", "-1"] {
      expect office.get("/years/2025/restatements/{number}").status() == 404
    }

    expect is_conflict(office.get("/years/2026/restatements/draft"), "not_closed")
    expect is_conflict(restate(office, 2026, draft: office.get(draft_path)), "not_closed")
    expect office.get("/years/2026/restatements").json_at("restatements") == "[]"
    expect office.get("/years").int_at("years.0.restatements") == 0
    expect ann.delete("/bills/{late}").status() == 204
  })
}

test "a year can have ten restatements, and its draft can be read after that" {
  with_closed_year(books => {
    Depot { office, site, .. } = books.depot
    stale = office.get(draft_path)
    for number in 1..=11 {
      name = json.object().put("name", "Depot {number}").finish()
      expect office.put("/sites/{site}", name).status() == 200
      if number <= 10 { expect restate(office, 2025).status() == 201 }
    }

    for number in 1..=10 {
      restated = office.get("/years/2025/restatements/{number}")
      expect restated.json_at("changes") == "[]"
      expect restated.text_at("sites.0.name") == "Depot {number}"
    }

    expect is_conflict(restate(office, 2025), "too_many_restatements")
    expect is_conflict(restate(office, 2025, draft: stale), "too_many_restatements")
    expect office.get(draft_path).int_at("number") == 11
  })
}

test "a change that the year's sites don't show leaves it unchanged" {
  with_closed_year(books => {
    Depot { office, site, .. } = books.depot
    _ = books.depot.add_bill("2026-01-01", "2026-01-31", 310)
    _ = created_id(send_meter(office, site, meter_json("G-1", "gas", "m3", "2026-01-01")))
    expect books.depot.set_service("2024-01-01", "2026-01-31").status() == 200
    expect is_conflict(restate(office, 2025), "unchanged")

    // A superseded bill changes no figure, but it's evidence that the year lacks.
    _ = books.depot.add_bill("2025-01-01", "2025-01-31", 1, "estimated")
    expect office.get(draft_path).json_at("changes") == "[]"
    expect restate(office, 2025).status() == 201
  })
}

test "a bill that was voided for an open year drops out of the closed one when that's restated" {
  with_open_year(books => {
    Depot { office, .. } = books.depot
    late = add_late_bill(books.depot)
    expect close_year(office, 2025).status() == 200
    for id in [late, books.estimate, books.reading] { expect void_bill(office, id).status() == 200 }
    expect books.depot.set_service("2026-01-01").status() == 200
    expect restate(office, 2025).status() == 201

    restated = office.get("/years/2025/restatements/1")
    expect restated.json_at("totals") == "[]" and restated.int_at("sites.0.voided.size") == 3
    expect changed_bills(restated) == [(books.reading, 33_400, 0), (late, 3_100, 0)]
  })
}

test "years close in any order, and restating one leaves the others that share its bill alone" {
  with_depot(depot => {
    office = depot.office
    expect depot.set_service("2023-01-01").status() == 200
    id = depot.add_bill("2023-01-01", "2025-12-31", 1_000)
    for year in [2025, 2023, 2024] {
      expect office.post("/years/{year}/close", `{}`).status() == 200
    }

    years = [2023, 2024, 2025]
    expect [0, 1, 2].map(at => office.get("/years").int_at("years.{at}.year")) == years
    originals = years.map(year => office.get("/years/{year}/manifest"))
    expect originals.map(it => it.int_at("totals.0.total")) == [333, 334, 333]

    expect void_bill(office, id).status() == 200
    expect restate(office, 2024, accept_incomplete: true).status() == 201
    restated = office.get("/years/2024/restatements/1")
    expect figures(restated) == [0, 0, 366, 0] and changed_bills(restated) == [(id, 334, 0)]
    for at, year in years {
      expect office.get("/years/{year}/manifest").body == originals[at].body
    }

    expect [0, 1, 2].map(at => office.get("/years").int_at("years.{at}.restatements")) == [0, 1, 0]
  })
}
