import server/scenarios { power_loss, start }
import ../scenes {
  add_meter, close_year, created_id, Depot, figures, is_conflict, meter_json, new_person,
  prefer_bill, scan, send_bill, void_bill, with_depot,
}

with scenarios

// The bill that `scene` is given should have ended on 14 January, and the closed 2025 cites it.
fn with_mistyped_bill(scene: fn(Depot, Str)) {
  with_depot(depot => {
    expect depot.set_service("2025-12-01").status() == 200
    wrong = depot.add_bill("2025-12-15", "2026-11-14", 1000)
    expect close_year(depot.office, 2025).status() == 200
    expect depot.office.get("/years/2025/manifest").int_at("totals.0.total") == 51
    scene(depot, wrong)
  })
}

test "voiding a mistyped bill puts the open year right, and leaves the closed one as it was" {
  with_mistyped_bill((depot, wrong) => {
    office = depot.office
    closed = office.get("/years/2025/manifest")
    right = depot.add_bill("2025-12-15", "2026-01-14", 1000)
    expect prefer_bill(office, right, wrong).status() == 200
    expect office.get("/years/2026/manifest").int_at("totals.0.total") == 1359

    voided = void_bill(office, wrong)
    expect office.get("/years/2026/manifest").int_at("totals.0.total") == 452
    expect voided.status() == 200 and voided.text_at("id") == wrong
    expect voided.text_at("void.reason") == "mistyped"
      and voided.text_at("void.voided_by") == "admin"
    expect voided.text_at("void.voided_at").starts_with("2027-03-01T")
    expect voided.json_at("shares") == `[{"year":2025,"quantity":51},{"year":2026,"quantity":949}]`

    if each(false, true) {
      power_loss()
      start([])
    }

    report = depot.ann.get("/years/2026/sites/{depot.site}")
    expect office.get("/years/2026/manifest").json_at("sites.0") == report.body
    expect report.int_at("totals.0.total") == 452 and report.int_at("totals.0.overlap_days") == 0
    expect report.int_at("gaps.size") == 1 and report.int_at("gaps.0.days") == 351
    expect report.text_at("gaps.0.first_day") == "2026-01-15"
    expect report.int_at("meters.0.bills.size") == 1
      and report.text_at("meters.0.bills.0.id") == right
    expect report.json_at("meters.0.bills.0.preferred_over") == "[]"
    expect not report.json_at("meters").contains(wrong)
    expect report.int_at("voided.size") == 1 and report.text_at("voided.0.id") == wrong
    expect report.int_at("voided.0.share") == 949
    expect report.json_at("voided.0.void") == voided.json_at("void")
    expect office.get(report.text_at("voided.0.file.url")).body == scan("2025-12-15", 1000)

    expect office.get("/years/2025/manifest").body == closed.body
    late = office.get("/years/2025/late-bills")
    expect late.int_at("bills.size") == 1 and late.text_at("bills.0.id") == right
    expect late.int_at("bills.0.share") == 548

    expect depot.ann.get("/bills/{wrong}").body == voided.body
    expect depot.ann.get("/meters/{depot.meter}/bills").json_at("bills.0") == voided.body
    expect not depot.ann.get("/bills/{right}").contains("void")
    expect office.delete("/bills/{wrong}").text_at("error") == "cited"
  })
}

test "a meter is retired after its last good bill, and the year closes with the voided one listed" {
  with_mistyped_bill((depot, wrong) => {
    office = depot.office
    expect prefer_bill(office, depot.add_bill("2025-12-15", "2026-01-14", 1000), wrong).status()
      == 200
    _ = void_bill(office, wrong)
    expect depot.set_service("2025-12-01", "2026-01-13").text_at("error") == "has_bills"
    expect depot.set_service("2025-12-01", "2026-01-14").status() == 200
    expect office.post("/years/2026/close", "\{}").status() == 200

    manifest = office.get("/years/2026/manifest")
    expect manifest.int_at("totals.0.total") == 452 and manifest.json_at("sites.0.gaps") == "[]"
    expect manifest.text_at("sites.0.voided.0.id") == wrong
    expect manifest.int_at("sites.0.voided.0.share") == 949
    expect office.get("/years/2026/late-bills").json_at("bills") == "[]"
  })
}

test "an estimate is counted once the reading that superseded it is voided" {
  with_mistyped_bill((depot, wrong) => {
    _ = depot.add_bill("2026-02-01", "2026-02-28", 280, "estimated")
    before = depot.ann.get("/years/2026/sites/{depot.site}")
    expect figures(before) == [949, 0, 47, 0]
    expect not before.contains("void")

    expect void_bill(depot.office, wrong).status() == 200
    after = depot.ann.get("/years/2026/sites/{depot.site}")
    expect figures(after) == [280, 280, 337, 0]
  })
}

test "a voided bill is listed after its meter's service has ended, and keeps the meter and its unit" {
  with_mistyped_bill((depot, wrong) => {
    Depot { office, site, meter, .. } = depot
    expect void_bill(office, wrong).status() == 200
    expect depot.set_service("2025-12-01", "2025-12-31").status() == 200

    report = office.get("/years/2026/sites/{site}")
    expect report.json_at("meters") == "[]" and report.json_at("totals") == "[]"
    expect report.text_at("voided.0.id") == wrong and report.int_at("voided.0.share") == 949

    expect office.delete("/meters/{meter}").text_at("error") == "has_bills"
    for (utility, unit) in [("electricity", "MWh"), ("gas", "kWh")] {
      body = meter_json("E-1", utility, unit, "2025-12-01")
      expect office.put("/meters/{meter}", body).text_at("error") == "has_bills"
    }
  })
}

test "only the office voids a bill, once, with a reason, and only if it's cited" {
  with_mistyped_bill((depot, wrong) => {
    office = depot.office
    right = depot.add_bill("2025-12-15", "2026-01-14", 1000)
    expect void_bill(depot.ann, wrong).status() == 403
    expect void_bill(new_person(office, "ida", "auditor"), wrong).status() == 403
    expect void_bill(office, wrong, " ").status() == 400
    expect void_bill(office, wrong, "x".repeat(2_001)).status() == 400
    expect void_bill(office, "unknown").status() == 404
    expect is_conflict(void_bill(office, right), "not_cited")

    reason = "x".repeat(2_000)
    expect void_bill(new_person(office, "oz", "office"), wrong, reason).status() == 200
    expect is_conflict(void_bill(office, wrong, "another"), "voided")
    expect office.get("/bills/{wrong}").text_at("void.reason") == reason
    expect is_conflict(prefer_bill(office, right, wrong), "voided")
    expect is_conflict(prefer_bill(office, wrong, right), "voided")
  })
}

test "a site's voided bills are in order of upload, whatever their meters, days or order of voiding" {
  with_depot(depot => {
    Depot { office, meter, .. } = depot
    spare = add_meter(office, depot.site, "E-2")
    ids = [(spare, "2025-12-30"), (meter, "2025-12-20"), (spare, "2025-12-10")].map(
      ((on, first_day)) => created_id(send_bill(office, on, first_day, "2026-01-10", 100))
    )

    // The year that's left open is the earlier one.
    expect close_year(office, 2026).status() == 200
    for at in [2, 0, 1] { expect void_bill(office, ids[at]).status() == 200 }
    manifest = office.get("/years/2025/manifest")
    expect List.filled_by(3, at => manifest.text_at("sites.0.voided.{at}.id")) == ids
    expect not office.get("/years/2024/manifest").contains("void")
  })
}

test "a voided bill isn't listed as late, even for a year that closed before it came" {
  with_depot(depot => {
    office = depot.office
    expect close_year(office, 2025).status() == 200
    id = depot.add_bill("2025-12-15", "2026-01-14", 1000)
    expect close_year(office, 2026).status() == 200
    expect office.get("/years/2025/late-bills").contains(id)

    expect void_bill(office, id).status() == 200
    expect office.get("/years/2025/late-bills").json_at("bills") == "[]"
    expect not office.get("/years/2025/manifest").contains(id)
  })
}

test "a voided bill still counts toward a day's 20" {
  with_mistyped_bill((depot, wrong) => {
    expect void_bill(depot.office, wrong).status() == 200
    for quantity in 0..19 { _ = depot.add_bill("2026-02-01", "2026-02-01", quantity) }
    one_more = send_bill(depot.ann, depot.meter, "2026-02-01", "2026-02-01", 19)
    expect is_conflict(one_more, "too_many_overlaps")
  })
}
