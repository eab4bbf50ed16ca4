import json
import time { Date }
import server/scenarios { Reply, day, power_loss, start, wait }
import ../scenes {
  add_meter, add_site, close_year, created_id, Depot, figures, meter_json, new_person, prefer_bill,
  scan, send_bill, send_meter, with_depot, with_meter_from_2025,
}

with scenarios

// Each item of the list at `path`, as its first and last days.
fn days_in(reply: Reply, path: Str) -> List<Text> {
  List.filled_by(reply.int_at("{path}.size"), i => {
    "{reply.text_at("{path}.{i}.first_day")} to {reply.text_at("{path}.{i}.last_day")}"
  })
}

test "a site's report shows its gaps and overlaps, and what each day is counted from" {
  with_depot(depot => {
    spring = depot.add_bill("2026-03-01", "2026-03-31", 620)
    estimate = depot.add_bill("2025-12-22", "2026-01-30", 400, "estimated")
    reading = depot.add_bill("2026-01-11", "2026-01-30", 100)
    clash = depot.add_bill("2026-03-31", "2026-04-09", 50)
    _ = depot.add_bill("2025-01-01", "2025-01-31", 999)

    report = depot.ann.get("/years/2026/sites/{depot.site}")
    expect days_in(report, "gaps") == ["2026-01-31 to 2026-02-28", "2026-04-10 to 2026-12-31"]
    expect days_in(report, "overlaps") == ["2026-03-31 to 2026-03-31"]
    expect report.json_at("overlaps.0.bills") == json.encode([spring, clash])
    expect figures(report) == [100 + 100 + 600 + 45, 100, 29 + 266, 1]

    statuses = List.filled_by(7, i => report.text_at("meters.0.timeline.{i}.status"))
    expect statuses == ["estimated", "actual", "gap", "actual", "overlap", "actual", "gap"]
    expect report.text_at("meters.0.timeline.1.counted_from") == reading
    expect report.json_at("meters.0.timeline.1.bills") == json.encode([estimate, reading])

    expect report.int_at("meters.0.bills.size") == 4
    parts = ["share", "counted", "superseded", "disputed"]
    expect parts.map(part => report.int_at("meters.0.bills.0.{part}")) == [300, 100, 200, 0]
    expect parts.map(part => report.int_at("meters.0.bills.2.{part}")) == [620, 600, 0, 20]

    // Removing one of the two bills resolves the overlap.
    expect depot.ann.delete("/bills/{clash}").status() == 204
    expect days_in(depot.ann.get("/years/2026/sites/{depot.site}"), "overlaps").is_empty()
  })
}

test "a site's report adds up only its own meters, and only those with the same unit" {
  with_depot(depot => {
    Depot { office, site, .. } = depot
    lab = add_site(office, "Lab")
    _ = depot.add_bill("2026-01-01", "2026-12-31", 1)
    for (meter, quantity) in [
      (add_meter(office, site, "E-2"), 20),
      (add_meter(office, site, "E-3", "MWh"), 300),
      (add_meter(office, lab, "E-4"), 4000),
    ] {
      expect send_bill(office, meter, "2026-01-01", "2026-12-31", quantity).status() == 201
    }

    report = depot.ann.get("/years/2026/sites/{site}")
    expect report.int_at("totals.size") == 2 and report.int_at("gaps.size") == 0
    expect report.int_at("totals.0.total") == 21 and report.int_at("totals.0.meters.size") == 2
    expect report.int_at("totals.1.total") == 300 and report.text_at("totals.1.unit") == "MWh"
    expect depot.ann.get("/years/2019/sites/{site}").int_at("meters.size") == 0
    expect depot.ann.get("/years/2026/sites/{lab}").status() == 404
  })
}

test "the manifest adds up each figure across sites, and keeps utilities with one unit apart" {
  with_depot(depot => {
    office = depot.office
    lab = add_site(office, "Lab")
    gas_meter = created_id(send_meter(office, lab, meter_json("G-1", "gas")))
    lab_meter = add_meter(office, lab, "E-2")
    for (meter, daily) in [(depot.meter[..], 1), (gas_meter, 10), (lab_meter, 100)] {
      _ = created_id(send_bill(office, meter, "2026-01-01", "2026-01-03", daily * 3, "estimated"))
      _ = created_id(send_bill(office, meter, "2026-01-04", "2026-01-06", daily * 3))
      _ = created_id(send_bill(office, meter, "2026-01-06", "2026-01-06", daily))
    }

    manifest = office.get("/years/2026/manifest")
    expect manifest.int_at("totals.size") == 2 and manifest.text_at("totals.1.utility") == "gas"
    expect figures(manifest) == [505, 303, 2 * 359, 2]
    expect figures(manifest, "totals.1") == [50, 30, 359, 1]
    expect manifest.json_at("totals.0.meters") == json.encode([depot.meter, lab_meter])
  })
}

test "units that are spelled differently have separate totals, and a reading of 0 is evidence" {
  with_meter_from_2025(depot => {
    Depot { office, ann, site, .. } = depot
    other =
      created_id(send_meter(office, site, meter_json("E-2", "electricity", "kwh", "2025-01-01")))
    _ = depot.add_bill("2025-01-01", "2025-12-31", 36_500)
    _ = created_id(send_bill(ann, other, "2025-01-01", "2025-12-31", 3_650, "estimated"))
    _ = created_id(send_bill(ann, other, "2025-08-01", "2025-08-31", 0))

    manifest = office.get("/years/2025/manifest")
    expect manifest.int_at("totals.size") == 2
    expect [0, 1].map(at => manifest.text_at("totals.{at}.unit")) == ["kWh", "kwh"]
    expect figures(manifest) == [36_500, 0, 0, 0]
    expect figures(manifest, "totals.1") == [3_340, 3_340, 0, 0]
    expect office.post("/years/2025/close", `{}`).status() == 200
  })
}

test "an auditor follows the manifest from a total to the originals" {
  with_depot(depot => {
    office = depot.office
    lab_meter = add_meter(office, add_site(office, "Lab"), "E-2")
    _ = add_site(office, "Yard")
    _ = depot.add_bill("2025-12-15", "2026-01-14", 1000)
    expect send_bill(office, lab_meter, "2026-01-01", "2026-12-31", 5000).status() == 201

    ida = new_person(office, "ida", "auditor")
    manifest = ida.get("/years/2026/manifest")
    expect manifest.int_at("totals.0.total") == 452 + 5000
    expect manifest.json_at("totals.0.meters") == json.encode([depot.meter, lab_meter])
    expect days_in(manifest, "sites.0.gaps") == ["2026-01-15 to 2026-12-31"]
    expect manifest.text_at("sites.2.name") == "Yard" and manifest.json_at("sites.2.meters") == "[]"
    for site, original in [scan("2025-12-15", 1000), scan("2026-01-01", 5000)] {
      expect ida.get(manifest.text_at("sites.{site}.meters.0.bills.0.file.url")).body == original
    }

    expect ida.get("/years/2025/manifest").int_at("totals.0.total") == 548
    expect depot.ann.get("/years/2026/manifest").status() == 403
  })
}

test "the office closes a year once, after it ends, and has to accept its gaps and overlaps" {
  with_depot(depot => {
    office = depot.office
    expect close_year(depot.ann, 2026).status() == 403
    expect close_year(office, 2027).text_at("error") == "not_ended"
    expect office.post("/years/2026/close", "\{}").text_at("error") == "incomplete"

    _ = depot.add_bill("2026-01-01", "2026-12-31", 365)
    twin = depot.add_bill("2026-06-01", "2026-06-01", 1)
    expect office.post("/years/2026/close", "\{}").text_at("error") == "incomplete"
    expect office.get("/years/2026/manifest").json_at("closed") == "null"

    expect depot.ann.delete("/bills/{twin}").status() == 204
    expect office.post("/years/2026/close", "\{}").status() == 200
    expect close_year(office, 2026).text_at("error") == "closed"
    expect office.get("/years/2026/manifest").text_at("closed.closed_by") == "admin"
    expect depot.ann.get("/years").int_at("years.0.year") == 2026
  })
}

test "one day's gap at any site holds up closing, but a day out of service doesn't" {
  with_depot(depot => {
    office = depot.office
    lab_meter = add_meter(office, add_site(office, "Lab"), "E-2")
    _ = depot.add_bill("2026-01-01", "2026-12-31", 365)
    expect send_bill(office, lab_meter, "2026-01-01", "2026-12-30", 364).status() == 201
    refused = office.post("/years/2026/close", `{"accept_incomplete":false}`)
    expect refused.text_at("error") == "incomplete"

    retired = meter_json("E-2", last_day: "2026-12-30")
    expect office.put("/meters/{lab_meter}", retired).status() == 200
    expect office.post("/years/2026/close", `{"accept_incomplete":false}`).status() == 200
  })
}

test "a closed year keeps its manifest and every file that it cites, whatever happens next" {
  with_depot(depot => {
    Depot { office, ann, site, meter } = depot
    spare = add_meter(office, site, "E-2")
    superseded = depot.add_bill("2026-01-01", "2026-01-31", 1, "estimated")
    counted = depot.add_bill("2026-01-01", "2026-01-31", 2)
    crossing = depot.add_bill("2026-12-22", "2027-01-10", 200)
    disputed = depot.add_bill("2026-12-31", "2026-12-31", 4)
    next_year = depot.add_bill("2027-01-11", "2027-01-31", 5)

    draft = office.get("/years/2026/manifest")
    expect close_year(office, 2026).status() == 200
    manifest = office.get("/years/2026/manifest")
    expect manifest.json_at("sites") == draft.json_at("sites")

    for cited in [superseded, counted, crossing, disputed] {
      expect office.delete("/bills/{cited}").text_at("error") == "cited"
    }

    renamed = meter_json("E-9", first_day: "2026-01-01")
    expect ann.delete("/bills/{next_year}").status() == 204
    expect prefer_bill(ann, crossing, disputed).status() == 200
    expect office.put("/sites/{site}", `{"name":"Sold"}`).status() == 200
    expect office.put("/meters/{meter}", renamed).status() == 200
    expect office.delete("/meters/{spare}").status() == 204
    _ = depot.add_bill("2026-02-01", "2026-02-28", 6)
    lab = add_site(office, "Lab")

    wait(day * 2)  // The store clears away what's no longer needed within a day.
    power_loss()
    start([])
    expect office.get("/years/2026/manifest").body == manifest.body
    expect ann.get("/years/2026/sites/{site}").body == manifest.json_at("sites.0")
    expect office.get("/years/2026/sites/{lab}").status() == 404
    expect ann.get("/bills/{superseded}/file").body == scan("2026-01-01", 1)
    expect office.get("/years/2027/manifest").int_at("totals.0.total") == 100
  })
}

test "a bill that comes after a year is closed counts in the next, and the rest is listed as late" {
  with_depot(depot => {
    Depot { office, ann, .. } = depot
    _ = depot.add_bill("2026-12-22", "2027-01-10", 200, "estimated")
    expect ann.get("/years/2026/late-bills").int_at("bills.size") == 0
    expect close_year(office, 2026).status() == 200

    id = depot.add_bill("2026-12-22", "2027-01-10", 301)
    late = ann.get("/years/2026/late-bills")
    expect late.int_at("bills.size") == 1 and late.text_at("bills.0.id") == id
    expect late.int_at("bills.0.share") == 151
    expect office.get("/years/2026/manifest").int_at("totals.0.total") == 100
    expect office.get("/years/2027/manifest").int_at("totals.0.total") == 150

    // A site that the closed year never had can have late bills too.
    lab_meter = add_meter(office, add_site(office, "Lab"), "E-2")
    expect send_bill(office, lab_meter, "2026-01-01", "2026-01-31", 1).status() == 201
    expect office.get("/years/2026/late-bills").int_at("bills.size") == 2
    expect ann.get("/years/2026/late-bills").int_at("bills.size") == 1

    // The closed year doesn't cite it, so it can still be removed.
    expect ann.delete("/bills/{id}").status() == 204
  })
}

test "a closed year doesn't name a bill that can still be removed" {
  with_depot(depot => {
    Depot { office, ann, .. } = depot
    crossing = depot.add_bill("2025-12-15", "2026-01-14", 1000)
    next = depot.add_bill("2026-01-14", "2026-02-13", 900)
    expect prefer_bill(ann, crossing, next).status() == 200
    expect close_year(office, 2025).status() == 200

    // The decision is about a day of 2026, so it's in that year's manifest alone.
    path = "sites.0.meters.0.bills.0.preferred_over"
    expect office.get("/years/2026/manifest").text_at("{path}.0.over") == next
    expect ann.delete("/bills/{next}").status() == 204
    expect not office.get("/years/2025/manifest").contains(next)
  })
}

test "a manager can't swell the manifest by piling bills on the same days" {
  with_depot(depot => {
    // Each bill lies just inside the one before, so each adds two stretches to the timeline.
    sent = 100
    date = Date { year: 2026, month: 7, day: 1 }
    for i in 0..sent {
      first_day = date.plus_days(i - sent) else panic("it's in 2026")
      last_day = date.plus_days(sent - i) else panic("it's in 2026")
      _ = send_bill(depot.ann, depot.meter, "{first_day}", "{last_day}", 1)
    }

    // A bill that overlaps no other takes about 700 bytes.
    size = depot.office.get("/years/2026/manifest").body.size
    expect size < sent * 2_000
  })
}
