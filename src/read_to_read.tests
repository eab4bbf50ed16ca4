// Bills that run from reading to reading, whether they're uploaded marked or marked later.
import server/scenarios { Reply }
import ./scenes { created_id, Depot, is_conflict, send_bill, with_depot }

with scenarios

fn with_meter_from_2025(scene: fn(Depot)) {
  with_depot(depot => {
    expect depot.set_service("2025-01-01").status() == 200
    scene(depot)
  })
}

fn send_marked(depot: Depot, first_day: Str, last_day: Str, quantity: Int) -> Reply {
  send_bill(depot.ann, depot.meter, first_day, last_day, quantity, read_to_read: "true")
}

// From the first of each month of 2025 to the first of the next, at 100 for each day of the month.
fn twelve() -> List<(Text, Text, Int)> {
  lengths = [31, 28, 31, 30, 31, 30, 31, 31, 30, 31, 30, 31]
  List.filled_by(12, i => (first_of_month(i), first_of_month(i + 1), 100 * lengths[i]))
}

fn first_of_month(months_on: Int) -> Text {
  "{2025 + months_on / 12}-{(months_on % 12 + 1).zero_pad(2)}-01"
}

fn figures(depot: Depot, year: Int = 2025) -> List<Int> {
  manifest = depot.office.get("/years/{year}/manifest")
  ["total", "estimated", "gap_days", "overlap_days"].map(it => manifest.int_at("totals.0.{it}"))
}

fn has_no_bills_in_2026(depot: Depot) -> Bool {
  depot.office.get("/years/2026/manifest").json_at("sites.0.meters.0.bills") == "[]"
    and figures(depot, 2026) == [0, 0, 365, 0]
}

test "a year of bills that are uploaded marked adds up, with no overlaps" {
  with_meter_from_2025(depot => {
    for (from, to, quantity) in twelve() { _ = created_id(send_marked(depot, from, to, quantity)) }
    expect figures(depot) == [36_500, 0, 0, 0]

    manifest = depot.office.get("/years/2025/manifest")
    (december, stretch) = ("sites.0.meters.0.bills.11", "sites.0.meters.0.timeline.11")
    expect manifest.text_at("{december}.last_day") == "2026-01-01"
    expect manifest.json_at("{december}.read_to_read") == "true"
    expect manifest.json_at("{december}.shares") == `[{"year":2025,"quantity":3100}]`
    expect manifest.text_at("{stretch}.counted_from") == manifest.text_at("{december}.id")
    expect manifest.text_at("{stretch}.last_day") == "2025-12-31"
    expect has_no_bills_in_2026(depot)
  })
}

test "marked bills that share a day of use still overlap" {
  with_meter_from_2025(depot => {
    _ = created_id(send_marked(depot, "2025-01-01", "2025-02-01", 3_100))
    _ = created_id(send_marked(depot, "2025-01-31", "2025-02-10", 1_000))
    expect figures(depot) == [3_900, 0, 325, 1]

    report = depot.ann.get("/years/2025/sites/{depot.site}")
    expect report.int_at("overlaps.size") == 1
    expect report.text_at("overlaps.0.first_day") == "2025-01-31"
    expect report.text_at("overlaps.0.last_day") == "2025-01-31"
    for at in [0, 1] { expect report.int_at("meters.0.bills.{at}.disputed") == 100 }
  })
}

test "a closing reading can be on the day after a meter's service ends" {
  with_meter_from_2025(depot => {
    expect depot.set_service("2025-01-01", "2025-06-30").status() == 200
    unmarked = send_bill(depot.ann, depot.meter, "2025-06-01", "2025-07-01", 3_000)
    expect is_conflict(unmarked, "out_of_service")
    expect is_conflict(send_marked(depot, "2025-06-01", "2025-07-02", 3_000), "out_of_service")
    expect send_marked(depot, "2025-06-01", "2025-07-01", 3_000).status() == 201
    expect figures(depot) == [3_000, 0, 151, 0]
    expect is_conflict(depot.set_service("2025-01-01", "2025-06-29"), "has_bills")
  })
}

test "an upload's read_to_read is true or false, and nothing else" {
  with_meter_from_2025(depot => {
    Depot { ann, meter, .. } = depot
    for value in ["maybe", "", "1", "0", "on", "off", "yes", "TRUE", "true&read_to_read=false"] {
      expect send_bill(ann, meter, "2025-01-01", "2025-02-01", 1, read_to_read: value).status()
        == 400
    }

    expect ann.get("/meters/{meter}/bills").int_at("bills.size") == 0
  })
}

test "a marked upload needs a day of use, and a closing reading that isn't in the future" {
  with_meter_from_2025(depot => {
    for (from, to) in [
      ("2025-03-01", "2025-03-01"),
      ("2025-03-02", "2025-03-01"),
      ("2027-02-01", "2027-03-02"),
      ("2027-02-01", "9999-12-31"),
    ] {
      refused = send_marked(depot, from, to, 1)
      expect refused.status() == 400 and refused.text_at("error") == "bad_period"
    }

    expect send_marked(depot, "2027-02-28", "2027-03-01", 1).status() == 201
  })
}

test "the day of a closing reading doesn't count toward a day's 20" {
  with_meter_from_2025(depot => {
    for quantity in 0..20 { _ = depot.add_bill("2025-02-01", "2025-02-28", quantity) }
    expect is_conflict(send_marked(depot, "2025-01-01", "2025-02-02", 1), "too_many_overlaps")
    expect send_marked(depot, "2025-01-01", "2025-02-01", 1).status() == 201
  })
}
