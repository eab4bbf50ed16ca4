// Bills that run from reading to reading, whether they're uploaded marked or marked later.
import server/scenarios { Reply, anonymous, power_loss, start }
import ../scenes {
  add_site, close_year, created_id, Depot, figures, is_conflict, mark_bill, new_person, prefer_bill,
  restate, scan, send_bill, void_bill, with_meter_from_2025, withdraw_preference,
}

with scenarios

fn send_marked(depot: Depot, first_day: Str, last_day: Str, quantity: Int) -> Reply {
  send_bill(depot.ann, depot.meter, first_day, last_day, quantity, read_to_read: "true")
}

// From the first of each month of 2025 to the first of the next, at 100 for each day of the month.
fn twelve() -> List<(Text, Text, Int)> {
  lengths = [31, 28, 31, 30, 31, 30, 31, 31, 30, 31, 30, 31]
  List.filled_by(12, i => (first_of_month(i), first_of_month(i + 1), 100 * lengths[i]))
}

fn first_of_month(months_on: Int) -> Text {
  "{2025 + months_on / 12}-{(months_on % 12 + 1).zero_pad(2)}-01"
}

fn has_no_bills_in_2026(depot: Depot) -> Bool {
  depot.office.get("/years/2026/manifest").json_at("sites.0.meters.0.bills") == "[]"
    and depot.figures(2026) == [0, 0, 365, 0]
}

test "a year of bills that are uploaded marked adds up, with no overlaps" {
  with_meter_from_2025(depot => {
    for (from, to, quantity) in twelve() { _ = created_id(send_marked(depot, from, to, quantity)) }
    expect depot.figures(2025) == [36_500, 0, 0, 0]

    manifest = depot.office.get("/years/2025/manifest")
    (december, stretch) = ("sites.0.meters.0.bills.11", "sites.0.meters.0.timeline.11")
    expect manifest.text_at("{december}.last_day") == "2026-01-01"
    expect manifest.json_at("{december}.read_to_read") == "true"
    expect manifest.json_at("{december}.shares") == `[{"year":2025,"quantity":3100}]`
    expect manifest.text_at("{stretch}.counted_from") == manifest.text_at("{december}.id")
    expect manifest.text_at("{stretch}.last_day") == "2025-12-31"
    expect has_no_bills_in_2026(depot)
  })
}

test "marked bills that share a day of use still overlap" {
  with_meter_from_2025(depot => {
    _ = created_id(send_marked(depot, "2025-01-01", "2025-02-01", 3_100))
    _ = created_id(send_marked(depot, "2025-01-31", "2025-02-10", 1_000))
    expect depot.figures(2025) == [3_900, 0, 325, 1]

    report = depot.ann.get("/years/2025/sites/{depot.site}")
    expect report.int_at("overlaps.size") == 1
    expect report.text_at("overlaps.0.first_day") == "2025-01-31"
    expect report.text_at("overlaps.0.last_day") == "2025-01-31"
    for at in [0, 1] { expect report.int_at("meters.0.bills.{at}.disputed") == 100 }
  })
}

test "a closing reading can be on the day after a meter's service ends" {
  with_meter_from_2025(depot => {
    expect depot.set_service("2025-01-01", "2025-06-30").status() == 200
    unmarked = send_bill(depot.ann, depot.meter, "2025-06-01", "2025-07-01", 3_000)
    expect is_conflict(unmarked, "out_of_service")
    expect is_conflict(send_marked(depot, "2025-06-01", "2025-07-02", 3_000), "out_of_service")
    expect send_marked(depot, "2025-06-01", "2025-07-01", 3_000).status() == 201
    expect depot.figures(2025) == [3_000, 0, 151, 0]
    expect is_conflict(depot.set_service("2025-01-01", "2025-06-29"), "has_bills")
  })
}

test "an upload's read_to_read is true or false, and nothing else" {
  with_meter_from_2025(depot => {
    Depot { ann, meter, .. } = depot
    for value in ["maybe", "", "1", "0", "on", "off", "yes", "TRUE", "true&read_to_read=false"] {
      expect send_bill(ann, meter, "2025-01-01", "2025-02-01", 1, read_to_read: value).status()
        == 400
    }

    expect ann.get("/meters/{meter}/bills").int_at("bills.size") == 0
  })
}

test "a marked upload needs a day of use, and a closing reading that isn't in the future" {
  with_meter_from_2025(depot => {
    for (from, to) in [
      ("2025-03-01", "2025-03-01"),
      ("2025-03-02", "2025-03-01"),
      ("2027-02-01", "2027-03-02"),
      ("2027-02-01", "9999-12-31"),
    ] {
      refused = send_marked(depot, from, to, 1)
      expect refused.status() == 400 and refused.text_at("error") == "bad_period"
    }

    expect send_marked(depot, "2027-02-28", "2027-03-01", 1).status() == 201
  })
}

test "the day of a closing reading doesn't count toward a day's 20" {
  with_meter_from_2025(depot => {
    for quantity in 0..20 { _ = depot.add_bill("2025-02-01", "2025-02-28", quantity) }
    expect is_conflict(send_marked(depot, "2025-01-01", "2025-02-02", 1), "too_many_overlaps")
    expect send_marked(depot, "2025-01-01", "2025-02-01", 1).status() == 201
  })
}

test "a year of bills adds up once each is marked, and each keeps its id, its dates and its scan" {
  with_meter_from_2025(depot => {
    Depot { office, ann, .. } = depot
    ids = twelve().map(((from, to, quantity)) => depot.add_bill(from, to, quantity))
    expect depot.figures(2025) == [34_269, 0, 0, 11] and depot.figures(2026)[0] == 97

    replies = ids.map(id => mark_bill(ann, id))
    expect replies.all(reply => reply.status() == 200)
    manifest = office.get("/years/2025/manifest")
    if each(false, true) {
      power_loss()
      start([])
    }

    expect depot.figures(2025) == [36_500, 0, 0, 0] and has_no_bills_in_2026(depot)
    for at, (from, to, quantity) in twelve() {
      bill = ann.get("/bills/{ids[at]}")
      expect bill.body == replies[at].body and bill.text_at("id") == ids[at]
      expect bill.text_at("first_day") == from and bill.text_at("last_day") == to
      expect bill.int_at("quantity") == quantity and bill.json_at("read_to_read") == "true"
      expect ann.get(bill.text_at("file.url")).body == scan(from, quantity)
    }

    again = mark_bill(ann, ids[0])
    expect again.status() == 200 and again.body == replies[0].body
    expect office.get("/years/2025/manifest").body == manifest.body
  })
}

test "marking a bill that crosses the year's end moves its shares, and nothing else in it" {
  with_meter_from_2025(depot => {
    bill =
      send_bill(depot.ann, depot.meter, "2025-12-15", "2026-01-14", 1_000, read_to_read: "false")
    expect not bill.contains("read_to_read")
    expect bill.json_at("shares") == `[{"year":2025,"quantity":548},{"year":2026,"quantity":452}]`

    marked = mark_bill(depot.office, created_id(bill))
    shares = `[{"year":2025,"quantity":567},{"year":2026,"quantity":433}]`
    expect marked.json_at("shares") == shares
    expect marked.body.replace(`"read_to_read":true,`, "")
      == bill.body.replace(bill.json_at("shares"), shares)
  })
}

test "marking leaves a preference in place, even once its bills share no day" {
  with_meter_from_2025(depot => {
    ann = depot.ann
    january = depot.add_bill("2025-01-01", "2025-02-01", 3_100)
    february = depot.add_bill("2025-02-01", "2025-03-01", 2_800)
    expect prefer_bill(ann, february, january).status() == 200
    expect depot.figures(2025) == [5_803, 0, 305, 0]

    for id in [january, february] { expect mark_bill(ann, id).status() == 200 }
    expect depot.figures(2025) == [5_900, 0, 306, 0]
    report = ann.get("/years/2025/sites/{depot.site}")
    for at in [0, 1] { expect report.int_at("meters.0.bills.{at}.superseded") == 0 }
    expect report.text_at("meters.0.bills.1.preferred_over.0.over") == january
    expect withdraw_preference(ann, february, january).status() == 204
    expect is_conflict(prefer_bill(ann, february, january), "no_overlap")
  })
}

test "an estimate is counted on the day of a marked bill's closing reading" {
  with_meter_from_2025(depot => {
    january = depot.add_bill("2025-01-01", "2025-02-01", 3_100)
    _ = depot.add_bill("2025-02-01", "2025-02-28", 2_800, "estimated")
    expect depot.figures(2025) == [5_800, 2_700, 306, 0]
    expect mark_bill(depot.ann, january).status() == 200
    expect depot.figures(2025) == [5_900, 2_800, 306, 0]
  })
}

test "marking frees a bill's last day, for another bill or for the end of its meter's service" {
  with_meter_from_2025(depot => {
    Depot { ann, meter, .. } = depot
    june = depot.add_bill("2025-06-01", "2025-07-01", 3_000)
    expect is_conflict(depot.set_service("2025-01-01", "2025-06-30"), "has_bills")
    others = List.filled_by(19, quantity => depot.add_bill("2025-07-01", "2025-07-01", quantity))
    expect is_conflict(send_bill(ann, meter, "2025-07-01", "2025-07-01", 1), "too_many_overlaps")

    expect mark_bill(ann, june).status() == 200
    last = depot.add_bill("2025-07-01", "2025-07-01", 1)
    for id in others + [last] { expect ann.delete("/bills/{id}").status() == 204 }
    expect depot.set_service("2025-01-01", "2025-06-30").status() == 200
    expect ann.delete("/bills/{june}").status() == 204
  })
}

test "only the office and its site's managers mark a bill, and not one of a single day" {
  with_meter_from_2025(depot => {
    Depot { office, ann, .. } = depot
    one_day = send_bill(ann, depot.meter, "2025-03-01", "2025-03-01", 1)
    expect is_conflict(mark_bill(ann, created_id(one_day)), "bad_period")
    expect ann.get("/bills/{created_id(one_day)}").body == one_day.body

    id = depot.add_bill("2025-01-01", "2025-02-01", 3_100)
    ida = new_person(office, "ida", "auditor")
    bo = new_person(office, "bo", "manager", [add_site(office, "Lab")])
    for is_marked in [false, true] {
      for (client, status) in [(ida, 403), (bo, 404), (anonymous(), 401)] {
        expect mark_bill(client, id).status() == status
      }

      expect ann.get("/bills/{id}").contains("read_to_read") == is_marked
      expect mark_bill(ann, id).status() == 200
    }

    expect mark_bill(office, "unknown").status() == 404
  })
}

test "a cited bill isn't marked, so its versions and its shares stay as they were" {
  with_meter_from_2025(depot => {
    Depot { office, ann, .. } = depot
    within = depot.add_bill("2025-01-01", "2025-02-01", 3_100)
    across = depot.add_bill("2025-12-15", "2026-01-14", 1_000)
    expect close_year(office, 2025).status() == 200
    late = depot.add_bill("2025-02-01", "2025-03-01", 2_800)
    expect restate(office, 2025, accept_incomplete: true).status() == 201

    paths = ["/years/2025/manifest", "/years/2025/restatements/1", "/years/2026/manifest"]
    sent = paths.map(path => office.get(path).body)
    for id in [within, across, late] {
      for client in [ann, office] { expect is_conflict(mark_bill(client, id), "cited") }
    }

    expect paths.map(path => office.get(path).body) == sent
    expect not ann.get("/meters/{depot.meter}/bills").contains("read_to_read")
  })
}

test "a cited bill is put right by voiding it, uploading it marked and restating" {
  with_meter_from_2025(depot => {
    Depot { office, ann, .. } = depot
    wrong = depot.add_bill("2025-12-15", "2026-01-14", 1_000)
    expect close_year(office, 2025).status() == 200
    expect void_bill(office, wrong).status() == 200
    expect is_conflict(mark_bill(ann, wrong), "cited")

    right = send_marked(depot, "2025-12-15", "2026-01-14", 1_000)
    expect restate(office, 2025, accept_incomplete: true).status() == 201
    restated = office.get("/years/2025/restatements/1")
    expect restated.int_at("totals.0.total") == 567 and depot.figures(2026)[0] == 433

    // It's already marked, so marking it changes nothing, though it's cited or even voided.
    expect mark_bill(ann, created_id(right)).body == right.body
    voided = void_bill(office, created_id(right))
    expect mark_bill(ann, created_id(right)).body == voided.body
    expect office.get("/years/2025/restatements/1").body == restated.body
  })
}

test "a late bill can be marked, and isn't late for a year that has only its closing reading" {
  with_meter_from_2025(depot => {
    office = depot.office
    expect close_year(office, 2026).status() == 200
    id = depot.add_bill("2025-12-01", "2026-01-01", 3_100)
    expect office.get("/years/2026/late-bills").int_at("bills.0.share") == 97

    expect mark_bill(depot.ann, id).status() == 200
    expect office.get("/years/2026/late-bills").json_at("bills") == "[]"
    expect is_conflict(restate(office, 2026, accept_incomplete: true), "unchanged")
  })
}
