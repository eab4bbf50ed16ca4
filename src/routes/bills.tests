import codec
import sha256
import tasks
import server/scenarios { anonymous, power_loss, start }
import ../scenes { add_site, Depot, new_person, scan, send_bill, with_depot }

with scenarios

test "a bill keeps its scan and its shares through a power failure, until it's removed" {
  with_depot(depot => {
    id = depot.add_bill("2025-12-15", "2026-01-14", 1000, "estimated")
    power_loss()
    start([])

    bill = depot.ann.get("/bills/{id}")
    expect bill.json_at("shares") == `[{"year":2025,"quantity":548},{"year":2026,"quantity":452}]`
    expect bill.text_at("reading") == "estimated" and bill.text_at("uploaded_by") == "ann"
    original = scan("2025-12-15", 1000)
    expect bill.text_at("file.sha256") == codec.hex(sha256.sha256(original))
    expect depot.ann.get(bill.text_at("file.url")).body == original

    expect depot.ann.delete("/bills/{id}").status() == 204
    expect depot.ann.get(bill.text_at("file.url")).status() == 404
  })
}

test "a bill that can't be right is refused" {
  with_depot(depot => {
    Depot { ann, meter, .. } = depot
    expect send_bill(ann, meter, "2026-02-01", "2026-01-31", 1).text_at("error") == "bad_period"
    expect send_bill(ann, meter, "2027-02-01", "2027-03-02", 1).text_at("error") == "bad_period"
    expect send_bill(ann, meter, "2019-12-31", "2020-01-31", 1).text_at("error") == "out_of_service"
    expect send_bill(ann, meter, "2026-02-01", "2026-02-29", 1).status() == 400
    expect send_bill(ann, meter, "2026-02-01", "2026-02-28", -1).status() == 400
    expect send_bill(ann, meter, "2026-02-01", "2026-02-28", 1_000_000_000_001).status() == 400
    expect send_bill(ann, meter, "2026-02-01", "2026-02-28", 1, "guessed").status() == 400

    query = "first_day=2026-01-01&last_day=2026-01-01&quantity=1&reading=actual&file_name=a.pdf"
    no_scan = ann.call_with_bytes("POST", "/meters/{meter}/bills?{query}", "")
    expect no_scan.text_at("error") == "empty_file"
    expect ann.get("/meters/{meter}/bills").int_at("bills.size") == 0

    // These are the first and last days that a bill can have.
    _ = depot.add_bill("2020-01-01", "2027-03-01", 0)
  })
}

test "there's room for an estimate that's reissued monthly, and for readings and corrections" {
  with_depot(depot => {
    for month in 1..=12 {
      (from, to) =
        ("2026-{month.zero_pad(2)}-01", "{2026 + month / 12}-{(month % 12 + 1).zero_pad(2)}-01")
      _ = depot.add_bill("2026-01-01", to, month, "estimated")
      for quantity in [10, 11, 12] { _ = depot.add_bill(from, to, quantity) }
    }

    _ = depot.add_bill("2026-01-01", "2026-12-31", 144)
  })
}

test "a day's twentieth bill is its last, even if two come at once, until one is removed" {
  with_depot(depot => {
    Depot { ann, meter, .. } = depot
    ids = List.filled_by(19, quantity => depot.add_bill("2026-01-01", "2026-01-10", quantity))
    replies = simulate(
      only: [],
      () => tasks.map_index(2, i => send_bill(ann, meter, "2026-01-10", "2026-01-20", i)),
    )

    expect replies.map(reply => reply.status()).sorted() == [201, 409]
    refused = send_bill(ann, meter, "2025-12-01", "2026-01-31", 1, "estimated")
    expect refused.text_at("error") == "too_many_overlaps"
    _ = depot.add_bill("2026-01-11", "2026-01-31", 1)

    expect ann.delete("/bills/{ids[0]}").status() == 204
    _ = depot.add_bill("2025-12-01", "2026-01-31", 1, "estimated")
  })
}

test "an auditor can only read a bill, and another site's manager can't find it" {
  with_depot(depot => {
    id = depot.add_bill("2026-01-01", "2026-01-31", 310)
    ida = new_person(depot.office, "ida", "auditor")
    bo = new_person(depot.office, "bo", "manager", [add_site(depot.office, "Lab")])
    for (client, read, write) in [(ida, 200, 403), (bo, 404, 404), (anonymous(), 401, 401)] {
      for path in ["/bills/{id}", "/bills/{id}/file", "/meters/{depot.meter}/bills"] {
        expect client.get(path).status() == read
      }

      expect client.delete("/bills/{id}").status() == write
      expect send_bill(client, depot.meter, "2026-02-01", "2026-02-28", 1).status() == write
    }
  })
}

test "a meter's bills are listed in pages" {
  with_depot(depot => {
    ids = [1, 2, 3].map(day => depot.add_bill("2026-01-0{day}", "2026-01-0{day}", 1))
    first = depot.ann.get("/meters/{depot.meter}/bills?limit=2")
    expect first.int_at("bills.size") == 2 and first.text_at("bills.0.id") == ids[0]
    rest = depot.ann.get("/meters/{depot.meter}/bills?limit=2&from={first.text_at("next")}")
    expect rest.text_at("bills.0.id") == ids[2] and rest.json_at("next") == "null"
  })
}

test "a file's name can't add a header to its download" {
  with_depot(depot => {
    query = "first_day=2026-01-01&last_day=2026-01-01&quantity=1&reading=actual"
    path = "/meters/{depot.meter}/bills?{query}&file_name=..%2F%22%0D%0Ax-evil:%201.html"
    reply = depot.ann.get(depot.ann.call_with_bytes("POST", path, "<script>").text_at("file.url"))
    expect reply.body == "<script>" and reply.header("content-type") == "application/octet-stream"
    disposition = reply.header("content-disposition")
    expect disposition.starts_with("attachment") and disposition.contains("x-evil")
  })
}
