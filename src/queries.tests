// A write is refused if any of what it sends would be ignored.
import codec
import sha256
import server/scenarios { Reply }
import ./scenes { close_as_read, Depot, is_conflict, mark_bill, restate, with_depot }

with scenarios

fn is_unknown(reply: Reply, name: Str) -> Bool {
  reply.status() == 400
    and reply.text_at("error") == "unknown_name"
    and reply.text_at("field") == name
}

test "closing and restating refuse what should have been in the body" {
  with_depot(depot => {
    office = depot.office
    expect depot.set_service("2025-01-01").status() == 200
    _ = depot.add_bill("2025-01-01", "2025-11-30", 33_400)
    stale = office.get("/years/2025/manifest")
    _ = depot.add_bill("2025-12-01", "2025-12-31", 3_100)

    path = "/years/2025/close?manifest_sha256={codec.hex(sha256.sha256(stale.bytes()))}"
    expect is_unknown(office.post(path, `{}`), "manifest_sha256")
    expect office.get("/years").json_at("years") == "[]"
    expect is_conflict(close_as_read(office, 2025, stale), "changed")
    expect office.post("/years/2025/close", `{}`).status() == 200
    expect office.get("/years/2025/manifest").int_at("totals.0.total") == 36_500

    expect office.put("/sites/{depot.site}", `{"name":"Yard"}`).status() == 200
    refused = office.post("/years/2025/restatements?accept_incomplete=true", `{"reason":"renamed"}`)
    expect is_unknown(refused, "accept_incomplete")
    restated = restate(office, 2025)
    expect restated.status() == 201 and restated.int_at("number") == 1
  })
}

fn upload_with(depot: Depot, more: Str) -> Reply {
  query = "first_day=2025-01-01&last_day=2025-02-01&reading=actual&file_name=bill.pdf&{more}"
  depot.ann.call_with_bytes("POST", "/meters/{depot.meter}/bills?{query}", "scan")
}

test "a bill isn't uploaded, marked or removed by a request that asks for something else" {
  with_depot(depot => {
    ann = depot.ann
    expect is_unknown(upload_with(depot, "quantity=3&unit=MWh"), "unit")
    expect is_unknown(upload_with(depot, "quantity=3&read-to-read=true"), "read-to-read")
    expect ann.get("/meters/{depot.meter}/bills").json_at("bills") == "[]"

    id = depot.add_bill("2025-01-01", "2025-02-01", 3_100)
    (unmarked, path) = (ann.get("/bills/{id}").body, "/bills/{id}/read-to-read")
    expect is_unknown(ann.post(path, `{"read_to_read": false}`), "read_to_read")
    expect is_unknown(ann.post("{path}?read_to_read=false", ""), "read_to_read")
    expect is_unknown(ann.delete("/bills/{id}?dry_run=true"), "dry_run")
    expect ann.get("/bills/{id}").body == unmarked

    expect ann.post(path, `{}`).json_at("read_to_read") == "true"
    expect mark_bill(ann, id).status() == 200
    expect ann.get("/years?x=1").status() == 200
  })
}
