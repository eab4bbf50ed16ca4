// What a write does with input that it doesn't take.
import codec
import sha256
import server/scenarios { Reply, anonymous, fill_in_path, served_routes, stored_rows }
import ../scenes {
  add_person, close_as_read, close_year, Depot, is_conflict, log_in, mark_bill, restate, with_depot,
}

with scenarios

fn is_unknown(reply: Reply, name: Str) -> Bool {
  reply.status() == 400
    and reply.text_at("error") == "unknown_name"
    and reply.text_at("field") == name
}

test "closing and restating refuse what should have been in the body" {
  with_depot(depot => {
    office = depot.office
    expect depot.set_service("2025-01-01").status() == 200
    _ = depot.add_bill("2025-01-01", "2025-11-30", 33_400)
    stale = office.get("/years/2025/manifest")
    _ = depot.add_bill("2025-12-01", "2025-12-31", 3_100)

    path = "/years/2025/close?manifest_sha256={codec.hex(sha256.sha256(stale.bytes()))}"
    expect is_unknown(office.post(path, `{}`), "manifest_sha256")
    expect office.get("/years").json_at("years") == "[]"
    expect is_conflict(close_as_read(office, 2025, stale), "changed")
    expect office.post("/years/2025/close", `{}`).status() == 200
    expect office.get("/years/2025/manifest").int_at("totals.0.total") == 36_500

    expect office.put("/sites/{depot.site}", `{"name":"Yard"}`).status() == 200
    refused = office.post("/years/2025/restatements?accept_incomplete=true", `{"reason":"renamed"}`)
    expect is_unknown(refused, "accept_incomplete")
    restated = restate(office, 2025)
    expect restated.status() == 201 and restated.int_at("number") == 1
  })
}

fn upload_with(depot: Depot, more: Str) -> Reply {
  query = "first_day=2025-01-01&last_day=2025-02-01&reading=actual&file_name=bill.pdf&{more}"
  depot.ann.call_with_bytes("POST", "/meters/{depot.meter}/bills?{query}", "scan")
}

test "a bill isn't uploaded, marked or removed by a request that asks for something else" {
  with_depot(depot => {
    ann = depot.ann
    expect is_unknown(upload_with(depot, "quantity=3&unit=MWh"), "unit")
    expect is_unknown(upload_with(depot, "quantity=3&read-to-read=true"), "read-to-read")
    expect ann.get("/meters/{depot.meter}/bills").json_at("bills") == "[]"

    id = depot.add_bill("2025-01-01", "2025-02-01", 3_100)
    (unmarked, path) = (ann.get("/bills/{id}").body, "/bills/{id}/read-to-read")
    expect is_unknown(ann.post(path, `{"read_to_read": false}`), "read_to_read")
    expect is_unknown(ann.post("{path}?read_to_read=false", ""), "read_to_read")
    expect is_unknown(ann.delete("/bills/{id}?dry_run=true"), "dry_run")
    expect ann.get("/bills/{id}").body == unmarked

    expect ann.post(path, `{}`).json_at("read_to_read") == "true"
    expect mark_bill(ann, id).status() == 200
    expect ann.get("/years?x=1").status() == 200
  })
}

// Each query, and the name in it that no route takes.
const odd_queries: List<(Text, Text)> = [
  ("x=1", "x"),
  ("dry_run", "dry_run"),
  ("&&dry%5Frun=&", "dry_run"),
  ("a+b=1&c=2", "a b"),
  ("Quantity=1", "Quantity"),
  ("quantity%5B%5D=1", "quantity[]"),
  ("limit=1", "limit"),
  ("id=1", "id"),
  ("x?quantity=1", "x?quantity"),
]

// This asks the server for its routes, so it covers any that's added later.
test "no write takes a name in its query that isn't its own, or changes anything for it" {
  with_depot(depot => {
    Depot { office, site, meter, .. } = depot
    person = add_person(office, "ida", "auditor")
    cited = depot.add_bill("2025-12-01", "2026-01-31", 620)
    open = depot.add_bill("2026-01-01", "2026-01-31", 310)
    expect close_year(office, 2025).status() == 200
    rows = stored_rows()

    writes = served_routes().filter(((method, _)) => method is "POST" | "PUT" | "DELETE")
    expect writes.has(("POST", "/login")) and writes.has(("DELETE", "/bills/:id"))
    for (method, pattern) in writes {
      var queries = copy odd_queries
      if pattern != "/meters/:id/bills" { queries.push(("quantity=1", "quantity")) }
      for at, path in fill_in_path(pattern, [person, site, meter, cited, open, "2026"]) {
        for (query, name) in if at == 0 { queries[..] } else { queries[..1] } {
          expect is_unknown(office.call(method, "{path}?{query}", `{}`), name)
        }
      }
    }

    expect stored_rows() == rows
  })
}

test "a query is judged after the caller, as a body is, and by its decoded names" {
  with_depot(depot => {
    expect anonymous().post("/years/2025/close?x=1", `{}`).status() == 401
    expect depot.ann.post("/years/2025/close?x=1", `{}`).status() == 403
    expect depot.office.post("/nowhere?x=1", `{}`).status() == 404
    expect depot.office.post("/sites?&", `{"name":"Lab"}`).status() == 201

    expect is_unknown(upload_with(depot, "quantty=3"), "quantty")
    expect upload_with(depot, "quantity=3&=3").text_at("error") == "unknown_name"
    expect upload_with(depot, "quantity=3&read%5Fto%5Fread=true").json_at("read_to_read") == "true"
  })
}

test "marking refuses any body but an empty one" {
  with_depot(depot => {
    id = depot.add_bill("2025-01-01", "2025-02-01", 3_100)
    path = "/bills/{id}/read-to-read"
    rows = stored_rows()
    for body in [
      `{"read_to_read":true}`,
      `{"x":null}`,
      "false",
      "null",
      "[]",
      `""`,
      "0",
      " ",
      "\{",
      "\{}\{}",
      "read_to_read=false",
    ] {
      for body_type in [scenarios.BodyType.json, :form, :text, :bytes] {
        expect depot.ann.post(path, body, body_type).status() == 400
      }
    }

    expect stored_rows() == rows
    expect depot.ann.post(path, "\{ }\n").status() == 200
  })
}

test "removing a bill and logging out ignore a body, and logging in ignores names in its own" {
  with_depot(depot => {
    (first, second) = (depot.office, log_in("admin"))
    id = depot.add_bill("2025-01-01", "2025-01-31", 310)
    expect first.call("DELETE", "/bills/{id}", `{"x": 1}`).status() == 204
    expect first.get("/bills/{id}").status() == 404

    expect is_unknown(first.post("/logout?all=true", ""), "all")
    expect first.get("/sites").status() == 200
    expect first.post("/logout", `{"all": true}`).status() == 204
    expect first.get("/sites").status() == 401 and second.get("/sites").status() == 200

    login = `{"name":"admin","password":"admin password","x":1}`
    expect anonymous().post("/login", login).status() == 200
  })
}
