// Steps for the tests that run the real server on a simulated network, disk and clock. The date
// there is 2027-03-01.
import codec
import json
import sha256
import server/scenarios { Reply, TestClient, anonymous, as_user }
import ./main

pub fn with_server(scene: fn()) {
  scenarios.run(main.main, settings: ["ADMIN_NAME=admin", "ADMIN_PASSWORD=admin password"], scene)
}

pub fn try_login(name: Str, password: Str) -> Reply {
  anonymous().post("/login", json.object().put("name", name).put("password", password).finish())
}

pub fn log_in(name: Str) -> TestClient {
  as_user(name).with_login(try_login(name, "{name} password"))
}

pub fn created_id(reply: Reply) -> Text {
  expect reply.status() == 201
  reply.text_at("id")
}

pub fn is_conflict(reply: Reply, code: Str) -> Bool {
  reply.status() == 409 and reply.text_at("error") == code
}

pub fn add_site(office: TestClient, name: Str) -> Text {
  created_id(office.post("/sites", json.object().put("name", name).finish()))
}

// Returns the new person's id. Their password is the one that `log_in` sends.
pub fn add_person(office: TestClient, name: Str, role: Str, sites: List<Text> = []) -> Text {
  person = json.object().put("name", name).put("password", "{name} password").put("role", role)
  created_id(office.post("/people", person.put("sites", sites).finish()))
}

pub fn new_person(office: TestClient, name: Str, role: Str, sites: List<Text> = []) -> TestClient {
  _ = add_person(office, name, role, sites)
  log_in(name)
}

// The body that registers or changes a meter.
pub fn meter_json(
  serial: Str,
  utility: Str = "electricity",
  unit: Str = "kWh",
  first_day: Str = "2020-01-01",
  last_day: Text? = none,
) -> Text {
  var meter = json.object().put("serial", serial).put("utility", utility).put("unit", unit)
  meter = meter.put("first_day", first_day)
  if last_day is some(day) { meter = meter.put("last_day", day) }
  meter.finish()
}

pub fn send_meter(client: TestClient, site: Str, meter: Str) -> Reply {
  client.post("/sites/{site}/meters", meter)
}

// Adds an electricity meter that has been in service since 2020, and returns its id.
pub fn add_meter(office: TestClient, site: Str, serial: Str, unit: Str = "kWh") -> Text {
  created_id(send_meter(office, site, meter_json(serial, unit: unit)))
}

// What `send_bill` sends as a bill's scan.
pub fn scan(first_day: Str, quantity: Int) -> Text { "%PDF-1.7 {quantity} units from {first_day}" }

pub fn send_bill(
  client: TestClient,
  meter: Str,
  first_day: Str,
  last_day: Str,
  quantity: Int,
  reading: Str = "actual",
  read_to_read: Text? = none,
) -> Reply {
  query = "first_day={first_day}&last_day={last_day}&quantity={quantity}&reading={reading}"
  var path = "/meters/{meter}/bills?{query}&file_name=bill.pdf"
  if read_to_read is some(value) { path.add("&read_to_read={value}") }
  client.call_with_bytes("POST", path, scan(first_day, quantity))
}

// An office with one site, which Ann manages and which has one meter.
pub data Depot { office: TestClient, ann: TestClient, site: Text, meter: Text }

pub fn with_depot(scene: fn(Depot)) {
  with_server(() => {
    office = log_in("admin")
    site = add_site(office, "Depot")
    ann = new_person(office, "ann", "manager", [site])
    scene(Depot { office, ann, site, meter: add_meter(office, site, "E-1") })
  })
}

// Has Ann upload a bill for the meter, and returns its id.
pub fn Depot.add_bill(
  self,
  first_day: Str,
  last_day: Str,
  quantity: Int,
  reading: Str = "actual",
) -> Text {
  created_id(send_bill(@ann, @meter, first_day, last_day, quantity, reading))
}

// Closes the year, whatever gaps and overlaps it has.
pub fn close_year(client: TestClient, year: Int) -> Reply {
  client.post("/years/{year}/close", `{"accept_incomplete":true}`)
}

// Closes the year only if `manifest` is still what it would send.
pub fn close_as_read(
  client: TestClient,
  year: Int,
  manifest: Reply,
  accept_incomplete: Bool = true,
) -> Reply {
  body = json.object().put("manifest_sha256", codec.hex(sha256.sha256(manifest.bytes())))
  client.post("/years/{year}/close", body.put("accept_incomplete", accept_incomplete).finish())
}

// Restates the year, and if `draft` is given, only if that's still what it would send.
pub fn restate(
  client: TestClient,
  year: Int,
  reason: Str = "late bill",
  draft: Reply? = none,
  accept_incomplete: Bool = false,
) -> Reply {
  var body = json.object().put("reason", reason)
  if accept_incomplete { body = body.put("accept_incomplete", true) }
  if draft is some(read) {
    body = body.put("manifest_sha256", codec.hex(sha256.sha256(read.bytes())))
  }

  client.post("/years/{year}/restatements", body.finish())
}

pub fn prefer_bill(client: TestClient, id: Str, over: Str, reason: Str = "reissued") -> Reply {
  client.put("/bills/{id}/preferred-over/{over}", json.object().put("reason", reason).finish())
}

pub fn withdraw_preference(client: TestClient, id: Str, over: Str) -> Reply {
  client.delete("/bills/{id}/preferred-over/{over}")
}

pub fn mark_bill(client: TestClient, id: Str) -> Reply {
  client.post("/bills/{id}/read-to-read", "")
}

pub fn void_bill(client: TestClient, id: Str, reason: Str = "mistyped") -> Reply {
  client.post("/bills/{id}/void", json.object().put("reason", reason).finish())
}

// The `total`, `estimated`, `gap_days` and `overlap_days` of a report's first total, or at `path`.
pub fn figures(reply: Reply, path: Str = "totals.0") -> List<Int> {
  ["total", "estimated", "gap_days", "overlap_days"].map(it => reply.int_at("{path}.{it}"))
}

pub fn Depot.figures(self, year: Int) -> List<Int> {
  figures(@office.get("/years/{year}/manifest"))
}

// Has the office change the meter's days of service.
pub fn Depot.set_service(self, first_day: Str, last_day: Text? = none) -> Reply {
  @office.put("/meters/{@meter}", meter_json("E-1", first_day: first_day, last_day: last_day))
}

// Like `with_depot`, but the meter has only been in service since 2025.
pub fn with_meter_from_2025(scene: fn(Depot)) {
  with_depot(depot => {
    expect depot.set_service("2025-01-01").status() == 200
    scene(depot)
  })
}
