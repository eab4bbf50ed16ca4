// Starts the built server and calls it, for the scripts in test/ and slow/.
import codec
import exec
import io
import json { Json }
import settings
import sha256
import tasks
import time
import web

data Login is Json { name: Text, password: Text }
data Session is Json { token: Text }
data Row is Json { id: Text }

const longest_reason = "x".repeat(2_000)

// Gives the server one of the data folders in old_data/.
pub fn restore(files: [(Str, [u8])]) {
  io.make_folders("data/blobs")
  folder: Path = "data"
  for (name, bytes) in files {
    io.save(folder.inside(name) else panic("it's a file's name"), bytes)
  }
}

// Starts the server, and waits until it says that it's ready.
pub fn start(admin_name: Setting = "admin") -> exec.Child {
  program = settings.program("PROGRAM") else panic("PROGRAM isn't set")
  options = exec.Start {
    output: :pipe,
    error: :inherit,
    overrides: exec.any_environment(),
    settings: [
      exec.EnvVar { name: "ADMIN_NAME", value: admin_name },
      exec.EnvVar { name: "ADMIN_PASSWORD", value: "a long password" },
    ],
  }

  :started(server) = exec.start(program, options) else panic("the server didn't start")
  if Exec.stream(server, :output)?.next() is none { panic("the server didn't start") }
  server
}

pub fn stop(take server: exec.Child) {
  if exec.stop(server, :term, 30s) is not :exited(0) { panic("the server didn't stop cleanly") }
}

pub type Office { api: web.Client }

pub fn log_in(name: Str = "admin") -> Office {
  url = settings.url("URL") else panic("URL isn't set")
  var api = web.Client { site: web.site(url), timeout: 120s }
  login = Login { name, password: "a long password" }
  api.auth =
    web.bearer_from_secret(copy api.post_json<Session>("/login", json.encode(login)).token, url)
  Office { api }
}

pub fn check(holds: Bool, what: Literal) {
  if not holds { panic("it's not true that {what}") }
}

// Returns the reply's status, and its code if it's an error, as in "409 cited".
pub fn Office.answer(self, method: Literal, path: Url, body: Str = "") -> Text {
  outcome(@send(method, path, body))
}

fn outcome(reply: web.Response) -> Text {
  if reply.status < 400 { return "{reply.status}" }
  "{reply.status} {json.parse(reply.body).at("error").text()}"
}

// An upload takes a body of any type.
fn Office.send(self, method: Literal, path: Url, body: [u8]) -> web.Response {
  request = web.Request { method, body: :bytes("application/json", body) }
  :response(reply) = @api.send(path, request) else panic("no reply came")
  reply
}

// For a write that has to be accepted, with this status. Returns the reply's body.
fn Office.write(self, method: Literal, path: Url, body: [u8], status: u16) -> List<u8> {
  reply = @send(method, path, body)
  if reply.status != status { panic("a write got {outcome(reply)}, and not {status}") }
  reply.body
}

fn Office.create(self, path: Url, body: [u8]) -> Text {
  json.decode<Row>(@write("POST", path, body, 201)).id
}

// The id of the account that was added in this place, from 0.
pub fn Office.person(self, at: Int) -> Text {
  people = json.parse(@read("/people"))
  people.at("people").item(at).at("id").text()
}

pub fn Office.add_site(self, number: Int) -> Text {
  @create("/sites", json.object().put("name", "Site {number}").finish())
}

// The body that registers or changes an electricity meter.
pub fn meter_json(serial: Str, first_day: Str = "2020-01-01", last_day: Text? = none) -> Text {
  meter = json.object().put("serial", serial).put("utility", "electricity").put("unit", "kWh")
  meter.put("first_day", first_day).put("last_day", last_day).finish()
}

pub fn Office.add_meter(self, site: Str, number: Int) -> Text {
  @create("/sites/{site}/meters", meter_json("E-{number}"))
}

pub fn upload_path(
  meter: Str,
  first_day: time.Date,
  last_day: time.Date,
  quantity: Int,
  read_to_read: Bool = false,
  reading: Str = "actual",
) -> Url {
  "/meters/{meter}/bills?first_day={first_day}&last_day={last_day}&quantity={quantity}&reading={reading}&file_name=bill.pdf&read_to_read={read_to_read}"
}

pub fn Office.add_bill(
  self,
  meter: Str,
  first_day: time.Date,
  last_day: time.Date,
  quantity: Int,
  scan: [u8],
  read_to_read: Bool = false,
  reading: Str = "actual",
) -> Text {
  @create(upload_path(meter, first_day, last_day, quantity, read_to_read, reading), scan)
}

// Gives the meter 1,000 six-day bills, each preferred to the 15 before it with the longest reason.
// Its report is then about 32 MB.
pub fn Office.pile(self, meter: Str) {
  ids = tasks.map_index(1_000, max_tasks: 32, i => {
    @add_bill(meter, day_of_2025(i / 3), day_of_2025(i / 3 + 5), 600, "scan {i}")
  })

  why = json.object().put("reason", longest_reason).finish()
  _ = tasks.map_index(1_000, max_tasks: 64, i => {
    for other in ids[max(i - 15, 0)..i] {
      _ = @write("PUT", "/bills/{ids[i]}/preferred-over/{other}", why, 200)
    }
  })
}

pub fn Office.remove_bill(self, id: Str) { _ = @write("DELETE", "/bills/{id}", "", 204) }

pub fn Office.mark_bill(self, id: Str) { _ = @write("POST", "/bills/{id}/read-to-read", "", 200) }

pub fn Office.void_bill(self, id: Str) {
  _ = @write("POST", "/bills/{id}/void", json.object().put("reason", longest_reason).finish(), 200)
}

pub fn checksum(sent: [u8]) -> Text { codec.hex(sha256.sha256(sent)) }

// `draft` is the year's manifest, as it was just read.
pub fn Office.close(self, year: Int, draft: [u8]) {
  body = json.object().put("accept_incomplete", true).put("manifest_sha256", checksum(draft))
  _ = @write("POST", "/years/{year}/close", body.finish(), 200)
}

pub fn Office.read(self, path: Url) -> List<u8> {
  @api.request(path, web.Request { max_body: 1 << 30 }).body
}

pub fn Office.manifest(self, year: Int) -> List<u8> { @read("/years/{year}/manifest") }

// The body that restates a year. `draft` is the year's draft, as it was just read.
pub fn restating_json(draft: [u8]) -> Text {
  body = json.object().put("accept_incomplete", true).put("manifest_sha256", checksum(draft))
  body.put("reason", longest_reason).finish()
}

pub fn Office.restate(self, year: Int, draft: [u8]) {
  _ = @write("POST", "/years/{year}/restatements", restating_json(draft), 201)
}

// `version` is a restatement's number, or "draft".
pub fn Office.restatement(self, year: Int, version: Str) -> List<u8> {
  @read("/years/{year}/restatements/{version}")
}

// How many restatements the first closed year has.
pub fn Office.restatement_count(self) -> Int {
  years = json.parse(@read("/years"))
  years.at("years").item(0).at("restatements").int()
}

pub fn Office.download(self, bill: Str) -> List<u8> { @read("/bills/{bill}/file") }

// One figure of a manifest's first total.
pub fn figure(manifest: [u8], name: Str) -> Int {
  json.parse(manifest).at("totals").item(0).at(name).int()
}

// All of a manifest from its `sites` on.
pub fn sites_of(manifest: [u8]) -> [u8] {
  manifest.cut_bytes(`"sites":`).1 else panic("a manifest has sites")
}

// How many bills a restatement's first change lists, and the sum of their differences.
pub fn changed_bills(manifest: [u8]) -> (Int, Int) {
  var count = 0, difference = 0
  parsed = json.parse(manifest)
  for bill in parsed.at("changes").item(0).at("bills").items() {
    count += 1
    difference += bill.at("after").int() - bill.at("before").int()
  }

  (count, difference)
}

pub fn day_of_2025(offset: Int) -> time.Date {
  time.Date { year: 2025, month: 1, day: 1 }.plus_days(offset) else panic("that's far from 2025")
}
