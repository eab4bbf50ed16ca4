// Starts the built server and calls it, for the scripts in test/ and slow/.
import codec
import exec
import io
import json { Json }
import settings
import sha256
import tasks
import time
import web

data Login is Json { name: Text, password: Text }
data Session is Json { token: Text }
data Row is Json { id: Text }

// Gives the server the data folder that an earlier release wrote.
pub fn restore(files: [(Str, [u8])]) {
  io.make_folders("data/blobs")
  folder: Path = "data"
  for (name, bytes) in files {
    io.save(folder.inside(name) else panic("it's a file's name"), bytes)
  }
}

// Starts the server, and waits until it says that it's ready.
pub fn start(admin_name: Setting = "admin") -> exec.Child {
  program = settings.program("PROGRAM") else panic("PROGRAM isn't set")
  options = exec.Start {
    output: :pipe,
    error: :inherit,
    overrides: exec.any_environment(),
    settings: [
      exec.EnvVar { name: "ADMIN_NAME", value: admin_name },
      exec.EnvVar { name: "ADMIN_PASSWORD", value: "a long password" },
    ],
  }

  :started(server) = exec.start(program, options) else panic("the server didn't start")
  if Exec.stream(server, :output)?.next() is none { panic("the server didn't start") }
  server
}

pub fn stop(take server: exec.Child) {
  if exec.stop(server, :term, 30s) is not :exited(0) { panic("the server didn't stop cleanly") }
}

pub type Office { api: web.Client }

pub fn log_in(name: Str = "admin") -> Office {
  url = settings.url("URL") else panic("URL isn't set")
  var api = web.Client { site: web.site(url), timeout: 120s }
  login = Login { name, password: "a long password" }
  api.auth =
    web.bearer_from_secret(copy api.post_json<Session>("/login", json.encode(login)).token, url)
  Office { api }
}

pub data Refused { status: u16, code: Text }

pub fn check(holds: Bool, what: Literal) {
  if not holds { panic("it's not true that {what}") }
}

pub fn is_refused<T: Owned, E>(code: Str, create: fn() -> T fails Refused | E) -> Bool fails E {
  _ = create() catch Refused(refused) { return refused == Refused { status: 409, code } }
  false
}

fn Office.create(self, path: Url, body: web.Body) -> Text {
  json.decode<Row>(@post_for(201, path, body)).id
}

// Returns the reply's body if it has this status.
fn Office.post_for(self, status: u16, path: Url, body: web.Body) -> List<u8> {
  :response(reply) =
    @api.send(path, web.Request { method: "POST", body }) else panic("no reply came")
  if reply.status != status {
    fail Refused { status: reply.status, code: json.parse(reply.body).at("error").text() }
  }

  reply.body
}

// Returns the reply's status, and its code if it's an error, as in "409 cited".
pub fn Office.answer(self, method: Literal, path: Url, body: Str = "") -> Text {
  request = web.Request { method, body: :bytes("application/json", body) }
  :response(reply) = @api.send(path, request) else panic("no reply came")
  if reply.status < 400 { return "{reply.status}" }
  "{reply.status} {json.parse(reply.body).at("error").text()}"
}

// The id of the account that was added in this place, from 0.
pub fn Office.person(self, at: Int) -> Text {
  people = json.parse(@read("/people"))
  people.at("people").item(at).at("id").text()
}

pub fn Office.add_site(self, number: Int) -> Text {
  @create("/sites", :bytes("application/json", json.object().put("name", "Site {number}").finish()))
}

pub fn Office.add_meter(self, site: Str, number: Int) -> Text {
  meter = json.object().put("serial", "E-{number}").put("utility", "electricity").put("unit", "kWh")
  @create(
    "/sites/{site}/meters",
    :bytes("application/json", meter.put("first_day", "2020-01-01").finish()),
  )
}

pub fn Office.add_bill(
  self,
  meter: Str,
  first_day: time.Date,
  last_day: time.Date,
  quantity: Int,
  scan: [u8],
  read_to_read: Bool = false,
  reading: Str = "actual",
) -> Text {
  @create(
    "/meters/{meter}/bills?first_day={first_day}&last_day={last_day}&quantity={quantity}&reading={reading}&file_name=bill.pdf&read_to_read={read_to_read}",
    :bytes("application/pdf", scan),
  )
}

// Gives the meter 1,000 six-day bills, each preferred to the 15 before it with the longest reason.
// Its report is then about 32 MB.
pub fn Office.pile(self, meter: Str) {
  ids = tasks.map_index(1_000, max_tasks: 32, i => {
    @add_bill(meter, day_of_2025(i / 3), day_of_2025(i / 3 + 5), 600, "scan {i}")
  })

  longest = json.object().put("reason", "x".repeat(2_000)).finish()
  _ = tasks.map_index(1_000, max_tasks: 64, i => {
    for other in ids[max(i - 15, 0)..i] {
      check(
        @answer("PUT", "/bills/{ids[i]}/preferred-over/{other}", longest) == "200",
        "it's piled",
      )
    }
  })
}

pub fn Office.remove_bill(self, id: Str) {
  _ = @api.request("/bills/{id}", web.Request { method: "DELETE" })
}

pub fn Office.mark_bill(self, id: Str) { _ = @post_for(200, "/bills/{id}/read-to-read", :empty) }

pub fn Office.void_bill(self, id: Str) {
  longest = json.object().put("reason", "x".repeat(2_000))
  _ = @api.post("/bills/{id}/void", :bytes("application/json", longest.finish()))
}

// `draft` is the year's manifest, as it was just read.
pub fn Office.close(self, year: Int, draft: [u8]) {
  checksum = codec.hex(sha256.sha256(draft))
  body = json.object().put("accept_incomplete", true).put("manifest_sha256", checksum)
  _ = @api.post("/years/{year}/close", :bytes("application/json", body.finish()))
}

pub fn Office.read(self, path: Url) -> List<u8> {
  @api.request(path, web.Request { max_body: 1 << 30 }).body
}

pub fn Office.manifest(self, year: Int) -> List<u8> { @read("/years/{year}/manifest") }

// `draft` is the year's draft, as it was just read.
pub fn Office.restate(self, year: Int, draft: [u8]) {
  checksum = codec.hex(sha256.sha256(draft))
  body = json.object().put("accept_incomplete", true).put("manifest_sha256", checksum)
  longest = body.put("reason", "x".repeat(2_000))
  _ = @post_for(201, "/years/{year}/restatements", :bytes("application/json", longest.finish()))
}

// `version` is a restatement's number, or "draft".
pub fn Office.restatement(self, year: Int, version: Str) -> List<u8> {
  @read("/years/{year}/restatements/{version}")
}

// How many restatements the first closed year has.
pub fn Office.restatement_count(self) -> Int {
  years = json.parse(@api.request("/years", web.Request {}).body)
  years.at("years").item(0).at("restatements").int()
}

pub fn Office.download(self, bill: Str) -> List<u8> { @read("/bills/{bill}/file") }

// One figure of a manifest's first total.
pub fn figure(manifest: [u8], name: Str) -> Int {
  json.parse(manifest).at("totals").item(0).at(name).int()
}

// All of a manifest from its `sites` on.
pub fn sites_of(manifest: [u8]) -> [u8] {
  manifest.cut_bytes(`"sites":`).1 else panic("a manifest has sites")
}

// How many bills a restatement's first change lists, and the sum of their differences.
pub fn changed_bills(manifest: [u8]) -> (Int, Int) {
  var count = 0, difference = 0
  parsed = json.parse(manifest)
  for bill in parsed.at("changes").item(0).at("bills").items() {
    count += 1
    difference += bill.at("after").int() - bill.at("before").int()
  }

  (count, difference)
}

pub fn day_of_2025(offset: Int) -> time.Date {
  time.Date { year: 2025, month: 1, day: 1 }.plus_days(offset) else panic("that's far from 2025")
}
