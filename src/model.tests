// Runs generated actions on the real server and on a plain model, and compares the manifests that
// are sent. That covers what the proofs leave out, which is reading requests and writing JSON. The
// model goes by NOTES.md, a day at a time, and calls none of the program's code.
import json
import time { Date }
import server/scenarios { Reply, TestClient, kill, start }
import ./scenes {
  add_site, created_id, figures, log_in, mark_bill, meter_json, prefer_bill, restate, scan,
  send_bill, send_meter, void_bill, with_server, withdraw_preference,
}

with scenarios

// Every meter is in service for these six days, of which the first three are in 2025.
type Day = Int where 0 <= it <= 5

fn date_of(day: Int) -> Text {
  "{Date { year: 2025, month: 12, day: 29 }.plus_days(day) else panic("that's far from 2025")}"
}

table Year | number: Int | first: Int | last: Int {
  earlier  | 2025        | 0          | 2
  later    | 2026        | 3          | 5
}

// Each is the only meter at its site, and they're in one total.
type Meter = depot | lab
type Reading = actual | estimated
type Quantity = Int where 0 <= it <= 1_000

// The two ends are days of use, so a marked upload is sent with the day after the later one.
data Upload {
  meter: Meter,
  one_end: Day,
  other_end: Day,
  quantity: Quantity,
  reading: Reading,
  is_marked: Bool = false,
}

// A bill is picked by its place among those that are stored, going round if there are fewer.
type Pick = Int where 0 <= it <= 5

type Action =
  | remove(Pick)
  | upload(Upload)
  | mark(Pick)
  | prefer(Pick, Pick)
  | withdraw(Pick)
  | void(Pick)
  | close(Year, accept_incomplete: Bool)
  | restate(Year, accept_incomplete: Bool)
  | crash

// `last` is the last day of use, and `typed_last` is the one that was sent.
data Bill {
  id: Text,
  meter: Meter,
  first: Int,
  last: Int,
  typed_last: Int,
  quantity: Int,
  reading: Reading,
}

fn Bill.is_marked(self) -> Bool { @last != @typed_last }

fn Bill.is_in(self, year: Year) -> Bool { @first <= year.last and year.first <= @last }

fn Bill.units_on(self, day: Int) -> Int { @used_in(day - @first + 1) - @used_in(day - @first) }

fn Bill.used_in(self, days: Int) -> Int {
  @quantity.mul_div(days, @last - @first + 1, :half_up) else panic("it's at most the quantity")
}

data Books {
  bills: List<Bill> = [],                // in order of upload
  preferences: List<(Text, Text)> = [],  // the ids of a bill and the one that it's preferred over
  voided: List<Bill> = [],
}

fn Books.standing(self) -> List<Bill> { @bills.filter(bill => not @voided.has(bill)) }

fn Books.covering(self, meter: Meter, day: Int) -> List<Bill> {
  @standing().filter(bill => bill.meter == meter and bill.first <= day <= bill.last)
}

fn Books.counted(self, meter: Meter, day: Int) -> Bill? {
  covering = @covering(meter, day)
  actual = covering.filter(bill => bill.reading is :actual)
  rivals = if actual.is_empty() { covering } else { actual }
  rivals.first_where(
    bill => rivals.all(other => other == bill or @preferences.has((bill.id, other.id)))
  )
}

fn Books.is_complete(self, year: Year) -> Bool {
  Meter.all.all(meter => days_of(year).all(day => @counted(meter, day) is not none))
}

fn Books.counted_of(self, bill: Bill, year: Year) -> Int {
  days_of(year).filter(day => @counted(bill.meter, day) == bill).sum(day => bill.units_on(day))
}

// The year's `total`, `estimated`, `gap_days` and `overlap_days`.
fn Books.figures(self, year: Year) -> List<Int> {
  days = Meter.all.flat_map(meter => days_of(year).map(day => (meter, day)))
  unsettled = days.filter(((meter, day)) => @counted(meter, day) is none)
  gaps = unsettled.count(((meter, day)) => @covering(meter, day).is_empty())
  estimates = @bills.filter(bill => bill.reading is :estimated)
  [
    @bills.sum(bill => @counted_of(bill, year)),
    estimates.sum(bill => @counted_of(bill, year)),
    gaps,
    unsettled.size - gaps,
  ]
}

fn days_of(year: Year) -> List<Int> {
  List.filled_by(year.last - year.first + 1, i => year.first + i)
}

// A closed year keeps the books as they were, and as they were when it was last restated. Each of
// its versions keeps the manifest that was first sent for it.
type Model {
  office: TestClient,
  meters: List<Text>,
  books: Books = Books {},
  closed: Map<Year, Books> = Map(),
  latest: Map<Year, Books> = Map(),
  manifests: Map<Year, List<Text>> = Map(),
}

fn Model.is_cited(self, bill: Bill) -> Bool {
  @latest.any((year, books) => books.bills.has(bill) and bill.is_in(year))
}

fn Model.pick(self, place: Pick) -> Bill? {
  if @books.bills.is_empty() { none } else { @books.bills[place % @books.bills.size] }
}

fn Model.act(edit self, action: Action) {
  match action {
    :upload(Upload { meter, one_end, other_end, quantity, reading, is_marked }) => {
      (first, last) = (min(one_end, other_end), max(one_end, other_end))
      typed_last = if is_marked { last + 1 } else { last }
      reply = send_bill(
        @office,
        @meters[Int(meter)],
        date_of(first),
        date_of(typed_last),
        quantity,
        reading.name,
        "{is_marked}",
      )
      id = created_id(reply)
      @books.bills.push(Bill { id, meter, first, last, typed_last, quantity, reading })
    }
    :mark(place) => @mark(@pick(place) else return)
    :remove(place) => {
      bill = @pick(place) else return
      is_cited = @is_cited(bill)
      expect @office.delete("/bills/{bill.id}").status() == if is_cited { 409 } else { 204 }
      if is_cited { return }
      @books.bills.retain(other => other != bill)
      @books.preferences.retain(((chosen, rejected)) => chosen != bill.id and rejected != bill.id)
    }
    :prefer(place, other_place) => {
      bill = @pick(place) else return
      other = @pick(other_place) else return
      is_clash = bill != other
        and (bill.meter, bill.reading) == (other.meter, other.reading)
        and max(bill.first, other.first) <= min(bill.last, other.last)
      reply = prefer_bill(@office, bill.id, other.id)
      if @books.voided.has(bill) or @books.voided.has(other) {
        expect reply.status() == 409 and reply.text_at("error") == "voided"
        return
      }

      expect reply.status() == if is_clash { 200 } else { 409 }
      if not is_clash { return }
      @books.preferences.retain(ids => ids != (other.id, bill.id))
      @books.preferences.push_unique((bill.id, other.id))
    }
    :withdraw(place) => {
      if @books.preferences.is_empty() { return }
      (chosen, rejected) = @books.preferences.remove(place % @books.preferences.size)
      expect withdraw_preference(@office, chosen, rejected).status() == 204
    }
    :void(place) => {
      bill = @pick(place) else return
      may_void = @is_cited(bill) and not @books.voided.has(bill)
      expect void_bill(@office, bill.id).status() == if may_void { 200 } else { 409 }
      if may_void { @books.voided.push(bill) }
    }
    :close(year, accept_incomplete) => {
      may_close = not @closed.has(year) and (accept_incomplete or @books.is_complete(year))
      body = json.object().put("accept_incomplete", accept_incomplete).finish()
      expect @office.post("/years/{year.number}/close", body).status()
        == if may_close { 200 } else { 409 }
      if not may_close { return }
      @closed[year] = @books
      @latest[year] = @books
      @manifests[year] = [@office.get(path_of(year, 0)).body]
    }
    :restate(year, accept_incomplete) => @restate(year, accept_incomplete)
    :crash => {
      kill()
      start([])
    }
  }
}

fn Model.mark(edit self, bill: Bill) {
  reply = mark_bill(@office, bill.id)
  if bill.first == bill.typed_last {
    expect reply.status() == 409 and reply.text_at("error") == "bad_period"
  } else if @is_cited(bill) and not bill.is_marked() {
    expect reply.status() == 409 and reply.text_at("error") == "cited"
  } else {
    expect reply.status() == 200
    for edit it in @books.bills {
      if it.id == bill.id { it.last = it.typed_last - 1 }
    }
  }
}

fn path_of(year: Year, version: Int) -> Text {
  if version == 0 { return "/years/{year.number}/manifest" }
  "/years/{year.number}/restatements/{version}"
}

// `check_year` has compared the draft with the books, so this can go by the draft.
fn Model.restate(edit self, year: Year, accept_incomplete: Bool) {
  draft = @office.get("/years/{year.number}/restatements/draft")
  reply = restate(@office, year.number, "x", draft, accept_incomplete)
  number = @manifests.get(year)?.size else 0
  refusal: Text? = if number == 0 {
    "not_closed"
  } else if number > 10 {
    "too_many_restatements"
  } else if draft.json_at("sites") == @office.get(path_of(year, number - 1)).json_at("sites") {
    "unchanged"
  } else if not accept_incomplete and not @books.is_complete(year) {
    "incomplete"
  } else {
    none
  }

  if refusal is some(code) {
    expect reply.status() == 409 and reply.text_at("error") == code
    return
  }

  expect reply.status() == 201 and reply.int_at("number") == number
  @latest[year] = @books
  filled_in = draft.body.replace(`"restated":null`, `"restated":` + reply.json_at("restated"))
  @manifests.get_or_insert(year, []).push(filled_in)
}

fn items_at(reply: Reply, path: Str) -> List<Text> {
  List.filled_by(reply.int_at("{path}.size"), i => "{path}.{i}")
}

// Each day of the findings at `path`, as a date.
fn dates_at(manifest: Reply, path: Str) -> List<Text> {
  dates = List.filled_by(6, day => date_of(day))
  items_at(manifest, path).flat_map(it => {
    dates.filter(
      date => manifest.text_at("{it}.first_day") <= date <= manifest.text_at("{it}.last_day")
    )
  })
}

// Returns the site's total.
fn check_site(manifest: Reply, books: Books, year: Year, meter: Meter) -> Int {
  site = "sites.{Int(meter)}"
  unsettled = days_of(year).filter(day => books.counted(meter, day) is none)
  gaps = unsettled.filter(day => books.covering(meter, day).is_empty())
  overlaps = unsettled.filter(day => not gaps.has(day))
  expect dates_at(manifest, "{site}.gaps") == gaps.map(day => date_of(day))
  expect dates_at(manifest, "{site}.overlaps") == overlaps.map(day => date_of(day))

  bills = books.standing().filter(bill => bill.meter == meter and bill.is_in(year))
  lines = bills.map(bill => {
    var parts = [0, 0, 0]
    for day in max(bill.first, year.first)..=min(bill.last, year.last) {
      part = if books.counted(meter, day) is some(counted) {
        if counted == bill { 0 } else { 1 }
      } else {
        2
      }

      parts[part] += bill.units_on(day)
    }

    (bill.id, parts[0], parts[1], parts[2])
  })

  sent = items_at(manifest, "{site}.meters.0.bills").map(
    it => (
      manifest.text_at("{it}.id"),
      manifest.int_at("{it}.counted"),
      manifest.int_at("{it}.superseded"),
      manifest.int_at("{it}.disputed"),
    )
  )

  expect sent.sorted() == lines.sorted()
  total = lines.sum(line => line.1)
  expect manifest.int_at("{site}.totals.0.total") == total
  total
}

// A voided bill is named under `voided`, with its share, and nowhere else.
fn check_voided(manifest: Reply, books: Books, year: Year, meter: Meter) {
  site = "sites.{Int(meter)}"
  expect books.voided.all(bill => not manifest.json_at("{site}.meters").contains(bill.id))

  voided = books.bills.filter(it => books.voided.has(it) and it.meter == meter and it.is_in(year))
  if voided.is_empty() {
    expect not manifest.json_at(site).contains("void")
    return
  }

  sent = items_at(manifest, "{site}.voided")
  expect sent.map(it => manifest.text_at("{it}.id")) == voided.map(bill => bill.id)
  for at, bill in voided {
    days = days_of(year).filter(day => bill.first <= day <= bill.last)
    expect manifest.int_at("{sent[at]}.share") == days.sum(day => bill.units_on(day))
  }
}

// The two meters are in one total, so there's at most one change.
fn check_changes(draft: Reply, before: Books, after: Books, year: Year) {
  bills = after.bills.map(it => (it.id, before.counted_of(it, year), after.counted_of(it, year)))
  changed = bills.filter(bill => bill.1 != bill.2)
  is_same = changed.is_empty() and before.figures(year) == after.figures(year)
  expect draft.int_at("changes.size") == if is_same { 0 } else { 1 }
  if is_same { return }

  expect figures(draft, "changes.0.before") == before.figures(year)
  expect figures(draft, "changes.0.after") == after.figures(year)
  sent = items_at(draft, "changes.0.bills")
    .map(it => (draft.text_at("{it}.id"), draft.int_at("{it}.before"), draft.int_at("{it}.after")))

  expect sent == changed
}

fn check_manifest(manifest: Reply, books: Books, year: Year) {
  total = Meter.all.map(meter => check_site(manifest, books, year, meter)).sum()
  expect manifest.int_at("totals.0.total") == total
  for meter in Meter.all { check_voided(manifest, books, year, meter) }
}

fn Model.check_year(self, year: Year) {
  check_manifest(@office.get(path_of(year, 0)), @closed.get(year) else @books, year)
  latest = @latest.get(year) else @books
  if @manifests.get(year) is some(versions) {
    for number, first_sent in versions {
      expect @office.get(path_of(year, number)).body == first_sent
    }

    draft = @office.get("/years/{year.number}/restatements/draft")
    check_manifest(draft, @books, year)
    check_changes(draft, latest, @books, year)
  }

  late = @books.standing().filter(bill => bill.is_in(year) and not latest.bills.has(bill))
  reply = @office.get("/years/{year.number}/late-bills")
  sent = items_at(reply, "bills").map(it => reply.text_at("{it}.id"))
  expect sent.sorted() == late.map(bill => bill.id).sorted()
}

fn play(actions: [Action]) {
  with_server(() => {
    office = log_in("admin")
    meters = Meter.all.map(meter => {
      details = meter_json(meter.name, "gas", "kWh", date_of(0), date_of(5))
      created_id(send_meter(office, add_site(office, meter.name), details))
    })

    var model = Model { office, meters }
    for action in actions {
      model.act(action)
      for year in Year.all { model.check_year(year) }
    }

    for bill in model.books.bills {
      shown = office.get("/bills/{bill.id}")
      expect shown.text_at("first_day") == date_of(bill.first)
      expect shown.text_at("last_day") == date_of(bill.typed_last)
      expect shown.int_at("quantity") == bill.quantity
      expect shown.contains("read_to_read") == bill.is_marked()
      expect office.get("/bills/{bill.id}/file").body == scan(date_of(bill.first), bill.quantity)
    }
  })
}

// Starting with some bills gives the other actions something to work on.
type Uploads = List<Upload> where 2 <= it.size <= 6
type Actions = List<Action> where it.size <= 12

test "the server agrees with a plain model" (uploads: Uploads, actions: Actions) {
  set_time_limit(5m)
  play(uploads.map(upload => Action.upload(upload)) + actions)
}

// Generated actions seldom void a bill by themselves, since a closed year has to cite it first.
test "the server agrees with the model once a bill is voided" (
  uploads: Uploads,
  preferred: (Pick, Pick),
  closed: Year,
  voided: Pick,
  actions: Actions,
) {
  set_time_limit(5m)
  voiding: List<Action> = [
    :prefer(preferred.0, preferred.1),
    :close(closed, accept_incomplete: true),
    :void(voided),
  ]
  play(uploads.map(upload => Action.upload(upload)) + voiding + actions)
}

// They seldom restate a year either, since it has to have been closed and then changed.
test "the server agrees with the model as a year is restated twice" (
  uploads: Uploads,
  late: Uploads,
  year: Year,
  preferred: (Pick, Pick),
  voided: Pick,
  actions: Actions,
) {
  set_time_limit(5m)
  closing: List<Action> = [:close(year, accept_incomplete: true)]
  restating: List<Action> = [
    :restate(year, accept_incomplete: true),
    :prefer(preferred.0, preferred.1),
    :void(voided),
    :restate(year, accept_incomplete: true),
  ]
  play(
    uploads.map(it => Action.upload(it))
      + closing
      + late.map(it => Action.upload(it))
      + restating
      + actions
  )
}

// Marking matters most to a bill that has a preference, and to one that a closed year may cite.
test "the server agrees with the model as bills are marked before and after a year closes" (
  uploads: Uploads,
  preferred: (Pick, Pick),
  marked: (Pick, Pick),
  closed: Year,
  actions: Actions,
) {
  set_time_limit(5m)
  marking: List<Action> = [
    :prefer(preferred.0, preferred.1),
    :mark(marked.0),
    :close(closed, accept_incomplete: true),
    :mark(marked.1),
  ]
  play(uploads.map(upload => Action.upload(upload)) + marking + actions)
}

fn whole_span(meter: Meter, quantity: Quantity) -> Action {
  :upload(Upload { meter, one_end: 0, other_end: 5, quantity, reading: :actual })
}

// Generated actions seldom leave a year complete.
test "a year closes unforced once its overlap is resolved, and keeps that decision" {
  play([
    whole_span(:depot, 7),
    whole_span(:depot, 61),
    whole_span(:lab, 500),
    :close(:earlier, accept_incomplete: false),
    :prefer(1, 0),
    :close(:earlier, accept_incomplete: false),
    :prefer(0, 1),
    :withdraw(0),
    :close(:later, accept_incomplete: false),
    :remove(0),
  ])
}
