// The routes for bills and their scans.
import error
import format
import json { Json }
import time { Date }
import server/attachments
import server/http { Created, Reply, Request, Response, SignedIn }
import server/rules
import server/verbs { Verbs }
import ../access
import ../bill_views { BillView, view_of }
import ../names { Name }
import ../periods { Period }
import ../rows { Bill, Meter }
import ../state { author_name, database, max_bills_per_day, State }
import ../usage { Quantity, Reading, Usage }

const max_scan_bytes = 100 << 20

// This is room for a daily estimate and a daily reading.
const max_bills_per_meter_and_year = 1_000

pub const upload_route = "POST /meters/:id/bills"

pub fn add_routes(edit router: http.Router<Text>) {
  router.with(http.Options { max_body: max_scan_bytes, stream_body: true }, group => {
    group.write_stream(upload_route, upload)
  })

  router.read("GET /meters/:id/bills", list)
  router.read("GET /bills/:id", show)
  router.stream("GET /bills/:id/file", download)
  router.write("DELETE /bills/:id", delete)
}

// A query's Bool would take other spellings too.
type TrueOrFalse = Text where it == "true" or it == "false", "must be true or false"

// The request's body is the scan, so what it says comes in the query.
data NewBill is http.Query {
  first_day: Date,
  last_day: Date,
  quantity: Quantity,
  reading: Reading,
  file_name: Name,
  read_to_read: TrueOrFalse = "false",
}

// An upload with any other name in its query is refused (queries.stet).
pub const upload_names = format.names_of<NewBill, http.InQuery>()

fn NewBill.is_marked(self) -> Bool { @read_to_read == "true" }

// The bill's days of use.
fn NewBill.period(self) -> Period {
  spec last = time.epoch_day(@last_day) - if @read_to_read == "true" { 1 } else { 0 }
  claim succeeds == (time.epoch_day(@first_day) <= last)
  claim if succeeds {
    result.first == time.epoch_day(@first_day) and result.last == last
  }

  typed = Period.between(@first_day, @last_day)
    else fail error.bad_request("last_day is before first_day", code: "bad_period")

  if not @is_marked() { return typed }
  typed.without_last_day() else fail error.bad_request(
    "a read-to-read bill can't end on its first day",
    code: "bad_period",
  )
}

fn upload(caller: SignedIn<Text>, edit out: http.Stream, request: Request, id: Str, new: NewBill) {
  period = new.period()
  attachments.receive(
    request,
    rules.caller(caller),
    database.upload_folder(),
    max_scan_bytes,
    edit out,
    database,
    // This runs before the scan is read, and again in the change that saves it.
    (state, tx) => {
      meter = access.meter_to_bill(state, access.author_of(state, tx), id)
      check_last_day(new.last_day, tx.now)
      check_service(meter, period)
      check_room(state, id, period)
      meter.site
    },
    (state, tx, file) => {
      // A proof can't see that the checks above have just passed on this same state.
      check_service(access.meter_to_bill(state, access.author_of(state, tx), id), period)
      error.check(file.blob.size > 0, "the body has to be the bill's scan", code: "empty_file")
      bill = Bill {
        meter: id,
        usage: Usage { period, quantity: new.quantity },
        reading: new.reading,
        file,
        file_name: new.file_name,
        uploaded_by: author_name(tx),
        uploaded_at: tx.now,
        read_to_read: new.is_marked(),
      }

      bill_id = tx.new_id()
      state.bills.insert(bill_id, bill)
      Created(view_of(bill_id, bill, none)).respond()
    },
  )
}

// A mistyped year would otherwise hide that meter's gaps for years to come.
fn check_last_day(last_day: Date, now: Moment) {
  if last_day > periods.latest_date(now) {
    fail error.bad_request("last_day is in the future", code: "bad_period")
  }
}

fn check_service(meter: Meter, period: Period) {
  if not meter.service().contains(period) {
    fail error.conflict("the meter wasn't in service on all of those days", code: "out_of_service")
  }
}

// The limits on how many bills a meter has in a year, and for a day.
fn check_room(state: State, meter_id: Str, period: Period) {
  (first_year, last_year) = period.year_range()
  for year in first_year..=last_year {
    if state.bills.count_by(it => it.meter_and_year, (meter_id, year))
        >= max_bills_per_meter_and_year {
      fail error.conflict("a meter can have at most 1,000 bills in a year", code: "too_many_bills")
    }
  }

  if state.most_bills_on_a_day(meter_id, period) >= max_bills_per_day {
    fail error.conflict("a meter can have at most 20 bills for one day", code: "too_many_overlaps")
  }
}

type PageSize = Int where 1 <= it <= 200
data PageWanted is http.Query { from: Text = "", limit: PageSize = 50 }

data BillList { bills: List<BillView>, next: Text? }
BillList is Json { writes_null = true }

fn list(caller: SignedIn<Text>, request: Request, id: Str, wanted: PageWanted) -> BillList {
  database.read(request, state => {
    claim succeeds == access.sees_meter(state, caller, id)
    claim if fails refusal { access.tells_nothing(refusal) }
    claim if succeeds {
      every bill in result.bills { access.sees_bill(state, caller, bill.id) }
    }

    _ = access.meter(state, access.viewer_for(state, caller), id)
    rows = state.bills.all_with_key(it => it.meter, id)
    page = rows.page(wanted.from, wanted.limit, (bill_id, bill) => (bill_id, bill))
    BillList {
      bills: page.items.map(((bill_id, bill)) => view_of(bill_id, bill, state.voids.get(bill_id))),
      next: page.next,
    }
  })
}

fn show(caller: SignedIn<Text>, request: Request, id: Str) -> BillView {
  database.read(request, state => {
    claim succeeds == access.sees_bill(state, caller, id)
    claim if fails refusal { access.tells_nothing(refusal) }

    view_of(id, readable(state, caller, id), state.voids.get(id))
  })
}

fn download(caller: SignedIn<Text>, edit out: http.Stream, request: Request, id: Str) {
  // The only file that's sent is this bill's, and only to someone who may read it.
  claim before attachments.send(_, _, file, _, _, _) {
    any readable(_, reader, wanted) returned found {
      identical(reader, caller) and wanted == id and identical(file, found.file)
    }
  }

  bill = database.read(request, state => readable(state, caller, id))
  attachments.send(
    request,
    database.upload_folder(),
    bill.file,
    "application/octet-stream",
    bill.file_name,
    edit out,
  )
}

fn readable(state: State, caller: SignedIn<Text>, id: Str) -> Bill {
  claim succeeds == access.sees_bill(state, caller, id)
  claim if succeeds { identical(state.bills.row(id), some(result)) }
  claim if fails refusal { access.tells_nothing(refusal) }

  access.bill(state, access.viewer_for(state, caller), id)
}

// A cited bill is neither removed nor marked, since a version shows its bills from their rows, and
// has already taken its share of each.
pub fn check_not_cited(state: State, id: Str) {
  if state.archive.is_cited(id) {
    fail error.conflict("a closed year cites this bill", code: "cited")
  }
}

fn delete(caller: SignedIn<Text>, request: Request, id: Str) -> Response {
  database.write(request, caller, (state, tx) => {
    _ = access.bill_to_change(state, access.author_of(state, tx), id)
    check_not_cited(state, id)
    state.bills.remove(id)
    _ = state.preferences.remove_range(:under(id))
    for ids in state.preferences.all_with_key(it => it.over, id).keys() {
      state.preferences.remove(ids)
    }

    http.empty(204)
  })
}
