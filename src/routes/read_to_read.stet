// The route that marks an uploaded bill as running from reading to reading.
import error
import json { Json }
import time
import server/http { Body, Later, Request, Response, SignedIn }
import server/verbs { Verbs }
import ../access
import ../bill_views { BillView }
import ../rows { Bill }
import ../state { database, State }
import ../usage { Usage }
import ./bills

pub fn add_routes(edit router: http.Router<Text>) {
  router.write("POST /bills/:id/read-to-read", mark)
}

data NoFields is Json {}

fn mark(
  caller: SignedIn<Text>,
  request: Request,
  id: Str,
  body: Body,
  fields: Later<NoFields>,
) -> Response {
  if not body.bytes.is_empty() { _ = fields.read() }  // This fails unless it's `{}`.
  database.write(request, caller, (state, tx) => {
    _ = access.bill_to_change(state, access.author_of(state, tx), id)
    bill = mark_stored(edit state, id)
    http.json_of(200, bill_views.view_of(id, bill, state.voids.get(id)))
  })
}

// Returns the bill as it now stands.
fn mark_stored(edit state: State, id: Str) -> Bill {
  claim succeeds
    == ((old state).bills.row(id) is some(was)
      and (was.read_to_read
        or (was.usage.period.days() > 1 and not (old state).archive.is_cited(id))))
  claim if succeeds and (old state).bills.row(id) is some(was) {
    identical(state.bills.row(id), some(result))
      and if was.read_to_read { identical(result, was) } else { result.is_marking_of(was) }
  }

  // Nothing else changes, not even the bill's preferences.
  claim state.bills.differs_only_at(old state.bills, id)
  claim identical(state, State { ..old state, bills: state.bills })
  claim if fails { identical(state, old state) }

  bill = error.found(state.bills.get(id))
  if bill.read_to_read { return bill }
  period = bill.usage.period.without_last_day()
    else fail error.conflict("a read-to-read bill can't end on its first day", code: "bad_period")

  bills.check_not_cited(state, id)
  if not state.is_in_service(bill) {
    panic("only a voided bill, which is cited, is out of service")
  }

  marked = Bill { ..bill, usage: Usage { ..bill.usage, period }, read_to_read: true }
  state.bills.put(id, marked)
  marked
}

// This is the only edit that the store allows. It shows as the mark and the shares, and nothing
// else.
pub proof fn marking_keeps_what_is_shown(id: Str, unmarked: Bill, marked: Bill) {
  require marked.is_marking_of(unmarked)

  spec was = bill_views.view_of(id, unmarked, none)
  spec now = bill_views.view_of(id, marked, none)
  claim was.read_to_read is none and now.read_to_read == true
  claim BillView { ..now, read_to_read: none, shares: was.shares } == was
  claim marked.file == unmarked.file
}

// Reports, shares and limits take a bill's days and quantity from its `usage` alone.
pub proof fn a_marked_bill_counts_as_one_that_ends_a_day_earlier(id: Str, one: Bill, other: Bill) {
  spec marked = bill_views.view_of(id, one, none)
  spec unmarked = bill_views.view_of(id, other, none)
  claim if marked.read_to_read == true
      and unmarked.read_to_read is none
      and marked.quantity == unmarked.quantity
      and marked.first_day == unmarked.first_day
      and time.epoch_day(marked.last_day) == time.epoch_day(unmarked.last_day) + 1 {
    one.usage == other.usage and marked.shares == unmarked.shares
  }
}
