// The route that marks an uploaded bill as running from reading to reading.
import error
import server/http { Request, Response, SignedIn }
import server/verbs { Verbs }
import ./access
import ./bills
import ./state { Bill, database, State }
import ./usage { Usage }

pub fn add_routes(edit router: http.Router<Text>) {
  // This searches every closed year for the bill.
  router.with(http.Options { cpu: 10s }, group => group.write("POST /bills/:id/read-to-read", mark))
}

fn mark(caller: SignedIn<Text>, request: Request, id: Str) -> Response {
  database.write(request, caller, (state, tx) => {
    _ = access.bill_to_change(state, access.author_of(state, tx), id)
    bill = mark_stored(edit state, id)
    http.json_of(200, bills.view_of(id, bill, state.voids.get(id)))
  })
}

// Returns the bill as it now stands.
fn mark_stored(edit state: State, id: Str) -> Bill {
  bill = error.found(state.bills.get(id))
  if bill.read_to_read { return bill }
  period = bill.usage.period.without_last_day()
    else fail error.conflict("a read-to-read bill can't end on its first day", code: "bad_period")

  // A version shows its bills from their rows, and has already taken its share of each.
  if state.is_cited(id) {
    fail error.conflict("a closed year cites this bill", code: "cited")
  }

  marked = Bill { ..bill, usage: Usage { ..bill.usage, period }, read_to_read: true }
  state.bills.put(id, marked)
  marked
}
