// The route by which the office sets aside a wrong bill that can no longer be removed.
import error
import server/http { Request, Response, Staff }
import server/verbs { Verbs }
import ../bill_views
import ../names { Explanation }
import ../rows { Bill, Voiding }
import ../state { author_name, database, State }

pub fn add_routes(edit router: http.Router<Text>) { router.write("POST /bills/:id/void", void) }

fn void(caller: Staff<Text>, request: Request, id: Str, why: Explanation) -> Response {
  database.write(request, caller, (state, tx) => {
    voiding = Voiding { reason: why.reason, voided_by: author_name(tx), voided_at: tx.now }
    bill = set_aside(edit state, id, voiding)
    http.json_of(200, bill_views.view_of(id, bill, voiding))
  })
}

fn set_aside(edit state: State, id: Str, voiding: Voiding) -> Bill {
  claim succeeds
    == ((old state).bills.has(id)
      and (old state).archive.is_cited(id)
      and not (old state).voids.has(id))
  claim if succeeds { state.voids.row(id) == voiding }
  claim state.voids.differs_only_at(old state.voids, id)
  claim identical(state, State { ..old state, voids: state.voids })

  bill = error.found(state.bills.get(id))
  if state.voids.has(id) {
    fail error.conflict("that bill is already voided", code: "voided")
  }

  if not state.archive.is_cited(id) {
    fail error.conflict("no closed year cites this bill, so it can be removed", code: "not_cited")
  }

  state.voids.insert(id, voiding)
  bill
}
