// The routes that resolve an overlap by preferring one bill to another.
//
// A preference is about just those two bills, so a third one for the same days is a new overlap.
import error
import server/http { Request, Response, SignedIn }
import server/verbs { Verbs }
import ../access { Viewer }
import ../names { Explanation }
import ../rows { Bill }
import ../state { author_name, database, State }
import ../timeline { Preference }

pub fn add_routes(edit router: http.Router<Text>) {
  router.write("PUT /bills/:id/preferred-over/:other", prefer)
  router.write("DELETE /bills/:id/preferred-over/:other", withdraw)
}

fn prefer(
  caller: SignedIn<Text>,
  request: Request,
  id: Str,
  other: Str,
  why: Explanation,
) -> Response {
  database.write(request, caller, (state, tx) => {
    preference = Preference {
      over: other,
      reason: why.reason,
      decided_by: author_name(tx),
      decided_at: tx.now,
    }

    decide(edit state, access.author_of(state, tx), id, preference)
    http.json_of(200, preference)
  })
}

// Records that the bill `id` is to be counted instead of `preference.over`.
fn decide(edit state: State, viewer: Viewer, id: Str, preference: Preference) {
  claim if succeeds {
    state.preferences.row((id, preference.over)) == preference
      and state.preferences.row((preference.over, id)) is none
  }

  claim if state.voids.has(id) or state.voids.has(preference.over) { fails }

  // No other decision is touched.
  claim every ids: (Text, Text) {
    ids == (id, preference.over)
      or ids == (preference.over, id)
      or state.preferences.row(ids) == (old state).preferences.row(ids)
  }

  other = preference.over
  (bill, other_bill) = (access.bill_to_change(state, viewer, id), access.bill(state, viewer, other))
  if state.voids.has(id) or state.voids.has(other) {
    fail error.conflict("one of those bills has been voided", code: "voided")
  }

  if id == other or not clash(bill, other_bill) {
    fail error.conflict(
      "the two bills have to share a meter and a day, and both be actual or both estimated",
      code: "no_overlap",
    )
  }

  state.preferences.remove((other, id))
  state.preferences.put((id, other), preference)
}

fn clash(one: Bill, other: Bill) -> Bool {
  one.meter == other.meter
    and one.reading == other.reading
    and one.usage.period.overlaps(other.usage.period)
}

fn withdraw(caller: SignedIn<Text>, request: Request, id: Str, other: Str) -> Response {
  database.write(request, caller, (state, tx) => {
    _ = access.bill_to_change(state, access.author_of(state, tx), id)
    if not state.preferences.has((id, other)) { fail error.not_found() }
    state.preferences.remove((id, other))
    http.empty(204)
  })
}
