// Finds rows on behalf of a caller. A row that the caller may not see gets 404, as if it didn't
// exist.
import error
import server/http
import ./roles { Action, Role }
import ./state { Bill, Meter, Site, State }

// Who is asking. Each read or change makes its own, so a change of role applies at once.
pub check Viewer { role: Role }

pub fn viewer_for(state: State, caller: http.SignedIn<Text>) -> Viewer {
  Viewer { role: state.role_of(caller.id, caller.role) }
}

pub fn Viewer.may(self, action: Action) -> Bool { @role.may(action) }

pub fn site(state: State, viewer: Viewer, id: Str) -> Site {
  if not viewer.may(:see_site(id)) { fail error.not_found() }
  error.found(state.sites.get(id))
}

pub fn meter(state: State, viewer: Viewer, id: Str) -> Meter {
  found = error.found(state.meters.get(id))
  if not viewer.may(:see_site(found.site)) { fail error.not_found() }
  found
}

pub fn bill(state: State, viewer: Viewer, id: Str) -> Bill {
  found = error.found(state.bills.get(id))
  _ = meter(state, viewer, found.meter)
  found
}

// Like `meter`, but someone who may only look at its bills gets 403.
pub fn meter_to_bill(state: State, viewer: Viewer, id: Str) -> Meter {
  found = meter(state, viewer, id)
  if not viewer.may(:change_bills(found.site)) { fail error.forbidden(code: "read_only") }
  found
}

pub fn bill_to_change(state: State, viewer: Viewer, id: Str) -> Bill {
  found = error.found(state.bills.get(id))
  _ = meter_to_bill(state, viewer, found.meter)
  found
}
