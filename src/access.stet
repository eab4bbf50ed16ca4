// Finds rows on behalf of a caller. A row that the caller may not see gets 404, as if it didn't
// exist.
import error
import server/http
import server/saved_state { Tx }
import ./roles { Action, office_rank, Role }
import ./rows { Bill, Meter, Site }
import ./state { State }

// Who is asking. Each read or change makes its own, so a change of role applies at once.
pub check Viewer { role: Role }

// The rule for reading, from the stored grants and not from `Role.may`.
pub spec fn sees(state: State, caller: http.SignedIn<Text>, site_id: Str) -> Bool {
  sees_all(state, caller)
    or (state.grants.row(caller.id) is some(:manager(own)) and own.has(site_id))
}

pub spec fn sees_all(state: State, caller: http.SignedIn<Text>) -> Bool {
  caller.role >= office_rank or state.grants.row(caller.id) is some(:auditor)
}

pub spec fn sees_meter(state: State, caller: http.SignedIn<Text>, id: Str) -> Bool {
  state.meters.row(id) is some(found) and sees(state, caller, found.site)
}

pub spec fn sees_bill(state: State, caller: http.SignedIn<Text>, id: Str) -> Bool {
  state.bills.row(id) is some(found) and sees_meter(state, caller, found.meter)
}

// A refusal that's the same for what's hidden as for what doesn't exist.
pub spec fn tells_nothing(refusal: error.Error) -> Bool { identical(refusal, error.not_found()) }

pub fn viewer_for(state: State, caller: http.SignedIn<Text>) -> Viewer {
  claim result.may(:see_manifest) == sees_all(state, caller)
  claim every id: Text { result.may(:see_site(id)) == sees(state, caller, id) }

  Viewer { role: state.role_of(caller.id, caller.role) }
}

// Who is making a change. It goes by `tx` as the store's rules do, so a proof can match the two.
pub fn author_of(state: State, tx: Tx) -> Viewer {
  Viewer { role: state.role_of(tx.user_id, tx.role) }
}

pub fn Viewer.may(self, action: Action) -> Bool { @role.may(action) }

pub fn site(state: State, viewer: Viewer, id: Str) -> Site {
  if not viewer.may(:see_site(id)) { fail error.not_found() }
  error.found(state.sites.get(id))
}

pub fn meter(state: State, viewer: Viewer, id: Str) -> Meter {
  found = error.found(state.meters.get(id))
  if not viewer.may(:see_site(found.site)) { fail error.not_found() }
  found
}

pub fn bill(state: State, viewer: Viewer, id: Str) -> Bill {
  found = error.found(state.bills.get(id))
  _ = meter(state, viewer, found.meter)
  found
}

// Like `meter`, but someone who may only look at its bills gets 403.
pub fn meter_to_bill(state: State, viewer: Viewer, id: Str) -> Meter {
  found = meter(state, viewer, id)
  if not viewer.may(:change_bills(found.site)) { fail error.forbidden(code: "read_only") }
  found
}

pub fn bill_to_change(state: State, viewer: Viewer, id: Str) -> Bill {
  found = error.found(state.bills.get(id))
  _ = meter_to_bill(state, viewer, found.meter)
  found
}
