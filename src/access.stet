// Finds rows on behalf of a caller. A row that the caller may not see gets 404, as if it didn't
// exist.
import error
import server/http
import ./roles { Action, Role }
import ./state { Meter, Site, State }

// Who is asking. Each read or change makes its own, so a change of role applies at once.
pub check Viewer { role: Role }

pub fn viewer_for(state: State, caller: http.SignedIn<Text>) -> Viewer {
  Viewer { role: state.role_of(caller.id, caller.role) }
}

pub fn Viewer.may(self, action: Action) -> Bool { @role.may(action) }

pub fn site(state: State, viewer: Viewer, id: Str) -> Site {
  if not viewer.may(:see_site(id)) { fail error.not_found() }
  error.found(state.sites.get(id))
}

pub fn meter(state: State, viewer: Viewer, id: Str) -> Meter {
  found = error.found(state.meters.get(id))
  if not viewer.may(:see_site(found.site)) { fail error.not_found() }
  found
}
