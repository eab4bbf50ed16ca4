// The routes for sites.
import error
import json { Json }
import server/http { Created, Reply, Request, Response, SignedIn, Staff }
import server/verbs { Verbs }
import ../access
import ../names { Name }
import ../rows { Site }
import ../state { database, State }

pub fn add_routes(edit router: http.Router<Text>) {
  router.read("GET /sites", list)
  router.read("GET /sites/:id", show)
  router.write("POST /sites", create)
  router.write("PUT /sites/:id", rename)
}

data SiteDetails is Json { name: Name }
data SiteView is Json { id: Text, name: Text }
data SiteList is Json { sites: List<SiteView> }

fn list(caller: SignedIn<Text>, request: Request) -> SiteList {
  database.read(request, state => {
    claim every site in result.sites { access.sees(state, caller, site.id) }
    claim every id: Text {
      if state.sites.has(id) and access.sees(state, caller, id) {
        any site in result.sites { site.id == id }
      }
    }

    viewer = access.viewer_for(state, caller)
    visible = state.sites.all().to_list().filter(((id, _)) => viewer.may(:see_site(id)))
    SiteList { sites: visible.map(((id, site)) => SiteView { id, name: site.name }) }
  })
}

fn show(caller: SignedIn<Text>, request: Request, id: Str) -> SiteView {
  database.read(request, state => {
    claim succeeds == (state.sites.has(id) and access.sees(state, caller, id))
    claim if fails refusal { access.tells_nothing(refusal) }

    SiteView { id, name: access.site(state, access.viewer_for(state, caller), id).name }
  })
}

fn create(caller: Staff<Text>, request: Request, details: SiteDetails) -> Response {
  database.write(request, caller, (state, tx) => {
    Created(save(edit state, tx.new_id(), details)).respond()
  })
}

fn rename(caller: Staff<Text>, request: Request, id: Str, details: SiteDetails) -> Response {
  database.write(request, caller, (state, _) => {
    if not state.sites.has(id) { fail error.not_found() }
    http.json_of(200, save(edit state, id, details))
  })
}

fn save(edit state: State, id: Str, details: SiteDetails) -> SiteView {
  site = Site { name: details.name }
  if state.sites.has_conflict(id, site) {
    fail error.conflict("another site has that name", code: "name_taken")
  }

  state.sites.put(id, site)
  SiteView { id, name: details.name }
}
