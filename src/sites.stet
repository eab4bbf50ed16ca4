// The routes for sites.
import error
import json { Json }
import server/http { Created, Reply, Request, Response, Staff }
import server/verbs { Verbs }
import ./names { Name }
import ./state { database, Site }

pub fn add_routes(edit router: http.Router<Text>) { router.write("POST /sites", create) }

data SiteDetails is Json { name: Name }
data SiteView is Json { id: Text, name: Text }

fn create(caller: Staff<Text>, request: Request, details: SiteDetails) -> Response {
  database.write(request, caller, (state, tx) => {
    (id, site) = (tx.new_id(), Site { name: details.name })
    if state.sites.has_conflict(id, site) {
      fail error.conflict("another site has that name", code: "name_taken")
    }

    state.sites.insert(id, site)
    Created(SiteView { id, name: site.name }).respond()
  })
}
