// The routes for reporting years.
import error
import time { Year }
import server/http { Request, Response, SignedIn }
import server/verbs { Verbs }
import ./access
import ./report_views
import ./reports
import ./state { database }

// These routes may go through every bill of a year.
const whole_year = http.Options { cpu: 30s, time_limit: 120s, memory: 2 << 30 }

pub fn add_routes(edit router: http.Router<Text>) {
  router.with(whole_year, group => {
    group.read("GET /years/:year/sites/:id", show_site)
    group.read("GET /years/:year/manifest", show_manifest)
  })
}

// A reply is encoded inside `read`, where a long one doesn't hold up other requests.
fn show_site(caller: SignedIn<Text>, request: Request, year: Year, id: Str) -> Response {
  database.read(request, state => {
    site = access.site(state, access.viewer_for(state, caller), id)
    http.json_of(200, report_views.site_view(state, id, reports.draft(state, year, id, site)))
  })
}

fn show_manifest(caller: SignedIn<Text>, request: Request, year: Year) -> Response {
  database.read(request, state => {
    if not access.viewer_for(state, caller).may(:see_manifest) { fail error.forbidden() }
    http.json_of(200, report_views.manifest(state, year, reports.drafts(state, year)))
  })
}
