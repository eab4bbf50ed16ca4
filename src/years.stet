// The routes for reporting years.
import time { Year }
import server/http { Request, SignedIn }
import server/verbs { Verbs }
import ./access
import ./report_views { SiteView }
import ./reports
import ./state { database }

pub fn add_routes(edit router: http.Router<Text>) {
  router.read("GET /years/:year/sites/:id", show_site)
}

fn show_site(caller: SignedIn<Text>, request: Request, year: Year, id: Str) -> SiteView {
  database.read(request, state => {
    site = access.site(state, access.viewer_for(state, caller), id)
    report_views.site_view(state, id, reports.draft(state, year, id, site))
  })
}
