// The routes for restating a closed year.
import error
import time { Year }
import server/http { Request, Response, SignedIn }
import server/verbs { Verbs }
import ./access
import ./report_views { SiteView }
import ./reports
import ./restating { RestatedManifest }
import ./state { database, State }
import ./years { whole_year }

pub fn add_routes(edit router: http.Router<Text>) {
  router.with(whole_year, group => {
    group.read("GET /years/:year/restatements/draft", show_draft)
    group.read("GET /years/:year/restatements/draft/sites/:id", show_draft_site)
  })
}

fn show_draft(caller: SignedIn<Text>, request: Request, year: Year) -> Response {
  database.read(request, state => {
    claim succeeds == (access.sees_all(state, caller) and state.closed_years.has(year))

    http.json_of(200, draft_for(state, caller, year))
  })
}

fn draft_for(state: State, caller: SignedIn<Text>, year: Year) -> RestatedManifest {
  claim succeeds == (access.sees_all(state, caller) and state.closed_years.has(year))
  claim if fails refusal {
    access.sees_all(state, caller) or identical(refusal, error.forbidden())
  }

  claim if succeeds {
    result.number == state.latest_version(year) + 1
      and report_views.shows_year(result.manifest.value, reports.drafts(state, year))
  }

  if not access.viewer_for(state, caller).may(:see_manifest) { fail error.forbidden() }
  number = restating.next_number(state, year)
  restating.manifest(state, year, number, reports.drafts(state, year))
}

fn show_draft_site(caller: SignedIn<Text>, request: Request, year: Year, id: Str) -> Response {
  database.read(request, state => {
    claim succeeds
      == (state.sites.has(id) and access.sees(state, caller, id) and state.closed_years.has(year))
    claim if fails refusal {
      (state.sites.has(id) and access.sees(state, caller, id)) or access.tells_nothing(refusal)
    }

    http.json_of(200, draft_site_for(state, caller, year, id))
  })
}

fn draft_site_for(state: State, caller: SignedIn<Text>, year: Year, id: Str) -> SiteView {
  claim succeeds
    == (state.sites.has(id) and access.sees(state, caller, id) and state.closed_years.has(year))
  claim if fails refusal {
    (state.sites.has(id) and access.sees(state, caller, id)) or access.tells_nothing(refusal)
  }

  claim if succeeds {
    state.sites.row(id) is some(site)
      and report_views.shows_site(result, reports.draft(state, year, id, site))
  }

  site = access.site(state, access.viewer_for(state, caller), id)
  _ = restating.next_number(state, year)
  report_views.site_view(state, id, reports.draft(state, year, id, site))
}
