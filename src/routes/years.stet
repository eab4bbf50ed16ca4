// The routes for reporting years.
import error
import json { Json }
import time { Year }
import server/http { Request, Response, SignedIn, Staff }
import server/verbs { Verbs }
import ../access
import ../report_views { Manifest, SiteView }
import ../reports
import ../rows { Closing }
import ../state { author_name, database, State }
import ../versions { Checksum }
import ./year_limits

pub fn add_routes(edit router: http.Router<Text>) {
  router.with(year_limits.reading, group => {
    group.read("GET /years/:year/sites/:id", show_site)
    group.read("GET /years/:year/manifest", show_manifest)
  })

  year_limits.lifted(edit router, group => group.write("POST /years/:year/close", close))
  router.read("GET /years", list_closed)
}

// A reply is encoded inside `read`, where a long one doesn't hold up other requests.
fn show_site(caller: SignedIn<Text>, request: Request, year: Year, id: Str) -> Response {
  database.read(request, state => {
    claim if succeeds { access.sees(state, caller, id) }
    claim if fails refusal { access.tells_nothing(refusal) }

    http.json_of(200, site_for(state, caller, year, id))
  })
}

fn site_for(state: State, caller: SignedIn<Text>, year: Year, id: Str) -> SiteView {
  claim succeeds
    == (state.sites.has(id)
      and access.sees(state, caller, id)
      and reports.for_site(state, year, id) is not none)
  claim if fails refusal { access.tells_nothing(refusal) }
  claim if succeeds {
    reports.for_site(state, year, id) is some(report) and report_views.shows_site(result, report)
  }

  _ = access.site(state, access.viewer_for(state, caller), id)
  report_views.site_view(state, id, error.found(reports.for_site(state, year, id)))
}

fn show_manifest(caller: SignedIn<Text>, request: Request, year: Year) -> Response {
  database.read(request, state => {
    claim succeeds == access.sees_all(state, caller)

    http.json_of(200, manifest_for(state, caller, year))
  })
}

fn manifest_for(state: State, caller: SignedIn<Text>, year: Year) -> Manifest {
  claim succeeds == access.sees_all(state, caller)
  claim if fails refusal { identical(refusal, error.forbidden()) }
  claim if succeeds {
    result.year == year and report_views.shows_year(result, reports.for_year(state, year))
  }

  if not access.viewer_for(state, caller).may(:see_manifest) { fail error.forbidden() }
  report_views.manifest(state, year, reports.for_year(state, year))
}

data CloseRequest { accept_incomplete: Bool = false, manifest_sha256: Checksum? }

// A client that has lost its checksum mustn't close the year unchecked by sending null.
CloseRequest is Json { null_is_none = false }

data ClosedYear is Json { year: Int, closed: Closing }

fn close(caller: Staff<Text>, request: Request, year: Year, wanted: CloseRequest) -> Response {
  database.write(request, caller, (state, tx) => {
    closed = Closing { closed_by: author_name(tx), closed_at: tx.now }
    versions.close_year(edit state, year, wanted.accept_incomplete, wanted.manifest_sha256, closed)
    http.json_of(200, ClosedYear { year, closed })
  })
}

data ListedYear is Json { year: Int, closed: Closing, restatements: Int }
data ClosedYears is Json { years: List<ListedYear> }

fn list_closed(_: SignedIn<Text>, request: Request) -> ClosedYears {
  database.read(request, state => {
    ClosedYears {
      years: state.closed_years.all().map(row => ListedYear {
        year: row.key(),
        closed: row.value(),
        restatements: state.latest_version(row.key()),
      }),
    }
  })
}
