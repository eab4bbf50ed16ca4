// The routes for restating a closed year.
import error
import json { Json }
import time { Year }
import server/http { Created, Reply, Request, Response, SignedIn, Staff }
import server/verbs { Verbs }
import ../access
import ../changes { are_between }
import ../drafting
import ../names { Reason }
import ../report_views { SiteView }
import ../reports
import ../restatement_views { RestatedManifest }
import ../rows { Restating }
import ../state { author_name, database, State }
import ../versions { Checksum }
import ./year_limits

pub fn add_routes(edit router: http.Router<Text>) {
  router.with(year_limits.reading, group => {
    group.read("GET /years/:year/restatements/draft", show_draft)
    group.read("GET /years/:year/restatements/draft/sites/:id", show_draft_site)
    group.read("GET /years/:year/restatements/:number", show)
    group.read("GET /years/:year/restatements/:number/sites/:id", show_site)
  })

  year_limits.lifted(edit router, group => group.write("POST /years/:year/restatements", restate))
  router.read("GET /years/:year/restatements", list)
}

fn show_draft(caller: SignedIn<Text>, request: Request, year: Year) -> Response {
  database.read(request, state => {
    claim succeeds == (access.sees_all(state, caller) and state.closed_years.has(year))

    http.json_of(200, draft_for(state, caller, year))
  })
}

fn draft_for(state: State, caller: SignedIn<Text>, year: Year) -> RestatedManifest {
  claim succeeds == (access.sees_all(state, caller) and state.closed_years.has(year))
  claim if fails refusal {
    access.sees_all(state, caller) or identical(refusal, error.forbidden())
  }

  claim if succeeds {
    result.number == state.latest_version(year) + 1
      and report_views.shows_year(result.manifest.value, drafting.drafts(state, year))
      and are_between(
        result.changes,
        reports.for_version(state, year, result.number - 1),
        drafting.drafts(state, year),
      )
  }

  if not access.viewer_for(state, caller).may(:see_manifest) { fail error.forbidden() }
  number = versions.next_number(state, year)
  restatement_views.manifest(state, year, number, drafting.drafts(state, year))
}

fn show_draft_site(caller: SignedIn<Text>, request: Request, year: Year, id: Str) -> Response {
  database.read(request, state => {
    claim succeeds
      == (state.sites.has(id) and access.sees(state, caller, id) and state.closed_years.has(year))
    claim if fails refusal {
      (state.sites.has(id) and access.sees(state, caller, id)) or access.tells_nothing(refusal)
    }

    http.json_of(200, draft_site_for(state, caller, year, id))
  })
}

fn draft_site_for(state: State, caller: SignedIn<Text>, year: Year, id: Str) -> SiteView {
  claim succeeds
    == (state.sites.has(id) and access.sees(state, caller, id) and state.closed_years.has(year))
  claim if fails refusal {
    (state.sites.has(id) and access.sees(state, caller, id)) or access.tells_nothing(refusal)
  }

  claim if succeeds {
    state.sites.row(id) is some(site)
      and report_views.shows_site(result, drafting.draft(state, year, id, site))
  }

  site = access.site(state, access.viewer_for(state, caller), id)
  _ = versions.next_number(state, year)
  report_views.site_view(state, id, drafting.draft(state, year, id, site))
}

data RestateRequest { reason: Reason, accept_incomplete: Bool = false, manifest_sha256: Checksum? }

// As in closing, a client that has lost its checksum mustn't restate unchecked by sending null.
RestateRequest is Json { null_is_none = false }

data Restatement is Json { number: Int, restated: Restating }

fn restate(caller: Staff<Text>, request: Request, year: Year, wanted: RestateRequest) -> Response {
  database.write(request, caller, (state, tx) => {
    RestateRequest { reason, accept_incomplete, manifest_sha256 } = wanted
    restated = Restating { reason, restated_by: author_name(tx), restated_at: tx.now }
    number = versions.restate_year(edit state, year, accept_incomplete, manifest_sha256, restated)
    Created(Restatement { number, restated }).respond()
  })
}

data Restatements is Json { restatements: List<Restatement> }

fn list(caller: SignedIn<Text>, request: Request, year: Year) -> Restatements {
  database.read(request, state => {
    claim succeeds == access.sees_all(state, caller)

    if not access.viewer_for(state, caller).may(:see_manifest) { fail error.forbidden() }
    rows = state.restatements.all().under(year)
    Restatements {
      restatements: rows.map(row => Restatement { number: row.key().1, restated: row.value() }),
    }
  })
}

fn show(caller: SignedIn<Text>, request: Request, year: Year, number: Int) -> Response {
  database.read(request, state => {
    claim succeeds == (access.sees_all(state, caller) and state.restatements.has((year, number)))

    http.json_of(200, manifest_for(state, caller, year, number))
  })
}

fn manifest_for(state: State, caller: SignedIn<Text>, year: Year, number: Int) -> RestatedManifest {
  claim succeeds == (access.sees_all(state, caller) and state.restatements.has((year, number)))
  claim if fails refusal {
    access.sees_all(state, caller) or identical(refusal, error.forbidden())
  }

  claim if succeeds {
    result.number == number
      and report_views.shows_year(result.manifest.value, reports.for_version(state, year, number))
      and are_between(
        result.changes,
        reports.for_version(state, year, number - 1),
        reports.for_version(state, year, number),
      )
  }

  if not access.viewer_for(state, caller).may(:see_manifest) { fail error.forbidden() }
  if not state.restatements.has((year, number)) { fail error.not_found() }
  restatement_views.manifest(state, year, number, reports.for_version(state, year, number))
}

fn show_site(
  caller: SignedIn<Text>,
  request: Request,
  year: Year,
  number: Int,
  id: Str,
) -> Response {
  database.read(request, state => {
    claim if succeeds { access.sees(state, caller, id) }
    claim if fails refusal { access.tells_nothing(refusal) }

    http.json_of(200, site_for(state, caller, year, number, id))
  })
}

fn site_for(state: State, caller: SignedIn<Text>, year: Year, number: Int, id: Str) -> SiteView {
  claim succeeds
    == (state.sites.has(id)
      and access.sees(state, caller, id)
      and state.restatements.has((year, number))
      and state.archive.report((year, number, id)) is not none)
  claim if fails refusal { access.tells_nothing(refusal) }
  claim if succeeds {
    state.archive.report((year, number, id)) is some(report)
      and report_views.shows_site(result, report)
  }

  _ = access.site(state, access.viewer_for(state, caller), id)
  if not state.restatements.has((year, number)) { fail error.not_found() }
  report_views.site_view(state, id, error.found(state.archive.get((year, number, id))))
}
