// The routes for reporting years.
import error
import format { Flat }
import json { Json }
import time { Year }
import server/http { Request, Response, SignedIn, Staff }
import server/verbs { Verbs }
import ./access
import ./bills { BillView }
import ./closing
import ./periods { Period }
import ./report_views
import ./reports
import ./state { author_name, Closing, database }

// These routes may go through every bill of a year.
const whole_year = http.Options { cpu: 30s, time_limit: 120s, memory: 2 << 30 }

pub fn add_routes(edit router: http.Router<Text>) {
  router.with(whole_year, group => {
    group.read("GET /years/:year/sites/:id", show_site)
    group.read("GET /years/:year/manifest", show_manifest)
    group.read("GET /years/:year/late-bills", list_late)
    group.write("POST /years/:year/close", close)
  })

  router.read("GET /years", list_closed)
}

// A reply is encoded inside `read`, where a long one doesn't hold up other requests.
fn show_site(caller: SignedIn<Text>, request: Request, year: Year, id: Str) -> Response {
  database.read(request, state => {
    _ = access.site(state, access.viewer_for(state, caller), id)
    http.json_of(
      200,
      report_views.site_view(state, id, error.found(reports.for_site(state, year, id))),
    )
  })
}

fn show_manifest(caller: SignedIn<Text>, request: Request, year: Year) -> Response {
  database.read(request, state => {
    if not access.viewer_for(state, caller).may(:see_manifest) { fail error.forbidden() }
    http.json_of(200, report_views.manifest(state, year, reports.for_year(state, year)))
  })
}

// `share` is the part of the bill that falls in the closed year, and so is in no total.
data LateBill is Json { bill: Flat<BillView>, site: Text, share: Int }
data LateBills is Json { bills: List<LateBill> }

fn list_late(caller: SignedIn<Text>, request: Request, year: Year) -> Response {
  database.read(request, state => {
    viewer = access.viewer_for(state, caller)
    sites = state.sites.all().keys().filter(site => viewer.may(:see_site(site)))
    late = sites.flat_map(site => reports.late_bills(state, year, site).map(((id, bill)) => {
      LateBill {
        bill: Flat(bills.view_of(id, bill)),
        site,
        share: bill.usage.during(Period.of_year(year)),
      }
    }))

    http.json_of(200, LateBills { bills: late })
  })
}

data CloseRequest is Json { accept_incomplete: Bool = false }
data ClosedYear is Json { year: Int, closed: Closing }

fn close(caller: Staff<Text>, request: Request, year: Year, wanted: CloseRequest) -> Response {
  database.write(request, caller, (state, tx) => {
    closed = Closing { closed_by: author_name(tx), closed_at: tx.now }
    closing.close_year(edit state, year, wanted.accept_incomplete, closed)
    http.json_of(200, ClosedYear { year, closed })
  })
}

data ClosedYears is Json { years: List<ClosedYear> }

fn list_closed(_: SignedIn<Text>, request: Request) -> ClosedYears {
  database.read(request, state => {
    ClosedYears {
      years: state.closed_years.all()
        .map(row => ClosedYear { year: row.key(), closed: row.value() }),
    }
  })
}
