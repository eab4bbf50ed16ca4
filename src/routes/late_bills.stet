// The route that lists the bills which came after a closed year's latest version.
import format { Flat }
import json { Json }
import time { Year }
import server/http { Request, Response, SignedIn }
import server/verbs { Verbs }
import ../access
import ../bill_views { BillView }
import ../drafting { is_bill_for }
import ../periods { Period }
import ../rows { Bill }
import ../site_reports { SiteReport }
import ../state { database, State }
import ./year_limits

pub fn add_routes(edit router: http.Router<Text>) {
  router.with(year_limits.reading, group => group.read("GET /years/:year/late-bills", list))
}

spec fn latest_report(state: State, year: Year, site: Str) -> SiteReport? {
  state.archive.report((year, state.restatements.count_under(year), site))
}

// The bill is the site's, isn't voided, and has a day in a closed year whose latest version lacks
// it.
spec fn is_late(state: State, id: Str, site: Str, year: Year) -> Bool {
  state.closed_years.has(year)
    and state.voids.row(id) is none
    and state.bills.row(id) is some(bill)
    and bill.usage.period.overlaps(Period.of_year(year))
    and state.meters.row(bill.meter) is some(meter)
    and meter.site == site
    and not (latest_report(state, year, site) is some(report) and report.cites(id))
}

// `share` is the part of the bill that falls in the closed year, and so is in no total.
data LateBill is Json { bill: Flat<BillView>, site: Text, share: Int }
data LateBills is Json { bills: List<LateBill> }

fn list(caller: SignedIn<Text>, request: Request, year: Year) -> Response {
  database.read(request, state => {
    claim before http.json_of<LateBills>(_, sent) {
      every late in sent.bills { access.sees_bill(state, caller, late.bill.value.id) }
    }

    http.json_of(200, LateBills { bills: late_for(state, caller, year) })
  })
}

fn late_for(state: State, caller: SignedIn<Text>, year: Year) -> List<LateBill> {
  claim every site: Text {
    every id: Text {
      if state.sites.has(site)
          and access.sees(state, caller, site)
          and is_late(state, id, site, year) {
        any late in result { late.bill.value.id == id }
      }
    }
  }

  claim every late in result {
    access.sees_bill(state, caller, late.bill.value.id)
      and is_late(state, late.bill.value.id, late.site, year)
  }

  viewer = access.viewer_for(state, caller)
  sites = state.sites.all().keys().filter(site => viewer.may(:see_site(site)))
  sites.flat_map(site => late_at(state, year, site))
}

fn late_at(state: State, year: Year, site: Str) -> List<LateBill> {
  claim every id: Text {
    if is_late(state, id, site, year) {
      any late in result { late.bill.value.id == id }
    }
  }

  claim every late in result {
    late.site == site and is_late(state, late.bill.value.id, site, year)
  }

  claim every late in result {
    state.bills.row(late.bill.value.id) is some(bill)
      and late.share == bill.usage.during(Period.of_year(year))
  }

  late_rows(state, year, site).map(((id, bill)) => LateBill {
    bill: Flat(bill_views.view_of(id, bill, none)),
    site,
    share: bill.usage.during(Period.of_year(year)),
  })
}

// The site's bills that have days in a closed year, but came after its latest version.
fn late_rows(state: State, year: Year, site: Str) -> List<(Text, Bill)> {
  claim result.all_distinct(row => row.0)
  claim every (id, bill) in result {
    identical(state.bills.row(id), some(bill)) and is_late(state, id, site, year)
  }

  claim every id: Text {
    if is_late(state, id, site, year) {
      any row in result { row.0 == id }
    }
  }

  if not state.closed_years.has(year) { return [] }
  cited = cited_ids(state, year, site)
  meters = drafting.meters_at(state, site)
  var late = List<(Text, Bill)>()
  for at, (meter, _) in meters {
    invariant late.all_distinct(row => row.0)
    invariant every (_, bill) in late {
      any i in 0..at { meters[i].0 == bill.meter }
    }

    invariant every (id, bill) in late {
      identical(state.bills.row(id), some(bill)) and is_late(state, id, site, year)
    }

    invariant every id: Text {
      every i in 0..at {
        if is_bill_for(state, id, meters[i].0, year) and not cited.has(id) {
          any row in late { row.0 == id }
        }
      }
    }

    late.append(drafting.bills_for(state, year, meter).filter(((id, _)) => not cited.has(id)))
  }

  late
}

fn cited_ids(state: State, year: Year, site: Str) -> Set<Text> {
  claim every id: Text {
    result.has(id) == (latest_report(state, year, site) is some(report) and report.cites(id))
  }

  report = state.archive.get((year, state.latest_version(year), site)) else return Set()
  Set.of(report.cited())
}
