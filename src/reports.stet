// Reads a year's reports, which are a stored version's once it's closed, and drafts until then.
import time { Year }
import ./archive { original, Version }
import ./drafting { are_drafts, is_site_report }
import ./site_reports { SiteReport }
import ./state { State }

// These are just the reports that were stored for this version of the year, each once.
pub spec fn are_stored(
  reports: [(Text, SiteReport)],
  state: State,
  year: Year,
  version: Version,
) -> Bool {
  reports.all_distinct(it => it.0)
    and (every (site, report) in reports { state.archive.report((year, version, site)) == report })
    and every site: Text {
      if state.archive.report((year, version, site)) is not none {
        any it in reports { it.0 == site }
      }
    }
}

// Returns none if there's no such site, or it was added after the year was closed.
pub fn for_site(state: State, year: Year, id: Str) -> SiteReport? {
  claim if state.closed_years.has(year) {
    result == state.archive.report((year, original, id))
  } else if result is some(report) {
    is_site_report(report, state, id, year)
  } else {
    not state.sites.has(id)
  }

  if state.closed_years.has(year) { return state.archive.get((year, original, id)) }
  drafting.draft(state, year, id, try state.sites.get(id))
}

// Every site's report, with the site's id.
pub fn for_year(state: State, year: Year) -> List<(Text, SiteReport)> {
  claim if state.closed_years.has(year) {
    are_stored(result, state, year, original)
  } else {
    are_drafts(result, state, year)
  }

  if state.closed_years.has(year) {
    for_version(state, year, original)
  } else {
    drafting.drafts(state, year)
  }
}

// Every site's report in one version of a closed year.
pub fn for_version(state: State, year: Year, version: Version) -> List<(Text, SiteReport)> {
  claim are_stored(result, state, year, version)

  state.archive.sites_in(year, version).map(site => {
    (site, state.archive.get((year, version, site)) else panic("it was just listed"))
  })
}
