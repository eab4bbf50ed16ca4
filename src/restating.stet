// Works out a closed year's next version, and the manifest that's sent for a restatement.
import error
import format { Flat }
import json { Json }
import time { Year }
import ./changes { Change }
import ./report_views { Manifest }
import ./reports
import ./state { Restating, SiteReport, State }

// `restated` is none in a draft.
pub data RestatedManifest {
  manifest: Flat<Manifest>,
  number: Int,
  restated: Restating?,
  changes: List<Change>,
}

pub RestatedManifest is Json { writes_null = true }

// A draft and the restatement that's made of it both come from here, so they read the same.
pub fn manifest(
  state: State,
  year: Year,
  number: Int,
  site_reports: [(Text, SiteReport)],
) -> RestatedManifest {
  claim result.number == number and result.restated == state.restatements.row((year, number))
  claim result.manifest.value.year == year
  claim result.manifest.value.closed == state.closed_years.row(year)
  claim report_views.shows_year(result.manifest.value, site_reports)

  // The previous version's reports are dropped before the manifest is built.
  changed = changes.between(reports.for_version(state, year, number - 1), site_reports)
  RestatedManifest {
    manifest: Flat(report_views.manifest(state, year, site_reports)),
    number,
    restated: state.restatements.get((year, number)),
    changes: changed,
  }
}

// The number of the year's draft, which only a closed year has.
pub fn next_number(state: State, year: Year) -> Int {
  claim succeeds == state.closed_years.has(year)
  claim if succeeds { result == state.latest_version(year) + 1 }

  if not state.closed_years.has(year) {
    fail error.conflict("that year isn't closed", code: "not_closed")
  }

  state.latest_version(year) + 1
}
