// A draft or a restatement as it's sent: a manifest, and what changed since the version before.
import format { Flat }
import json { Json }
import time { Year }
import ./changes { Change }
import ./report_views { Manifest }
import ./reports
import ./rows { Restating }
import ./site_reports { SiteReport }
import ./state { State }

// `restated` is none in a draft.
pub data RestatedManifest {
  manifest: Flat<Manifest>,
  number: Int,
  restated: Restating?,
  changes: List<Change>,
}

pub RestatedManifest is Json { writes_null = true }

// A draft and the restatement that's made of it both come from here, so they read the same.
pub fn manifest(
  state: State,
  year: Year,
  number: Int,
  shown: [(Text, SiteReport)],
) -> RestatedManifest {
  claim result.number == number and result.restated == state.restatements.row((year, number))
  claim result.manifest.value.year == year
  claim result.manifest.value.closed == state.closed_years.row(year)
  claim report_views.shows_year(result.manifest.value, shown)
  claim changes.are_between(result.changes, reports.for_version(state, year, number - 1), shown)

  // The previous version's reports are dropped before the manifest is built.
  changed = changes.between(reports.for_version(state, year, number - 1), shown)
  RestatedManifest {
    manifest: Flat(report_views.manifest(state, year, shown)),
    number,
    restated: state.restatements.get((year, number)),
    changes: changed,
  }
}
