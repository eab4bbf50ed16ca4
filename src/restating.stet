// Restates a closed year, which stores its draft for good as its next version.
import codec
import error
import format { Flat }
import json { Json }
import sha256
import time { Year }
import ./changes { Change }
import ./closing { Checksum }
import ./report_views { Manifest }
import ./reports
import ./state { max_restatements, Restating, SiteReport, State }

// `restated` is none in a draft.
pub data RestatedManifest {
  manifest: Flat<Manifest>,
  number: Int,
  restated: Restating?,
  changes: List<Change>,
}

pub RestatedManifest is Json { writes_null = true }

// A draft and the restatement that's made of it both come from here, so they read the same.
pub fn manifest(
  state: State,
  year: Year,
  number: Int,
  site_reports: [(Text, SiteReport)],
) -> RestatedManifest {
  claim result.number == number and result.restated == state.restatements.row((year, number))
  claim result.manifest.value.year == year
  claim result.manifest.value.closed == state.closed_years.row(year)
  claim report_views.shows_year(result.manifest.value, site_reports)

  // The previous version's reports are dropped before the manifest is built.
  changed = changes.between(reports.for_version(state, year, number - 1), site_reports)
  RestatedManifest {
    manifest: Flat(report_views.manifest(state, year, site_reports)),
    number,
    restated: state.restatements.get((year, number)),
    changes: changed,
  }
}

// The number of the year's draft, which only a closed year has.
pub fn next_number(state: State, year: Year) -> Int {
  claim succeeds == state.closed_years.has(year)
  claim if succeeds { result == state.latest_version(year) + 1 }

  if not state.closed_years.has(year) {
    fail error.conflict("that year isn't closed", code: "not_closed")
  }

  state.latest_version(year) + 1
}

// The SHA-256 of the draft that's sent for these reports.
fn checksum_of(state: State, year: Year, number: Int, drafts: [(Text, SiteReport)]) -> Text {
  codec.hex(sha256.sha256(json.encode(manifest(state, year, number, drafts))))
}

// Whether two versions' `sites` are the same. Reports can differ in what isn't sent, such as a
// meter's service in other years, so those that differ are compared by their views.
fn have_same_sites(state: State, one: [(Text, SiteReport)], other: [(Text, SiteReport)]) -> Bool {
  if one.size != other.size { return false }
  for at, (id, report) in one {
    (other_id, other_report) = other[at]
    if id != other_id { return false }
    if report != other_report
        and report_views.site_view(state, id, report)
          != report_views.site_view(state, id, other_report) {
      return false
    }
  }

  true
}

// Returns the restatement's number.
pub fn restate_year(
  edit state: State,
  year: Year,
  accept_incomplete: Bool,
  manifest_sha256: Checksum?,
  restating: Restating,
) -> Int {
  number = next_number(state, year)
  if number > max_restatements {
    fail error.conflict("a year can have at most 10 restatements", code: "too_many_restatements")
  }

  drafts = reports.drafts(state, year)
  if manifest_sha256 is some(expected) and expected != checksum_of(state, year, number, drafts) {
    fail error.conflict("that year's draft isn't the one that was read", code: "changed")
  }

  if have_same_sites(state, drafts, reports.for_version(state, year, number - 1)) {
    fail error.conflict("that year's draft is the same as its latest version", code: "unchanged")
  }

  if not accept_incomplete and not reports.are_complete(drafts) {
    fail error.conflict(
      "that year's draft has gaps or overlaps, so restating it needs accept_incomplete",
      code: "incomplete",
    )
  }

  for (site, report) in drafts { state.restated_reports.insert((year, number, site), report) }
  state.restatements.insert((year, number), restating)
  number
}
