// Restates a closed year, which stores its draft for good as its next version.
import codec
import error
import format { Flat }
import json { Json }
import sha256
import time { Year }
import ./archive { ReportKey }
import ./changes { Change }
import ./closing { Checksum, is_complete }
import ./drafting { is_site_report }
import ./report_views { Manifest }
import ./reports
import ./rows { Restating }
import ./site_reports { SiteReport }
import ./state { max_restatements, State }

// `restated` is none in a draft.
pub data RestatedManifest {
  manifest: Flat<Manifest>,
  number: Int,
  restated: Restating?,
  changes: List<Change>,
}

pub RestatedManifest is Json { writes_null = true }

// A draft and the restatement that's made of it both come from here, so they read the same.
pub fn manifest(
  state: State,
  year: Year,
  number: Int,
  shown: [(Text, SiteReport)],
) -> RestatedManifest {
  claim result.number == number and result.restated == state.restatements.row((year, number))
  claim result.manifest.value.year == year
  claim result.manifest.value.closed == state.closed_years.row(year)
  claim report_views.shows_year(result.manifest.value, shown)
  claim changes.are_between(result.changes, reports.for_version(state, year, number - 1), shown)

  // The previous version's reports are dropped before the manifest is built.
  changed = changes.between(reports.for_version(state, year, number - 1), shown)
  RestatedManifest {
    manifest: Flat(report_views.manifest(state, year, shown)),
    number,
    restated: state.restatements.get((year, number)),
    changes: changed,
  }
}

// The number of the year's draft, which only a closed year has.
pub fn next_number(state: State, year: Year) -> Int {
  claim succeeds == state.closed_years.has(year)
  claim if succeeds { result == state.latest_version(year) + 1 }

  if not state.closed_years.has(year) {
    fail error.conflict("that year isn't closed", code: "not_closed")
  }

  state.latest_version(year) + 1
}

// The SHA-256 of the draft that's sent for these reports.
fn checksum_of(state: State, year: Year, number: Int, drafts: [(Text, SiteReport)]) -> Text {
  codec.hex(sha256.sha256(json.encode(manifest(state, year, number, drafts))))
}

// Whether two versions' `sites` are the same. Reports can differ in what isn't sent, such as a
// meter's service in other years, so those that differ are compared by their views.
fn have_same_sites(state: State, one: [(Text, SiteReport)], other: [(Text, SiteReport)]) -> Bool {
  claim result
    == (one.size == other.size and every at, (id, report) in one {
      id == other[at].0
        and if report_views.site_view(state, id, report) returns view
            and report_views.site_view(state, id, other[at].1) returns other_view {
              view == other_view
            }
    })

  if one.size != other.size { return false }
  for at, (id, report) in one {
    (other_id, other_report) = other[at]
    if id != other_id { return false }
    if report != other_report
        and report_views.site_view(state, id, report)
          != report_views.site_view(state, id, other_report) {
      return false
    }
  }

  true
}

// Returns the restatement's number.
pub fn restate_year(
  edit state: State,
  year: Year,
  accept_incomplete: Bool,
  manifest_sha256: Checksum?,
  restating: Restating,
) -> Int {
  spec latest = (old state).latest_version(year)

  // It's refused for these five reasons and no other.
  claim fails
    == (not (old state).closed_years.has(year)
      or latest >= 10
      or (manifest_sha256 is some(expected)
        and expected != checksum_of(old state, year, latest + 1, drafting.drafts(old state, year)))
      or have_same_sites(
        old state,
        drafting.drafts(old state, year),
        reports.for_version(old state, year, latest),
      )
      or (not accept_incomplete and not is_complete(drafting.drafts(old state, year), year)))

  // Each site's report is stored as it stood, in what's now the latest version.
  claim if succeeds {
    result == latest + 1
      and (old state).restatements.row((year, result)) is none
      and state.latest_version(year) == result
      and state.restatements.row((year, result)) == restating
      and every site: Text {
        if (old state).sites.has(site) {
          state.archive.report((year, result, site)) is some(report)
            and is_site_report(report, old state, site, year)
        }
      }
  }

  // They're the very reports that the checksum is of, and nothing else is stored.
  claim if succeeds {
    every (site, report) in drafting.drafts(old state, year) {
      state.archive.report((year, result, site)) == report
    }
  }

  claim every key: ReportKey {
    (key.0 == year and key.1 == latest + 1 and (old state).sites.has(key.2))
      or state.archive.report(key) == (old state).archive.report(key)
  }

  claim state.restatements.differs_only_at(old state.restatements, (year, latest + 1))
  claim identical(state, State {
    ..old state,
    restatements: state.restatements,
    archive: state.archive,
  })

  claim if fails { identical(state, old state) }

  // Those reports cite all of the year's bills, and none that isn't stored.
  claim if succeeds and (old state).has_no_strays() { state.cites_every_bill_of(year, result) }
  claim if succeeds and (old state).has_what_is_cited() { state.has_what_is_cited() }

  number = next_number(state, year)
  if number > max_restatements {
    fail error.conflict("a year can have at most 10 restatements", code: "too_many_restatements")
  }

  drafts = drafting.drafts(state, year)
  if manifest_sha256 is some(expected) and expected != checksum_of(state, year, number, drafts) {
    fail error.conflict("that year's draft isn't the one that was read", code: "changed")
  }

  if have_same_sites(state, drafts, reports.for_version(state, year, number - 1)) {
    fail error.conflict("that year's draft is the same as its latest version", code: "unchanged")
  }

  proof drafting.drafts_are_fit_to_store(drafts, state, year)
  if not accept_incomplete and not drafting.are_complete(drafts) {
    fail error.conflict(
      "that year's draft has gaps or overlaps, so restating it needs accept_incomplete",
      code: "incomplete",
    )
  }

  state.archive.add_version(year, number, drafts)
  state.restatements.insert((year, number), restating)
  number
}
