// Makes a year's versions, which are stored for good. Closing makes its original, and restating
// makes each later one.
import codec
import error
import json
import sha256
import time { Year }
import ./archive { original, ReportKey, Version }
import ./drafting { has_every_day, is_site_report }
import ./report_views
import ./reports
import ./restatement_views
import ./rows { Closing, Restating }
import ./site_reports { SiteReport }
import ./state { max_restatements, State }

pub type Checksum = Text
  where it.size == 64 and it.bytes.all(digit => digit is '0'..='9' | 'a'..='f'),
    "must be 64 lowercase hex digits"

// No meter has a gap or an unresolved overlap in the year's reports.
spec fn is_complete(drafts: [(Text, SiteReport)], year: Year) -> Bool {
  every (_, report) in drafts {
    every meter in report.meters { has_every_day(meter, year) }
  }
}

// The version has each site's report as it stood before, and they're the very `drafts` that a
// checksum is of.
spec fn has_stored(
  after: State,
  before: State,
  year: Year,
  version: Version,
  drafts: [(Text, SiteReport)],
) -> Bool {
  (every site: Text {
    if before.sites.has(site) {
      after.archive.report((year, version, site)) is some(report)
        and is_site_report(report, before, site, year)
    }
  }) and every (site, report) in drafts { after.archive.report((year, version, site)) == report }
}

// No report is added or changed, apart from this version's for the sites that there are.
spec fn keeps_other_reports(after: State, before: State, year: Year, version: Version) -> Bool {
  every key: ReportKey {
    (of_year, of_version, site) = key
    (of_year == year and of_version == version and before.sites.has(site))
      or after.archive.report(key) == before.archive.report(key)
  }
}

pub fn close_year(
  edit state: State,
  year: Year,
  accept_incomplete: Bool,
  manifest_sha256: Checksum?,
  closing: Closing,
) {
  // It's refused for these four reasons and no other.
  claim fails
    == ((old state).closed_years.has(year)
      or year >= time.date(closing.closed_at).year
      or (manifest_sha256 is some(expected)
        and expected != checksum_of(old state, year, original, reports.for_year(old state, year)))
      or (not accept_incomplete and not is_complete(reports.for_year(old state, year), year)))

  // It stores the manifest's reports, and no others.
  claim if succeeds {
    state.closed_years.row(year) == closing
      and has_stored(state, old state, year, original, reports.for_year(old state, year))
  }

  claim keeps_other_reports(state, old state, year, original)
  claim state.closed_years.differs_only_at(old state.closed_years, year)

  // Those reports cite all of the year's bills, and none that isn't stored.
  claim if succeeds and (old state).has_no_strays() { state.cites_every_bill_of(year, original) }
  claim if succeeds and (old state).has_what_is_cited() { state.has_what_is_cited() }

  if state.closed_years.has(year) {
    fail error.conflict("that year is already closed", code: "closed")
  }

  if year >= time.date(closing.closed_at).year {
    fail error.conflict("that year hasn't ended", code: "not_ended")
  }

  store_drafts(edit state, year, original, accept_incomplete, manifest_sha256)
  state.closed_years.insert(year, closing)
}

// The number of the year's draft, which only a closed year has.
pub fn next_number(state: State, year: Year) -> Int {
  claim succeeds == state.closed_years.has(year)
  claim if succeeds { result == state.latest_version(year) + 1 }

  if not state.closed_years.has(year) {
    fail error.conflict("that year isn't closed", code: "not_closed")
  }

  state.latest_version(year) + 1
}

// Returns the restatement's number.
pub fn restate_year(
  edit state: State,
  year: Year,
  accept_incomplete: Bool,
  manifest_sha256: Checksum?,
  restating: Restating,
) -> Int {
  spec latest = (old state).latest_version(year)

  // It's refused for these five reasons and no other.
  claim fails
    == (not (old state).closed_years.has(year)
      or latest >= 10
      or (manifest_sha256 is some(expected)
        and expected != checksum_of(old state, year, latest + 1, drafting.drafts(old state, year)))
      or have_same_sites(
        old state,
        drafting.drafts(old state, year),
        reports.for_version(old state, year, latest),
      )
      or (not accept_incomplete and not is_complete(drafting.drafts(old state, year), year)))

  // It stores the draft's reports in what's now the latest version, and nothing else.
  claim if succeeds {
    result == latest + 1
      and (old state).restatements.row((year, result)) is none
      and state.latest_version(year) == result
      and state.restatements.row((year, result)) == restating
  }

  claim if succeeds {
    has_stored(state, old state, year, result, drafting.drafts(old state, year))
  }

  claim keeps_other_reports(state, old state, year, latest + 1)
  claim state.restatements.differs_only_at(old state.restatements, (year, latest + 1))
  claim identical(state, State {
    ..old state,
    restatements: state.restatements,
    archive: state.archive,
  })

  claim if fails { identical(state, old state) }

  // Those reports cite all of the year's bills, and none that isn't stored.
  claim if succeeds and (old state).has_no_strays() { state.cites_every_bill_of(year, result) }
  claim if succeeds and (old state).has_what_is_cited() { state.has_what_is_cited() }

  number = next_number(state, year)
  if number > max_restatements {
    fail error.conflict("a year can have at most 10 restatements", code: "too_many_restatements")
  }

  store_drafts(edit state, year, number, accept_incomplete, manifest_sha256)
  state.restatements.insert((year, number), restating)
  number
}

// The messages of the refusals that closing and restating share.
data Wording { changed: error.Sentence, incomplete: error.Sentence }

const closing_wording = Wording {
  changed: "that year's manifest isn't the one that was read",
  incomplete: "that year has gaps or overlaps, so closing it needs accept_incomplete",
}

const restating_wording = Wording {
  changed: "that year's draft isn't the one that was read",
  incomplete: "that year's draft has gaps or overlaps, so restating it needs accept_incomplete",
}

// Stores the year's reports, as its bills stand now, in the archive as this version.
fn store_drafts(
  edit state: State,
  year: Year,
  version: Version,
  accept_incomplete: Bool,
  manifest_sha256: Checksum?,
) {
  wording = if version == original { closing_wording } else { restating_wording }
  drafts = drafting.drafts(state, year)
  if manifest_sha256 is some(expected) and expected != checksum_of(state, year, version, drafts) {
    fail error.conflict(wording.changed, code: "changed")
  }

  if version != original
      and have_same_sites(state, drafts, reports.for_version(state, year, version - 1)) {
    fail error.conflict("that year's draft is the same as its latest version", code: "unchanged")
  }

  proof drafting.drafts_are_fit_to_store(drafts, state, year)
  if not accept_incomplete and not drafting.are_complete(drafts) {
    fail error.conflict(wording.incomplete, code: "incomplete")
  }

  state.archive.add_version(year, version, drafts)
}

// The SHA-256 of what's sent for these reports before they're stored as this version.
fn checksum_of(state: State, year: Year, version: Version, drafts: [(Text, SiteReport)]) -> Text {
  sent = if version == original {
    json.encode(report_views.manifest(state, year, drafts))
  } else {
    json.encode(restatement_views.manifest(state, year, version, drafts))
  }

  codec.hex(sha256.sha256(sent))
}

// Whether two versions' `sites` are the same. Reports can differ in what isn't sent, such as a
// meter's service in other years, so those that differ are compared by their views.
fn have_same_sites(state: State, one: [(Text, SiteReport)], other: [(Text, SiteReport)]) -> Bool {
  claim result
    == (one.size == other.size and every at, (id, report) in one {
      id == other[at].0
        and if report_views.site_view(state, id, report) returns view
            and report_views.site_view(state, id, other[at].1) returns other_view {
              view == other_view
            }
    })

  if one.size != other.size { return false }
  for at, (id, report) in one {
    (other_id, other_report) = other[at]
    if id != other_id { return false }
    if report != other_report
        and report_views.site_view(state, id, report)
          != report_views.site_view(state, id, other_report) {
      return false
    }
  }

  true
}
