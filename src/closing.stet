// Closes a year, which stores its reports for good.
import codec
import error
import json
import sha256
import time { Year }
import ./archive { original, ReportKey }
import ./drafting { has_every_day, is_site_report }
import ./report_views
import ./reports
import ./rows { Closing }
import ./site_reports { SiteReport }
import ./state { State }

pub type Checksum = Text
  where it.size == 64 and it.bytes.all(digit => digit is '0'..='9' | 'a'..='f'),
    "must be 64 lowercase hex digits"

// The SHA-256 of the manifest that's sent for these reports.
fn checksum_of(state: State, year: Year, drafts: [(Text, SiteReport)]) -> Text {
  codec.hex(sha256.sha256(json.encode(report_views.manifest(state, year, drafts))))
}

// No meter has a gap or an unresolved overlap in the year's reports.
pub spec fn is_complete(drafts: [(Text, SiteReport)], year: Year) -> Bool {
  every (_, report) in drafts {
    every meter in report.meters { has_every_day(meter, year) }
  }
}

pub fn close_year(
  edit state: State,
  year: Year,
  accept_incomplete: Bool,
  manifest_sha256: Checksum?,
  closing: Closing,
) {
  // It's refused for these four reasons and no other.
  claim fails
    == ((old state).closed_years.has(year)
      or year >= time.date(closing.closed_at).year
      or (manifest_sha256 is some(expected)
        and expected != checksum_of(old state, year, reports.for_year(old state, year)))
      or (not accept_incomplete and not is_complete(reports.for_year(old state, year), year)))

  // Each site's report is stored as it stood.
  claim if succeeds {
    state.closed_years.row(year) == closing and every site: Text {
      if (old state).sites.has(site) {
        state.archive.report((year, original, site)) is some(report)
          and is_site_report(report, old state, site, year)
      }
    }
  }

  // They're the very reports that the checksum is of, and no other is stored.
  claim if succeeds {
    every (site, report) in reports.for_year(old state, year) {
      state.archive.report((year, original, site)) == report
    }
  }

  claim every key: ReportKey {
    (key.0 == year and key.1 == original and (old state).sites.has(key.2))
      or state.archive.report(key) == (old state).archive.report(key)
  }

  claim state.closed_years.differs_only_at(old state.closed_years, year)

  // Those reports cite all of the year's bills, and none that isn't stored.
  claim if succeeds and (old state).has_no_strays() { state.cites_every_bill_of(year, original) }
  claim if succeeds and (old state).has_what_is_cited() { state.has_what_is_cited() }

  if state.closed_years.has(year) {
    fail error.conflict("that year is already closed", code: "closed")
  }

  if year >= time.date(closing.closed_at).year {
    fail error.conflict("that year hasn't ended", code: "not_ended")
  }

  drafts = reports.for_year(state, year)
  if manifest_sha256 is some(expected) and expected != checksum_of(state, year, drafts) {
    fail error.conflict("that year's manifest isn't the one that was read", code: "changed")
  }

  proof drafting.drafts_are_fit_to_store(drafts, state, year)
  if not accept_incomplete and not drafting.are_complete(drafts) {
    fail error.conflict(
      "that year has gaps or overlaps, so closing it needs accept_incomplete",
      code: "incomplete",
    )
  }

  state.archive.add_version(year, original, drafts)
  state.closed_years.insert(year, closing)
}
