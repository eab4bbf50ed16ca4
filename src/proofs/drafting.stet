// What follows from the claims in drafting.stet.
part of drafting

pub proof fn complete_means_it_has_every_day(report: MeterReport, state: State, year: Year) {
  require is_meter_report(report, state, year)
  claim report.statement.is_complete() == has_every_day(report, year)

  if report.meter.service().intersection(Period.of_year(year)) is some(window) {
    statements.complete_means_every_day_is_counted(
      report.statement,
      report.statement.entries(),
      window,
    )
  }
}

// No bill is left out of a year that it has a day in.
pub proof fn drafts_cite_every_bill(
  drafts: [(Text, SiteReport)],
  state: State,
  year: Year,
  id: Str,
) {
  require state.has_no_strays(), are_drafts(drafts, state, year)
  claim if state.bills.row(id) is some(bill) and bill.usage.period.overlaps(Period.of_year(year)) {
    any (_, report) in drafts { report.cites(id) }
  }

  // Go from the bill up to its meter and site, and then back down through the site's report.
  if state.bills.row(id) is some(bill)
      and bill.usage.period.overlaps(Period.of_year(year))
      and state.meters.row(bill.meter) is some(meter) {
    if drafts.first_where(it => it.0 == meter.site) is some((_, report)) {
      prove is_site_report(report, state, meter.site, year)
      if state.voids.row(id) is none
          and report.meters.first_where(it => it.id == bill.meter) is some(found) {
        prove any entry in found.statement.entries() { entry.id == id }
        prove report.cites(id)
      }
    }
  }
}

// Totals and gaps are worked out from a meter's lines alone, so a bill that's in none of them adds
// to no total and hides no gap.
pub proof fn no_voided_bill_is_evidence(report: MeterReport, state: State, year: Year) {
  require is_meter_report(report, state, year)
  claim every line in report.statement.lines { state.voids.row(line.entry.id) is none }
}

// Auditors see where a voided bill's share went, whatever has become of its meter's service.
pub proof fn no_voided_share_is_lost(
  drafts: [(Text, SiteReport)],
  state: State,
  year: Year,
  id: Str,
) {
  require state.has_no_strays(), are_drafts(drafts, state, year), state.voids.row(id) is not none
  claim if state.bills.row(id) is some(bill) and bill.usage.period.overlaps(Period.of_year(year)) {
    any (_, report) in drafts {
      any it in report.voided {
        it.id == id and it.share == bill.usage.during(Period.of_year(year))
      }
    }
  }
}

pub proof fn no_meter_is_at_two_sites(
  drafts: [(Text, SiteReport)],
  state: State,
  year: Year,
  i: Int,
  j: Int,
) {
  require are_drafts(drafts, state, year), 0 <= i < j < drafts.size
  claim every one in drafts[i].1.meters {
    every other in drafts[j].1.meters { one.id != other.id }
  }
}

pub proof fn no_bill_is_under_two_meters(
  one: MeterReport,
  other: MeterReport,
  state: State,
  year: Year,
) {
  require is_meter_report(one, state, year), is_meter_report(other, state, year), one.id != other.id
  claim every entry in one.statement.entries() {
    every second in other.statement.entries() { entry.id != second.id }
  }
}

// A timeline takes one bill to be chosen over another just if that preference is stored.
pub proof fn choices_are_the_stored_preferences(
  chosen: Entry,
  rejected: Entry,
  entries: [Entry],
  state: State,
  meter: Str,
  year: Year,
) {
  require state.has_sound_preferences(), are_bills_of(entries, state, meter, year)
  require entries.has(chosen), entries.has(rejected)
  claim is_chosen_over(chosen, rejected)
    == (state.preferences.row((chosen.id, rejected.id)) is not none)
}

pub proof fn a_draft_cites_stored_bills(
  report: SiteReport,
  state: State,
  site: Str,
  year: Year,
  id: Str,
) {
  require is_site_report(report, state, site, year)
  claim if report.cites(id) { state.bills.row(id) is not none }
}

// What closing and restating need to know of the reports that they store.
pub proof fn drafts_are_fit_to_store(reports: [(Text, SiteReport)], state: State, year: Year) {
  require are_drafts(reports, state, year)

  claim every (_, report) in reports {
    every meter in report.meters { meter.statement.is_complete() == has_every_day(meter, year) }
  } by {
    complete_means_it_has_every_day(meter, state, year)
  }

  claim every id: Text {
    if state.has_no_strays()
        and state.bills.row(id) is some(bill)
        and bill.usage.period.overlaps(Period.of_year(year)) {
      any (_, report) in reports { report.cites(id) }
    }
  } by {
    drafts_cite_every_bill(reports, state, year, id)
  }

  claim every (site, report) in reports {
    every id: Text {
      if report.cites(id) { state.bills.row(id) is not none }
    }
  } by {
    a_draft_cites_stored_bills(report, state, site, year, id)
  }
}
