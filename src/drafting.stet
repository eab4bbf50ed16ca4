// Drafts a site's report for a year from its bills as they stand today.
part proofs/drafting

import time { Year }
import ./periods { Period }
import ./rows { Bill, Meter, Site }
import ./site_reports { MeterReport, SiteReport, VoidedBill }
import ./state { State }
import ./statements { Statement }
import ./timeline { Entry, is_chosen_over, is_settled }

// The bill with this id is the meter's, and has a day in the year.
pub spec fn has_day_in(state: State, id: Str, meter: Str, year: Year) -> Bool {
  state.bills.row(id) is some(bill)
    and bill.meter == meter
    and bill.usage.period.overlaps(Period.of_year(year))
}

// It hasn't been voided either, so it's evidence for the year.
pub spec fn is_bill_for(state: State, id: Str, meter: Str, year: Year) -> Bool {
  has_day_in(state, id, meter, year) and state.voids.row(id) is none
}

// The entry says what its stored bill does. Its preferences are stored ones, and it has all of
// those that are over another of the year's bills.
pub spec fn is_as_stored(entry: Entry, state: State, year: Year) -> Bool {
  state.bills.row(entry.id) is some(bill)
    and entry.usage == bill.usage
    and entry.reading == bill.reading
    and (every preference in entry.preferences {
      any ids: (Text, Text) {
        ids.0 == entry.id and state.preferences.row(ids) == preference
      }
    })
    and every other: Text {
      if state.preferences.row((entry.id, other)) is some(preference)
          and is_bill_for(state, preference.over, bill.meter, year) {
        entry.preferences.has(preference)
      }
    }
}

// The entries are all of the meter's bills for the year, each once, and no others.
pub spec fn are_bills_of(entries: [Entry], state: State, meter: Str, year: Year) -> Bool {
  entries.all_distinct(entry => entry.id)
    and (every entry in entries {
      is_bill_for(state, entry.id, meter, year) and is_as_stored(entry, state, year)
    })
    and every id: Text {
      if is_bill_for(state, id, meter, year) {
        any entry in entries { entry.id == id }
      }
    }
}

// A closed year keeps only the bills that it lists, so its decisions mustn't name any other.
pub spec fn names_no_other_bill(entries: [Entry]) -> Bool {
  every entry in entries {
    every preference in entry.preferences {
      any other in entries { other.id == preference.over }
    }
  }
}

// The report is worked out from those bills, over all of the meter's days of service in the year.
pub spec fn is_meter_report(report: MeterReport, state: State, year: Year) -> Bool {
  opaque

  statement = report.statement
  report.meter.service().intersection(Period.of_year(year)) is some(window)
    and are_bills_of(statement.entries(), state, report.id, year)
    and names_no_other_bill(statement.entries())
    and statement.accounts_for(statement.entries(), window)
    and every line in statement.lines {
      line.share == line.entry.usage.during(Period.of_year(year))
    }
}

// The meter with this id is at the site, and was in service in the year.
pub spec fn is_meter_for(state: State, id: Str, site: Str, year: Year) -> Bool {
  state.meters.row(id) is some(meter)
    and meter.site == site
    and meter.service().overlaps(Period.of_year(year))
}

// The bill with this id is the site's, has a day in the year, and has been voided.
pub spec fn is_voided_for(state: State, id: Str, site: Str, year: Year) -> Bool {
  state.voids.row(id) is not none
    and state.bills.row(id) is some(bill)
    and bill.usage.period.overlaps(Period.of_year(year))
    and state.meters.row(bill.meter) is some(meter)
    and meter.site == site
}

// It has its bill's stored voiding, and that bill's share of the year.
pub spec fn is_voided_as_stored(voided: VoidedBill, state: State, year: Year) -> Bool {
  state.voids.row(voided.id) == voided.void
    and state.bills.row(voided.id) is some(bill)
    and voided.share == bill.usage.during(Period.of_year(year))
}

// The list has each of the site's voided bills for the year once, and no others.
pub spec fn are_voided_of(voided: [VoidedBill], state: State, site: Str, year: Year) -> Bool {
  voided.all_distinct(it => it.id)
    and (every it in voided {
      is_voided_for(state, it.id, site, year) and is_voided_as_stored(it, state, year)
    })
    and every id: Text {
      if is_voided_for(state, id, site, year) {
        any it in voided { it.id == id }
      }
    }
}

// The report has each of the site's meters and voided bills for the year once, and no others.
pub spec fn is_site_report(report: SiteReport, state: State, site: Str, year: Year) -> Bool {
  are_voided_of(report.voided, state, site, year)
    and report.meters.all_distinct(it => it.id)
    and (every it in report.meters {
      is_meter_for(state, it.id, site, year)
        and state.meters.row(it.id) == it.meter
        and is_meter_report(it, state, year)
    })
    and every id: Text {
      if is_meter_for(state, id, site, year) {
        any it in report.meters { it.id == id }
      }
    }
}

// There's one report for each site.
pub spec fn are_drafts(reports: [(Text, SiteReport)], state: State, year: Year) -> Bool {
  reports.all_distinct(it => it.0)
    and (every (site, report) in reports {
      state.sites.row(site) is not none and is_site_report(report, state, site, year)
    })
    and every site: Text {
      if state.sites.row(site) is not none {
        any it in reports { it.0 == site }
      }
    }
}

// Every site's report as its bills stand now, even if the year is closed.
pub fn drafts(state: State, year: Year) -> List<(Text, SiteReport)> {
  claim are_drafts(result, state, year)

  state.sites.all().to_list().map(((id, site)) => (id, draft(state, year, id, site)))
}

// Each of the meter's days of service in the year is counted from a bill.
pub spec fn has_every_day(report: MeterReport, year: Year) -> Bool {
  every day in Period.of_year(year).first..=Period.of_year(year).last {
    if report.meter.service().has(day) { is_settled(report.statement.entries(), day) }
  }
}

// Whether none of the reports has a gap or an unresolved overlap.
pub fn are_complete(reports: [(Text, SiteReport)]) -> Bool {
  claim result == every (_, report) in reports {
    every meter in report.meters { meter.statement.is_complete() }
  }

  reports.all(((_, report)) => report.meters.all(meter => meter.statement.is_complete()))
}

// The report as the site's bills stand now.
pub fn draft(state: State, year: Year, id: Str, site: Site) -> SiteReport {
  claim result.name == site.name and is_site_report(result, state, id, year)

  rows = meters_at(state, id)
  var meters = List<MeterReport>()
  for at, (meter_id, meter) in rows {
    // What's there so far is right, and has no meter twice.
    invariant meters.all_distinct(it => it.id) and every it in meters {
      is_meter_for(state, it.id, id, year)
        and state.meters.row(it.id) == it.meter
        and is_meter_report(it, state, year)
    }

    invariant every it in meters {
      any i in 0..at { rows[i].0 == it.id }
    }

    invariant every i in 0..at {
      if is_meter_for(state, rows[i].0, id, year) {
        any it in meters { it.id == rows[i].0 }
      }
    }

    if draft_meter(state, year, meter_id, meter) is some(report) { meters.push(report) }
  }

  SiteReport { name: site.name, meters, voided: voided_at(state, year, id) }
}

// The site's voided bills for the year, even on a meter that's no longer in service in it.
fn voided_at(state: State, year: Year, site: Str) -> List<VoidedBill> {
  claim are_voided_of(result, state, site, year)

  meters = meters_at(state, site)
  var voided = List<VoidedBill>()
  for at, (meter, _) in meters {
    invariant voided.all_distinct(it => it.id)
    invariant every it in voided {
      is_voided_as_stored(it, state, year)
        and any i in 0..at { has_day_in(state, it.id, meters[i].0, year) }
    }

    invariant every id: Text {
      every i in 0..at {
        if has_day_in(state, id, meters[i].0, year) and state.voids.row(id) is not none {
          any it in voided { it.id == id }
        }
      }
    }

    voided.append(voided_on(state, year, meter))
  }

  voided.sort_by(it => it.id[..])  // Ids go up in order of upload.
  voided
}

fn voided_on(state: State, year: Year, meter: Str) -> List<VoidedBill> {
  claim result.all_distinct(it => it.id)
  claim every it in result {
    has_day_in(state, it.id, meter, year) and is_voided_as_stored(it, state, year)
  }

  claim every id: Text {
    if has_day_in(state, id, meter, year) and state.voids.row(id) is not none {
      any it in result { it.id == id }
    }
  }

  state.bills.all_with_key(it => it.meter_and_year, (meter, year)).keys().filter_map(id => {
    void = try state.voids.get(id)
    bill = state.bills.get(id) else panic("it was just listed")
    VoidedBill { id, void, share: bill.usage.during(Period.of_year(year)) }
  })
}

// The site's meters, with their ids.
pub fn meters_at(state: State, site: Str) -> List<(Text, Meter)> {
  claim result.all_distinct(row => row.0)
  claim every (id, meter) in result {
    identical(state.meters.row(id), some(meter)) and meter.site == site
  }

  claim every id: Text {
    if state.meters.row(id) is some(meter) and meter.site == site {
      any row in result { row.0 == id }
    }
  }

  state.meters.all_with_key(it => it.site, site).to_list()
}

// Returns none if the meter wasn't in service that year.
fn draft_meter(state: State, year: Year, id: Str, meter: Meter) -> MeterReport? {
  claim (result is not none) == meter.service().overlaps(Period.of_year(year))
  claim if result is some(report) {
    report.id == id and report.meter == meter and is_meter_report(report, state, year)
  }

  entries = entries_for(state, year, id)
  MeterReport { id, meter, statement: try Statement.of(entries, year, meter.service()) }
}

fn entries_for(state: State, year: Year, meter: Str) -> List<Entry> {
  claim are_bills_of(result, state, meter, year)
  claim names_no_other_bill(result)

  rows = bills_for(state, year, meter)
  var entries = rows.map(((id, bill)) => entry_for(state, year, id, bill))
  entries.sort_by(entry => entry.usage.period.first)
  entries
}

// The meter's bills that have a day in the year and aren't voided, with their ids.
pub fn bills_for(state: State, year: Year, meter: Str) -> List<(Text, Bill)> {
  claim result.all_distinct(row => row.0)
  claim every (id, bill) in result {
    identical(state.bills.row(id), some(bill)) and is_bill_for(state, id, meter, year)
  }

  claim every id: Text {
    if is_bill_for(state, id, meter, year) {
      any row in result { row.0 == id }
    }
  }

  var rows = state.bills.all_with_key(it => it.meter_and_year, (meter, year)).to_list()
  rows.retain(((id, _)) => not state.voids.has(id))
  rows
}

fn entry_for(state: State, year: Year, id: Str, bill: Bill) -> Entry {
  claim result.id == id
  claim if identical(state.bills.row(id), some(bill)) { is_as_stored(result, state, year) }
  claim every preference in result.preferences {
    is_bill_for(state, preference.over, bill.meter, year)
  }

  preferences = state.preferences.all().under(id).values().filter(preference => {
    state.bills.get(preference.over) is some(other)
      and other.meter == bill.meter
      and other.usage.period.overlaps(Period.of_year(year))
      and not state.voids.has(preference.over)
  })

  Entry { id, usage: bill.usage, reading: bill.reading, preferences }
}
