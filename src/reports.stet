// Gathers the stored bills into a site's report for a year.
import time { Year }
import ./periods { Period }
import ./state { Bill, Meter, MeterReport, Site, SiteReport, State }
import ./statements { Statement }
import ./timeline { Entry }

// The bill with this id is the meter's, and has a day in the year.
pub spec fn is_bill_for(state: State, id: Str, meter: Str, year: Year) -> Bool {
  state.bills.row(id) is some(bill)
    and bill.meter == meter
    and bill.usage.period.overlaps(Period.of_year(year))
}

// The entry says what its stored bill does, and has just the preferences that are stored for it.
pub spec fn is_as_stored(entry: Entry, state: State) -> Bool {
  state.bills.row(entry.id) is some(bill)
    and entry.usage == bill.usage
    and entry.reading == bill.reading
    and (every preference in entry.preferences {
      any ids: (Text, Text) {
        ids.0 == entry.id and state.preferences.row(ids) == preference
      }
    })
    and every other: Text {
      if state.preferences.row((entry.id, other)) is some(preference) {
        entry.preferences.has(preference)
      }
    }
}

// The entries are all of the meter's bills that have a day in the year, each once, and no others.
pub spec fn are_bills_of(entries: [Entry], state: State, meter: Str, year: Year) -> Bool {
  entries.all_distinct(entry => entry.id)
    and (every entry in entries {
      is_bill_for(state, entry.id, meter, year) and is_as_stored(entry, state)
    })
    and every id: Text {
      if is_bill_for(state, id, meter, year) {
        any entry in entries { entry.id == id }
      }
    }
}

// The report is worked out from those bills, over all of the meter's days of service in the year.
pub spec fn is_meter_report(report: MeterReport, state: State, year: Year) -> Bool {
  statement = report.statement
  report.meter.service().intersection(Period.of_year(year)) is some(window)
    and are_bills_of(statement.entries(), state, report.id, year)
    and statement.accounts_for(statement.entries(), window)
    and every line in statement.lines {
      line.share == line.entry.usage.during(Period.of_year(year))
    }
}

// Returns none if there's no such site, or it was added after the year was closed.
pub fn for_site(state: State, year: Year, id: Str) -> SiteReport? {
  if state.closed_years.has(year) { return state.closed_reports.get((year, id)) }
  draft(state, year, id, try state.sites.get(id))
}

// Every site's report, with the site's id.
pub fn for_year(state: State, year: Year) -> List<(Text, SiteReport)> {
  if state.closed_years.has(year) {
    return state.closed_reports.all().under(year).map(row => (row.key().1, row.value()))
  }

  state.sites.all().map(row => (row.key(), draft(state, year, row.key(), row.value())))
}

// The site's bills that have days in a closed year, but came after it was closed.
pub fn late_bills(state: State, year: Year, site: Str) -> List<(Text, Bill)> {
  if not state.closed_years.has(year) { return [] }
  var cited = Set<Text>()
  if state.closed_reports.get((year, site)) is some(report) {
    for meter in report.meters {
      cited.extend(meter.statement.lines.map(line => line.entry.id))
    }
  }

  state.meters.all_with_key(it => it.site, site).keys().flat_map(meter => {
    bills_for(state, year, meter).filter(((id, _)) => not cited.has(id))
  })
}

// Whether it has no gaps and no unresolved overlaps.
pub fn is_complete(report: SiteReport) -> Bool {
  report.meters.all(meter => meter.statement.stretches.all(stretch => stretch.counted is not none))
}

// The report as the site's bills stand now.
fn draft(state: State, year: Year, id: Str, site: Site) -> SiteReport {
  rows = state.meters.all_with_key(it => it.site, id).to_list()
  meters = rows.filter_map(((meter_id, meter)) => draft_meter(state, year, meter_id, meter))
  SiteReport { name: site.name, meters }
}

// Returns none if the meter wasn't in service that year.
fn draft_meter(state: State, year: Year, id: Str, meter: Meter) -> MeterReport? {
  claim (result is not none) == meter.service().overlaps(Period.of_year(year))
  claim if result is some(report) {
    report.id == id and report.meter == meter and is_meter_report(report, state, year)
  }

  entries = entries_for(state, year, id)
  MeterReport { id, meter, statement: try Statement.of(entries, year, meter.service()) }
}

fn entries_for(state: State, year: Year, meter: Str) -> List<Entry> {
  claim are_bills_of(result, state, meter, year)

  rows = bills_for(state, year, meter)
  var entries = rows.map(((id, bill)) => entry_for(state, id, bill))
  prove are_bills_of(entries, state, meter, year)
  entries.sort_by(entry => entry.usage.period.first)
  entries
}

// The meter's bills that have a day in the year, with their ids.
fn bills_for(state: State, year: Year, meter: Str) -> List<(Text, Bill)> {
  claim result.all_distinct(row => row.0)
  claim every (id, bill) in result {
    identical(state.bills.row(id), some(bill)) and is_bill_for(state, id, meter, year)
  }

  claim every id: Text {
    if is_bill_for(state, id, meter, year) {
      any row in result { row.0 == id }
    }
  }

  prove every period: Period {
    (period.year_range().0 <= year <= period.year_range().1)
      == period.overlaps(Period.of_year(year))
  } by {
    periods.year_range_is_exact(period, year)
  }

  state.bills.all_with_key(it => it.meter_and_year, (meter, year)).to_list()
}

fn entry_for(state: State, id: Str, bill: Bill) -> Entry {
  claim result.id == id
  claim if identical(state.bills.row(id), some(bill)) { is_as_stored(result, state) }

  preferences = state.preferences.all().under(id).values()
  Entry { id, usage: bill.usage, reading: bill.reading, preferences }
}
