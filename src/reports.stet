// Gathers the stored bills into a site's report for a year.
import time { Year }
import ./state { Bill, Meter, MeterReport, Site, SiteReport, State }
import ./statements { Statement }
import ./timeline { Entry }

// Returns none if there's no such site, or it was added after the year was closed.
pub fn for_site(state: State, year: Year, id: Str) -> SiteReport? {
  if state.closed_years.has(year) { return state.closed_reports.get((year, id)) }
  draft(state, year, id, try state.sites.get(id))
}

// Every site's report, with the site's id.
pub fn for_year(state: State, year: Year) -> List<(Text, SiteReport)> {
  if state.closed_years.has(year) {
    return state.closed_reports.all().under(year).map(row => (row.key().1, row.value()))
  }

  state.sites.all().map(row => (row.key(), draft(state, year, row.key(), row.value())))
}

// The site's bills that have days in a closed year, but came after it was closed.
pub fn late_bills(state: State, year: Year, site: Str) -> List<(Text, Bill)> {
  if not state.closed_years.has(year) { return [] }
  var cited = Set<Text>()
  if state.closed_reports.get((year, site)) is some(report) {
    for meter in report.meters {
      cited.extend(meter.statement.lines.map(line => line.entry.id))
    }
  }

  state.meters.all_with_key(it => it.site, site).keys().flat_map(meter => {
    rows = state.bills.all_with_key(it => it.meter_and_year, (meter, year)).to_list()
    rows.filter(((id, _)) => not cited.has(id))
  })
}

// Whether it has no gaps and no unresolved overlaps.
pub fn is_complete(report: SiteReport) -> Bool {
  report.meters.all(meter => meter.statement.stretches.all(stretch => stretch.counted is not none))
}

// The report as the site's bills stand now.
fn draft(state: State, year: Year, id: Str, site: Site) -> SiteReport {
  rows = state.meters.all_with_key(it => it.site, id).to_list()
  meters = rows.filter_map(((meter_id, meter)) => draft_meter(state, year, meter_id, meter))
  SiteReport { name: site.name, meters }
}

// Returns none if the meter wasn't in service that year.
fn draft_meter(state: State, year: Year, id: Str, meter: Meter) -> MeterReport? {
  rows = state.bills.all_with_key(it => it.meter_and_year, (id, year))
  var entries = rows.map(row => entry_for(state, row.key(), row.value()))
  entries.sort_by(entry => entry.usage.period.first)
  MeterReport { id, meter, statement: try Statement.of(entries, year, meter.service()) }
}

fn entry_for(state: State, id: Str, bill: Bill) -> Entry {
  preferences = state.preferences.all().under(id).values()
  Entry { id, usage: bill.usage, reading: bill.reading, preferences }
}
