// Gathers the stored bills into a site's report for a year.
import time { Year }
import ./state { Bill, Meter, MeterReport, Site, SiteReport, State }
import ./statements { Statement }
import ./timeline { Entry }

// Every site's report, with the site's id.
pub fn drafts(state: State, year: Year) -> List<(Text, SiteReport)> {
  state.sites.all().map(row => (row.key(), draft(state, year, row.key(), row.value())))
}

// The report as the site's bills stand now.
pub fn draft(state: State, year: Year, id: Str, site: Site) -> SiteReport {
  rows = state.meters.all_with_key(it => it.site, id).to_list()
  meters = rows.filter_map(((meter_id, meter)) => draft_meter(state, year, meter_id, meter))
  SiteReport { name: site.name, meters }
}

// Returns none if the meter wasn't in service that year.
fn draft_meter(state: State, year: Year, id: Str, meter: Meter) -> MeterReport? {
  rows = state.bills.all_with_key(it => it.meter_and_year, (id, year))
  var entries = rows.map(row => entry_for(state, row.key(), row.value()))
  entries.sort_by(entry => entry.usage.period.first)
  MeterReport { id, meter, statement: try Statement.of(entries, year, meter.service()) }
}

fn entry_for(state: State, id: Str, bill: Bill) -> Entry {
  preferences = state.preferences.all().under(id).values()
  Entry { id, usage: bill.usage, reading: bill.reading, preferences }
}
