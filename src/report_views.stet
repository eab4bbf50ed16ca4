// A report as it's sent: each total leads to its meters, their bills and the bills' files.
import format { Flat }
import json { Json }
import time { Date, Year }
import ./bills { BillView }
import ./periods { Period }
import ./state { Closing, MeterReport, SiteReport, State, Utility }
import ./statements { Figures, Line, Statement }
import ./timeline { Preference, Stretch }
import ./totals { adds_up, Tally, Total }

pub data Manifest { year: Year, closed: Closing?, totals: List<Total>, sites: List<SiteView> }
pub Manifest is Json { writes_null = true }

pub data SiteView is Json {
  id: Text,
  name: Text,
  totals: List<Total>,
  gaps: List<Finding>,
  overlaps: List<Finding>,
  meters: List<MeterView>,
}

// A gap, which has no bills, or an unresolved overlap.
pub data Finding is Json { meter: Text, serial: Text, days: Flat<Days>, bills: List<Text> }

pub data Days is Json { first_day: Date, last_day: Date, days: Int }

pub data MeterView is Json {
  id: Text,
  serial: Text,
  utility: Utility,
  unit: Text,
  figures: Flat<Figures>,
  bills: List<LineView>,
  timeline: List<StretchView>,
}

pub data LineView is Json {
  bill: Flat<BillView>,
  share: Int,
  counted: Int,
  superseded: Int,
  disputed: Int,
  preferred_over: List<Preference>,
}

pub type Evidence = actual | estimated | gap | overlap

pub data StretchView { days: Flat<Days>, status: Evidence, counted_from: Text?, bills: List<Text> }

pub StretchView is Json { writes_null = true }

pub fn manifest(state: State, year: Year, reports: [(Text, SiteReport)]) -> Manifest {
  claim adds_up(result.totals, result.sites.flat_map(site => site.meters))

  sites = reports.map(((id, report)) => site_view(state, id, report))
  var tally = Tally()
  for at, site in sites {
    invariant identical(tally.meters, sites[..at].flat_map(it => it.meters))

    tally.add_all(site.meters)
  }

  Manifest { year, closed: state.closed_years.get(year), totals: tally.finish(), sites }
}

pub fn site_view(state: State, id: Str, report: SiteReport) -> SiteView {
  claim adds_up(result.totals, result.meters)

  meters = report.meters.map(meter => meter_view(state, meter))
  var tally = Tally()
  tally.add_all(meters)
  SiteView {
    id,
    name: report.name,
    totals: tally.finish(),
    gaps: meters.flat_map(meter => meter.findings(:gap)),
    overlaps: meters.flat_map(meter => meter.findings(:overlap)),
    meters,
  }
}

fn MeterView.findings(self, status: Evidence) -> List<Finding> {
  found = @timeline.filter(stretch => stretch.status == status)
  found.map(stretch => Finding {
    meter: @id,
    serial: @serial,
    days: stretch.days,
    bills: stretch.bills,
  })
}

fn meter_view(state: State, report: MeterReport) -> MeterView {
  MeterReport { id, meter, statement } = report
  MeterView {
    id,
    serial: meter.serial,
    utility: meter.utility,
    unit: meter.unit,
    figures: Flat(statement.figures()),
    bills: statement.lines.map(line => line_view(state, line)),
    timeline: statement.stretches.map(stretch => stretch_view(statement, stretch)),
  }
}

fn line_view(state: State, line: Line) -> LineView {
  Line { entry, share, counted, superseded, disputed } = line
  bill = state.bills.get(entry.id) else panic("a report only cites bills that are stored")
  LineView {
    bill: Flat(bills.view_of(entry.id, bill)),
    share,
    counted,
    superseded,
    disputed,
    preferred_over: entry.preferences,
  }
}

fn stretch_view(statement: Statement, stretch: Stretch) -> StretchView {
  counted = stretch.counted.map(bill => statement.lines[bill].entry)
  status: Evidence = match counted?.reading {
    some(:actual) => :actual
    some(:estimated) => :estimated
    none => if stretch.is_gap() { :gap } else { :overlap }
  }

  StretchView {
    days: Flat(days_of(stretch.period)),
    status,
    counted_from: counted?.id,
    bills: stretch.bills.map(bill => statement.lines[bill].entry.id),
  }
}

fn days_of(period: Period) -> Days {
  Days { first_day: period.first_day(), last_day: period.last_day(), days: period.days() }
}
