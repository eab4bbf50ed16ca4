// A report as it's sent: each total leads to its meters, their bills and the bills' files.
part proofs/report_views

import format { Flat }
import json { Json }
import time { Date, Year }
import ./bill_views { BillView }
import ./periods { Period }
import ./rows { Closing, Utility }
import ./site_reports { MeterReport, SiteReport, VoidedBill }
import ./state { State }
import ./statements { Figures, Line, Statement }
import ./timeline { has_no_bill, is_unresolved, Preference, Stretch }
import ./totals { adds_up, Total }

pub data Manifest { year: Year, closed: Closing?, totals: List<Total>, sites: List<SiteView> }
pub Manifest is Json { writes_null = true }

pub data SiteView {
  id: Text,
  name: Text,
  totals: List<Total>,
  gaps: List<Finding>,
  overlaps: List<Finding>,
  meters: List<MeterView>,
  voided: List<VoidedView> = [],
}

// An empty `voided` is left out, so a year that closed before there was one keeps its bytes.
pub SiteView is Json { omits_defaults = true }

pub data VoidedView is Json { bill: Flat<BillView>, share: Int }

// A gap, which has no bills, or an unresolved overlap.
pub data Finding is Json { meter: Text, serial: Text, days: Flat<Days>, bills: List<Text> }

pub data Days is Json { first_day: Date, last_day: Date, days: Int }

pub data MeterView is Json {
  id: Text,
  serial: Text,
  utility: Utility,
  unit: Text,
  figures: Flat<Figures>,
  bills: List<LineView>,
  timeline: List<StretchView>,
}

pub data LineView is Json {
  bill: Flat<BillView>,
  share: Int,
  counted: Int,
  superseded: Int,
  disputed: Int,
  preferred_over: List<Preference>,
}

pub type Evidence = actual | estimated | gap | overlap

pub data StretchView { days: Flat<Days>, status: Evidence, counted_from: Text?, bills: List<Text> }

pub StretchView is Json { writes_null = true }

// The manifest has each site's report, and the totals of all their meters.
pub spec fn shows_year(view: Manifest, reports: [(Text, SiteReport)]) -> Bool {
  view.sites.size == reports.size
    and (every at, site in view.sites {
      site.id == reports[at].0 and shows_site(site, reports[at].1)
    })
    and adds_up(view.totals, view.sites.flat_map(site => site.meters))
}

// The view has each of the report's meters, their totals, gaps and overlaps, and its voided bills.
pub spec fn shows_site(view: SiteView, report: SiteReport) -> Bool {
  view.name == report.name
    and view.meters.size == report.meters.size
    and (every at, meter in view.meters { shows_meter(meter, report.meters[at]) })
    and adds_up(view.totals, view.meters)
    and lists(view.gaps, view.meters, :gap)
    and lists(view.overlaps, view.meters, :overlap)
    and view.voided.size == report.voided.size
    and every at, voided in view.voided { shows_voided(voided, report.voided[at]) }
}

spec fn shows_voided(view: VoidedView, voided: VoidedBill) -> Bool {
  view.bill.value.id == voided.id
    and view.bill.value.void == voided.void
    and view.share == voided.share
}

// The findings are just the stretches of these meters that have this status.
spec fn lists(findings: [Finding], meters: [MeterView], status: Evidence) -> Bool {
  (every meter in meters {
    every stretch in meter.timeline {
      if stretch.status == status {
        any finding in findings { is_about(finding, meter, stretch) }
      }
    }
  })
    and every finding in findings {
      any meter in meters {
        any stretch in meter.timeline {
          stretch.status == status and is_about(finding, meter, stretch)
        }
      }
    }
}

spec fn is_about(finding: Finding, meter: MeterView, stretch: StretchView) -> Bool {
  finding.meter == meter.id
    and finding.serial == meter.serial
    and finding.days.value == stretch.days.value
    and finding.bills == stretch.bills
}

pub spec fn shows_meter(view: MeterView, report: MeterReport) -> Bool {
  (meter, statement) = (report.meter, report.statement)
  view.id == report.id
    and view.serial == meter.serial
    and view.utility == meter.utility
    and view.unit == meter.unit
    and statement.has_figures(view.figures.value)
    and view.bills.size == statement.lines.size
    and (every at, line in view.bills { shows_line(line, statement.lines[at]) })
    and view.timeline.size == statement.stretches.size
    and every at, stretch in view.timeline {
      shows_stretch(stretch, statement.stretches[at], statement.lines)
    }
}

spec fn shows_line(view: LineView, line: Line) -> Bool {
  view.bill.value.id == line.entry.id
    and (view.share, view.counted, view.superseded, view.disputed)
      == (line.share, line.counted, line.superseded, line.disputed)
    and view.preferred_over == line.entry.preferences
}

spec fn shows_stretch(view: StretchView, stretch: Stretch, lines: [Line]) -> Bool {
  view.days.value.are(stretch.period)
    and view.bills.size == stretch.bills.size
    and (every at, id in view.bills {
      lines.get(stretch.bills[at]) is some(line) and line.entry.id == id
    })
    and if stretch.counted is some(bill) {
      lines.get(bill) is some(line)
        and view.counted_from == line.entry.id
        and view.status == if line.entry.reading is :actual { Evidence.actual } else { :estimated }
    } else {
      view.counted_from is none
        and view.status == if stretch.bills.is_empty() { Evidence.gap } else { :overlap }
    }
}

spec fn Days.are(self, period: Period) -> Bool {
  time.epoch_day(@first_day) == period.first
    and time.epoch_day(@last_day) == period.last
    and @days == period.last - period.first + 1
}

pub fn manifest(state: State, year: Year, reports: [(Text, SiteReport)]) -> Manifest {
  claim result.year == year and result.closed == state.closed_years.row(year)
  claim shows_year(result, reports)

  sites = reports.map(((id, report)) => site_view(state, id, report))
  Manifest { year, closed: state.closed_years.get(year), totals: totals.of_sites(sites), sites }
}

pub fn site_view(state: State, id: Str, report: SiteReport) -> SiteView {
  claim result.id == id and shows_site(result, report)

  meters = report.meters.map(meter => meter_view(state, meter))
  SiteView {
    id,
    name: report.name,
    totals: totals.of_meters(meters),
    gaps: findings_in(meters, :gap),
    overlaps: findings_in(meters, :overlap),
    meters,
    voided: report.voided.map(voided => voided_view(state, voided)),
  }
}

fn voided_view(state: State, voided: VoidedBill) -> VoidedView {
  claim shows_voided(result, voided)
  claim state.bills.row(voided.id) is some(stored)
    and identical(result.bill.value, bill_views.view_of(voided.id, stored, voided.void))

  VoidedBill { id, void, share } = voided
  bill = state.bills.get(id) else panic("a report only cites bills that are stored")
  VoidedView { bill: Flat(bill_views.view_of(id, bill, void)), share }
}

fn findings_in(meters: [MeterView], status: Evidence) -> List<Finding> {
  claim lists(result, meters, status)

  meters.flat_map(meter => meter.findings(status))
}

fn MeterView.findings(self, status: Evidence) -> List<Finding> {
  claim every stretch in @timeline {
    if stretch.status == status {
      any finding in result { is_about(finding, self, stretch) }
    }
  }

  claim every finding in result {
    any stretch in @timeline {
      stretch.status == status and is_about(finding, self, stretch)
    }
  }

  found = @timeline.filter(stretch => stretch.status == status)
  found.map(stretch => Finding {
    meter: @id,
    serial: @serial,
    days: stretch.days,
    bills: stretch.bills,
  })
}

fn meter_view(state: State, report: MeterReport) -> MeterView {
  claim shows_meter(result, report)

  MeterReport { id, meter, statement } = report
  MeterView {
    id,
    serial: meter.serial,
    utility: meter.utility,
    unit: meter.unit,
    figures: Flat(statement.figures()),
    bills: statement.lines.map(line => line_view(state, line)),
    timeline: statement.stretches.map(stretch => stretch_view(statement, stretch)),
  }
}

// The bill wasn't voided when its line was worked out, and a closed year shows no later voiding.
fn line_view(state: State, line: Line) -> LineView {
  claim shows_line(result, line)
  claim state.bills.row(line.entry.id) is some(stored)
    and identical(result.bill.value, bill_views.view_of(line.entry.id, stored, none))

  Line { entry, share, counted, superseded, disputed } = line
  bill = state.bills.get(entry.id) else panic("a report only cites bills that are stored")
  LineView {
    bill: Flat(bill_views.view_of(entry.id, bill, none)),
    share,
    counted,
    superseded,
    disputed,
    preferred_over: entry.preferences,
  }
}

fn stretch_view(statement: Statement, stretch: Stretch) -> StretchView {
  claim shows_stretch(result, stretch, statement.lines)

  counted = stretch.counted.map(bill => statement.lines[bill].entry)
  status: Evidence = match counted?.reading {
    some(:actual) => :actual
    some(:estimated) => :estimated
    none => if stretch.is_gap() { :gap } else { :overlap }
  }

  StretchView {
    days: Flat(days_of(stretch.period)),
    status,
    counted_from: counted?.id,
    bills: stretch.bills.map(bill => statement.lines[bill].entry.id),
  }
}

fn days_of(period: Period) -> Days {
  claim result.are(period)

  Days { first_day: period.first_day(), last_day: period.last_day(), days: period.days() }
}
