// What follows from the claims in report_views.stet.
part of report_views

spec fn Days.has(self, day: Int) -> Bool {
  time.epoch_day(@first_day) <= day <= time.epoch_day(@last_day)
}

spec fn is_listed(findings: [Finding], meter: Str, day: Int) -> Bool {
  any finding in findings { finding.meter == meter and finding.days.value.has(day) }
}

// A meter's day is in a site's `gaps` just if it's a day of service in the year that no bill
// covers, and in its `overlaps` just if bills cover it and none of them is counted.
pub proof fn every_gap_and_overlap_is_listed(
  view: SiteView,
  report: SiteReport,
  at: Int,
  window: Period,
  day: Int,
) {
  require shows_site(view, report),
    report.meters.all_distinct(it => it.id),
    0 <= at < report.meters.size

  spec meter = report.meters[at]
  spec entries = meter.statement.entries()

  require meter.statement.accounts_for(entries, window)

  claim is_listed(view.gaps, meter.id, day) == (window.has(day) and has_no_bill(entries, day))
  claim is_listed(view.overlaps, meter.id, day) == (window.has(day) and is_unresolved(entries, day))

  timeline_tells_of_day(view.meters[at], meter, window, day)
}

spec fn has_status(meter: MeterView, status: Evidence, day: Int) -> Bool {
  any stretch in meter.timeline { stretch.status == status and stretch.days.value.has(day) }
}

proof fn timeline_tells_of_day(view: MeterView, report: MeterReport, window: Period, day: Int) {
  spec entries = report.statement.entries()

  require shows_meter(view, report), report.statement.accounts_for(entries, window)

  claim has_status(view, :gap, day) == (window.has(day) and has_no_bill(entries, day))
  claim has_status(view, :overlap, day) == (window.has(day) and is_unresolved(entries, day))

  stretches = report.statement.stretches
  timeline.stretches_divide_the_days(stretches, entries, window.first, window.last + 1)
  prove every i, stretch in stretches {
    view.timeline[i].days.value.has(day) == stretch.period.has(day)
  }

  prove every i, stretch in stretches {
    if stretch.period.has(day) {
      (view.timeline[i].status == :gap) == has_no_bill(entries, day)
        and (view.timeline[i].status == :overlap) == is_unresolved(entries, day)
    }
  } by {
    timeline.stretch_tells_of_day(entries, stretch, day)
  }
}

// A report reads the same in any two states that agree on the bills that it cites. The store's
// rules keep those bills, and the report itself, once its year is closed.
pub proof fn a_report_reads_the_same(then: State, now: State, id: Str, report: SiteReport) {
  require every bill: Text {
    if report.cites(bill) { identical(now.bills.row(bill), then.bills.row(bill)) }
  }

  claim if site_view(then, id, report) returns was and site_view(now, id, report) returns view {
    identical(view, was)
  }

  prove every meter in report.meters {
    if meter_view(then, meter) returns was and meter_view(now, meter) returns view {
      identical(view, was)
    }
  }
}

pub proof fn a_manifest_reads_the_same(
  then: State,
  now: State,
  year: Year,
  reports: [(Text, SiteReport)],
) {
  require identical(now.closed_years.row(year), then.closed_years.row(year))
  require every (_, report) in reports {
    every bill: Text {
      if report.cites(bill) { identical(now.bills.row(bill), then.bills.row(bill)) }
    }
  }

  claim if manifest(then, year, reports) returns was and manifest(now, year, reports) returns view {
    identical(view, was)
  }

  prove every (id, report) in reports {
    if site_view(then, id, report) returns was and site_view(now, id, report) returns view {
      identical(view, was)
    }
  } by {
    a_report_reads_the_same(then, now, id, report)
  }
}
