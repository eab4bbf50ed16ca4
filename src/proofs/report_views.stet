// What follows from the claims in report_views.stet.
part of report_views

spec fn Days.has(self, day: Int) -> Bool {
  time.epoch_day(@first_day) <= day <= time.epoch_day(@last_day)
}

spec fn is_listed(findings: [Finding], meter: Str, day: Int) -> Bool {
  any finding in findings { finding.meter == meter and finding.days.value.has(day) }
}

// A meter's day is in a site's `gaps` just if it's a day of service in the year that no bill
// covers, and in its `overlaps` just if bills cover it and none of them is counted.
pub proof fn every_gap_and_overlap_is_listed(
  view: SiteView,
  report: SiteReport,
  at: Int,
  window: Period,
  day: Int,
) {
  require shows_site(view, report),
    report.meters.all_distinct(it => it.id),
    0 <= at < report.meters.size

  spec meter = report.meters[at]
  spec entries = meter.statement.entries()

  require meter.statement.accounts_for(entries, window)

  claim is_listed(view.gaps, meter.id, day) == (window.has(day) and has_no_bill(entries, day))
  claim is_listed(view.overlaps, meter.id, day) == (window.has(day) and is_unresolved(entries, day))

  prove every i, it in view.meters { it.id == report.meters[i].id }
  prove view.meters.all_distinct(it => it.id)
  findings_follow_the_timeline(view.gaps, view.meters, :gap, at, day)
  findings_follow_the_timeline(view.overlaps, view.meters, :overlap, at, day)
  timeline_tells_of_day(view.meters[at], meter, window, day)
}

spec fn has_status(meter: MeterView, status: Evidence, day: Int) -> Bool {
  any stretch in meter.timeline { stretch.status == status and stretch.days.value.has(day) }
}

proof fn findings_follow_the_timeline(
  findings: [Finding],
  meters: [MeterView],
  status: Evidence,
  at: Int,
  day: Int,
) {
  require lists(findings, meters, status), meters.all_distinct(it => it.id), 0 <= at < meters.size
  claim is_listed(findings, meters[at].id, day) == has_status(meters[at], status, day)
}

proof fn timeline_tells_of_day(view: MeterView, report: MeterReport, window: Period, day: Int) {
  spec entries = report.statement.entries()

  require shows_meter(view, report), report.statement.accounts_for(entries, window)

  claim has_status(view, :gap, day) == (window.has(day) and has_no_bill(entries, day))
  claim has_status(view, :overlap, day) == (window.has(day) and is_unresolved(entries, day))

  stretches = report.statement.stretches
  timeline.stretches_divide_the_days(stretches, entries, window.first, window.last + 1)
  prove every i, stretch in stretches {
    view.timeline[i].days.value.has(day) == stretch.period.has(day)
  }

  prove every i, stretch in stretches {
    if stretch.period.has(day) {
      (view.timeline[i].status == :gap) == has_no_bill(entries, day)
        and (view.timeline[i].status == :overlap) == is_unresolved(entries, day)
    }
  } by {
    timeline.stretch_tells_of_day(entries, stretch, day)
  }
}
