// The terms for the loops in changes.stet, and what follows from its claims.
part of changes

// What's been counted so far, before and after.
spec fn counts_of(change: BillChange?) -> (Int, Int) {
  if change is some(bill) { (bill.before, bill.after) } else { (0, 0) }
}

spec fn counts_in(comparison: Comparison?, bill: Text?) -> (Int, Int) {
  found = comparison else return (0, 0)
  if bill is some(id) {
    counts_of(found.bills.get(id))
  } else {
    (found.before.total, found.after.total)
  }
}

// One side has gained these units, and the other is as it was.
spec fn gained(now: (Int, Int), was: (Int, Int), side: Side, units: Int) -> Bool {
  match side {
    :before => now.0 == was.0 + units and now.1 == was.1
    :after => now.0 == was.0 and now.1 == was.1 + units
  }
}

spec fn has_gained(
  now: Comparison?,
  was: Comparison?,
  side: Side,
  bill: Text?,
  units: Int,
) -> Bool {
  gained(counts_in(now, bill), counts_in(was, bill), side, units)
}

spec fn has_gained_meters(
  now: Map<Kind, Comparison>,
  was: Map<Kind, Comparison>,
  side: Side,
  meters: [MeterReport],
) -> Bool {
  every kind: Kind {
    every bill: Text? {
      has_gained(now.get(kind), was.get(kind), side, bill, counted_at(meters, kind, bill))
    }
  }
}

spec fn has_gained_sites(
  now: Map<Kind, Comparison>,
  was: Map<Kind, Comparison>,
  side: Side,
  reports: [(Text, SiteReport)],
) -> Bool {
  every kind: Kind {
    every bill: Text? {
      has_gained(now.get(kind), was.get(kind), side, bill, counted_in(reports, kind, bill))
    }
  }
}

// The manifest's total for one kind, or 0 if it has none.
spec fn total_in(manifest: Manifest, kind: Kind) -> Int {
  manifest.totals.first_where(it => (it.utility, it.unit) == kind)?.figures.value.total else 0
}

// Each total that's sent differs from the previous version's by exactly the sum of the differences
// that are listed for its bills, so one that has no change is the same.
pub proof fn totals_move_by_their_bills(
  was: Manifest,
  now: Manifest,
  before: [(Text, SiteReport)],
  after: [(Text, SiteReport)],
  changes: [Change],
  kind: Kind,
) {
  require shows_year(was, before), shows_year(now, after), are_between(changes, before, after)
  claim if changes.first_where(it => (it.utility, it.unit) == kind) is some(change) {
    change.before.total == total_in(was, kind)
      and change.after.total == total_in(now, kind)
      and total_in(now, kind) - total_in(was, kind)
        == change.bills.sum(bill => bill.after - bill.before)
  } else {
    total_in(now, kind) == total_in(was, kind)
  }

  // Both manifests' totals are the sums that `are_between` speaks of.
  a_total_is_what_is_counted(was, before, kind)
  a_total_is_what_is_counted(now, after, kind)
}

proof fn a_total_is_what_is_counted(manifest: Manifest, reports: [(Text, SiteReport)], kind: Kind) {
  require shows_year(manifest, reports)
  claim total_in(manifest, kind) == counted_in(reports, kind, none)

  sites_add_up(manifest, reports, kind, reports.size)
}

spec fn sum_of(meters: [MeterView], kind: Kind) -> Int {
  meters.filter(it => it.utility == kind.0 and it.unit == kind.1).sum(it => it.figures.value.total)
}

proof fn sites_add_up(manifest: Manifest, reports: [(Text, SiteReport)], kind: Kind, count: Int) {
  require shows_year(manifest, reports), 0 <= count <= reports.size
  claim sum_of(manifest.sites[..count].flat_map(site => site.meters), kind)
    == counted_in(reports[..count], kind, none)
  decreases count

  if count > 0 {
    sites_add_up(manifest, reports, kind, count - 1)
    meters = reports[count - 1].1.meters
    meters_add_up(manifest.sites[count - 1].meters, meters, kind, meters.size)
  }
}

proof fn meters_add_up(views: [MeterView], meters: [MeterReport], kind: Kind, count: Int) {
  require views.size == meters.size, 0 <= count <= meters.size
  require every at, view in views { shows_meter(view, meters[at]) }
  claim sum_of(views[..count], kind) == counted_at(meters[..count], kind, none)
  decreases count

  if count > 0 { meters_add_up(views, meters, kind, count - 1) }
}
