// Compares two versions of a year, total by total and bill by bill.
part proofs/changes

import json { Json }
import ./report_views { Manifest, MeterView, shows_meter, shows_year }
import ./rows { Utility }
import ./site_reports { MeterReport, SiteReport }
import ./statements { Figures, Line }

// `before` and `after` are the bill's units that each version counts.
pub data BillChange is Json { id: Text, site: Text, meter: Text, before: Int, after: Int }

pub data Change is Json {
  utility: Utility,
  unit: Text,
  before: Figures,
  after: Figures,
  bills: List<BillChange>,
}

// What has a total of its own: a utility and a unit.
type Kind = (Utility, Text)

type Side = before | after

// What the two versions have of one kind, with the bills by id.
type Comparison {
  before: Figures = Figures {},
  after: Figures = Figures {},
  bills: Map<Text, BillChange> = Map(),
}
  claim @after.total - @before.total == @bills.values().sum(bill => bill.after - bill.before)
  claim every id, bill in @bills { bill.id == id }

// The units that a version counts of one kind, from one bill or, if that's none, from them all.
spec fn counted_in(reports: [(Text, SiteReport)], kind: Kind, bill: Text?) -> Int {
  reports.sum(site => counted_at(site.1.meters, kind, bill))
}

spec fn counted_at(meters: [MeterReport], kind: Kind, bill: Text?) -> Int {
  meters.sum(it => if (it.meter.utility, it.meter.unit) == kind {
    counted_by(it.statement.lines, bill)
  } else {
    0
  })
}

spec fn counted_by(lines: [Line], bill: Text?) -> Int {
  lines.sum(line => if bill is none or bill == line.entry.id { line.counted } else { 0 })
}

// The change has both versions' totals, and just the bills that they count differently, each once.
// Those bills' differences add up to the totals'.
spec fn Change.compares(self, before: [(Text, SiteReport)], after: [(Text, SiteReport)]) -> Bool {
  kind = (@utility, @unit)
  @before.total == counted_in(before, kind, none)
    and @after.total == counted_in(after, kind, none)
    and @after.total - @before.total == @bills.sum(bill => bill.after - bill.before)
    and @bills.all_distinct(bill => bill.id)
    and (every bill in @bills {
      bill.before == counted_in(before, kind, bill.id)
        and bill.after == counted_in(after, kind, bill.id)
        and bill.before != bill.after
    })
    and every id: Text {
      if counted_in(before, kind, id) != counted_in(after, kind, id) {
        any bill in @bills { bill.id == id }
      }
    }
}

// Each kind whose total or bills are counted differently has a change, and none has two.
pub spec fn are_between(
  changes: [Change],
  before: [(Text, SiteReport)],
  after: [(Text, SiteReport)],
) -> Bool {
  changes.all_distinct(change => (change.utility, change.unit))
    and (every change in changes { change.compares(before, after) })
    and every kind: Kind {
      every bill: Text? {
        if counted_in(before, kind, bill) != counted_in(after, kind, bill) {
          any change in changes { (change.utility, change.unit) == kind }
        }
      }
    }
}

// This goes by the reports and not by their manifests, which take far more memory.
pub fn between(before: [(Text, SiteReport)], after: [(Text, SiteReport)]) -> List<Change> {
  claim are_between(result, before, after)
  claim every change in result { change.before != change.after or not change.bills.is_empty() }

  // Kinds are met in the order of a manifest's totals, and the new version's have to come first.
  var kinds = Map<Kind, Comparison>()
  add_version(edit kinds, :after, after)
  add_version(edit kinds, :before, before)

  changes = kinds.map((kind, comparison) => comparison.change(kind))
  changes.filter(change => change.before != change.after or not change.bills.is_empty())
}

fn add_version(edit kinds: Map<Kind, Comparison>, side: Side, reports: [(Text, SiteReport)]) {
  claim has_gained_sites(kinds, old kinds, side, reports)

  for at, (site, report) in reports {
    invariant has_gained_sites(kinds, old kinds, side, reports[..at])

    add_site(edit kinds, side, site, report.meters)
  }
}

fn add_site(edit kinds: Map<Kind, Comparison>, side: Side, site: Str, meters: [MeterReport]) {
  claim has_gained_meters(kinds, old kinds, side, meters)

  for at, it in meters {
    invariant has_gained_meters(kinds, old kinds, side, meters[..at])

    kinds.get_or_insert((it.meter.utility, it.meter.unit), Comparison {}).add(side, site, it)
  }
}

fn Comparison.add(edit self, side: Side, site: Str, report: MeterReport) {
  claim every bill: Text? {
    has_gained(self, old self, side, bill, counted_by(report.statement.lines, bill))
  }

  lines = report.statement.lines
  for at, line in lines {
    // The bills so far are ahead of the figures, which catch up after the loop.
    invariant @bills.values().sum(bill => bill.after - bill.before)
      == @after.total
        - @before.total
        + (if side is :after { 1 } else { -1 }) * lines[..at].sum(it => it.counted)
    invariant every id, bill in @bills { bill.id == id }
    invariant every id: Text {
      gained(
        counts_of(@bills.get(id)),
        counts_of((old @bills).get(id)),
        side,
        counted_by(lines[..at], id),
      )
    }

    id = line.entry.id
    edit bill =
      @bills.get_or_insert(id, BillChange { id, site, meter: report.id, before: 0, after: 0 })
    match side {
      :before => bill.before += line.counted
      :after => bill.after += line.counted
    }
  }

  match side {
    :before => @before = @before.plus(report.statement.figures())
    :after => @after = @after.plus(report.statement.figures())
  }
}

fn Comparison.change(self, kind: Kind) -> Change {
  claim (result.utility, result.unit) == kind
    and result.before == @before
    and result.after == @after
  claim @after.total - @before.total == result.bills.sum(bill => bill.after - bill.before)
  claim result.bills.all_distinct(bill => bill.id)
  claim every bill in result.bills { @bills.get(bill.id) == bill and bill.before != bill.after }
  claim every id, bill in @bills {
    if bill.before != bill.after {
      any listed in result.bills { listed.id == id }
    }
  }

  var bills = @bills.values().filter(bill => bill.before != bill.after)
  bills.sort_by(bill => bill.id[..])  // Ids go up in order of upload.
  Change { utility: kind.0, unit: kind.1, before: @before, after: @after, bills }
}
