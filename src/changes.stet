// Compares two versions of a year, total by total and bill by bill.
import json { Json }
import ./state { MeterReport, SiteReport, Utility }
import ./statements { Figures }

// `before` and `after` are the bill's units that each version counts.
pub data BillChange is Json { id: Text, site: Text, meter: Text, before: Int, after: Int }

pub data Change is Json {
  utility: Utility,
  unit: Text,
  before: Figures,
  after: Figures,
  bills: List<BillChange>,
}

// What has a total of its own: a utility and a unit.
type Kind = (Utility, Text)

type Side = before | after

// What the two versions have of one kind, with the bills by id.
data Comparison {
  before: Figures = Figures {},
  after: Figures = Figures {},
  bills: Map<Text, BillChange> = Map(),
}

// This goes by the reports and not by their manifests, which take far more memory.
pub fn between(before: [(Text, SiteReport)], after: [(Text, SiteReport)]) -> List<Change> {
  // Kinds are met in the order of a manifest's totals, and the new version's have to come first.
  var kinds = Map<Kind, Comparison>()
  for (site, report) in after { add_site(edit kinds, :after, site, report) }
  for (site, report) in before { add_site(edit kinds, :before, site, report) }

  changes = kinds.map((kind, comparison) => comparison.change(kind))
  changes.filter(change => change.before != change.after or not change.bills.is_empty())
}

fn add_site(edit kinds: Map<Kind, Comparison>, side: Side, site: Str, report: SiteReport) {
  for it in report.meters {
    kinds.get_or_insert((it.meter.utility, it.meter.unit), Comparison {}).add(side, site, it)
  }
}

fn Comparison.add(edit self, side: Side, site: Str, report: MeterReport) {
  match side {
    :before => @before = @before.plus(report.statement.figures())
    :after => @after = @after.plus(report.statement.figures())
  }

  for line in report.statement.lines {
    id = line.entry.id
    edit bill =
      @bills.get_or_insert(id, BillChange { id, site, meter: report.id, before: 0, after: 0 })
    match side {
      :before => bill.before += line.counted
      :after => bill.after += line.counted
    }
  }
}

fn Comparison.change(self, kind: Kind) -> Change {
  var bills = @bills.values().filter(bill => bill.before != bill.after)
  bills.sort_by(bill => bill.id[..])  // Ids go up in order of upload.
  Change { utility: kind.0, unit: kind.1, before: @before, after: @after, bills }
}
