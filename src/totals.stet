// Adds up meters' figures, for a site or for the whole manifest.
import format { Flat }
import json { Json }
import ./report_views { MeterView, SiteView }
import ./rows { Utility }
import ./statements { Figures }

// Units aren't converted, so there's a total for each utility and unit.
pub data Total is Json { utility: Utility, unit: Text, figures: Flat<Figures>, meters: List<Text> }

// There's one total for each utility and unit that the meters have. It lists just those meters, and
// is the sum of their figures.
pub spec fn adds_up(totals: [Total], meters: [MeterView]) -> Bool {
  totals.all_distinct(total => (total.utility, total.unit))
    and (every meter in meters {
      any total in totals { total.utility == meter.utility and total.unit == meter.unit }
    })
    and every total in totals {
      is_sum_of(total, meters.filter(it => it.utility == total.utility and it.unit == total.unit))
    }
}

spec fn is_sum_of(total: Total, meters: [MeterView]) -> Bool {
  sum = total.figures.value
  meters.size > 0
    and total.meters == meters.map(it => it.id)
    and sum.total == meters.sum(it => it.figures.value.total)
    and sum.estimated == meters.sum(it => it.figures.value.estimated)
    and sum.gap_days == meters.sum(it => it.figures.value.gap_days)
    and sum.overlap_days == meters.sum(it => it.figures.value.overlap_days)
}

pub fn of_meters(meters: [MeterView]) -> List<Total> {
  claim adds_up(result, meters)

  var tally = Tally {}
  tally.add_all(meters)
  tally.finish()
}

pub fn of_sites(sites: [SiteView]) -> List<Total> {
  claim adds_up(result, sites.flat_map(site => site.meters))

  var tally = Tally {}
  for at, site in sites {
    invariant identical(tally.meters, sites[..at].flat_map(it => it.meters))

    tally.add_all(site.meters)
  }

  tally.finish()
}

// The totals of the meters that have been added so far.
type Tally {
  totals: Map<(Utility, Text), Total> = Map(),
  meters: ProofOnly<List<MeterView>> = proof_only([]),
}
  claim every meter in @meters { @totals.has((meter.utility, meter.unit)) }
  claim every key, total in @totals {
    key == (total.utility, total.unit)
      and is_sum_of(
        total,
        @meters.filter(it => it.utility == total.utility and it.unit == total.unit),
      )
  }

fn Tally.add(edit self, meter: MeterView) {
  claim identical(@meters, old @meters + [meter])

  MeterView { id, utility, unit, figures, .. } = meter
  if edit @totals.get((utility, unit)) is some(total) {
    total.figures = Flat(total.figures.value.plus(figures.value))
    total.meters.push(id)
  } else {
    @totals[(utility, unit)] = Total { utility, unit, figures, meters: [id] }
  }

  @meters = proof_only(@meters + [meter])
}

fn Tally.add_all(edit self, meters: [MeterView]) {
  claim identical(@meters, old @meters + meters)

  for meter in meters { @add(meter) }
}

fn Tally.finish(self) -> List<Total> {
  claim adds_up(result, @meters)

  @totals.values()
}
