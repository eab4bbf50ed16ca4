// The stored data. rules.stet has the rules that every change to it has to follow.
part rules

import time { Year }
import server/saved_state { Tx }
import server/store
import ./archive { Archive, original, ReportKey, Version }
import ./periods { Period }
import ./roles { first_account_rank, office_rank, Role }
import ./rows {
  Bill, BillIndexes, Closing, Grant, Meter, MeterIndexes, PreferenceIndexes, Restating, Site,
  SiteIndexes, Voiding,
}
import ./timeline { Preference }

pub const max_restatements = 10

pub type State {
  pub grants: store.Table<Text, Grant> = store.Table(),  // by account id
  pub sites: store.Table<Text, Site, store.InMemory, SiteIndexes> = store.Table(),
  pub meters: store.Table<Text, Meter, store.InMemory, MeterIndexes> = store.Table(),
  pub bills: store.Table<Text, Bill, store.InMemory, BillIndexes> = store.Table(),

  // By the ids of the bill that's preferred and the one that isn't.
  pub preferences: store.Table<(Text, Text), Preference, store.InMemory, PreferenceIndexes> =
    store.Table(),

  pub voids: store.Table<Text, Voiding> = store.Table(),  // by bill id

  pub closed_years: store.Table<Int, Closing> = store.Table(),
  pub restatements: store.Table<(Int, Int), Restating> = store.Table(),  // by year and number

  // The reports of each closing and restatement, as they stood then.
  pub archive: Archive = Archive(),
}

pub State is store.Tables { archive as store.flat }

pub const database = saved_state.Database<State>.new()

pub fn State.role_of(self, account: Str, rank: Int) -> Role {
  claim (result is :office) == (rank >= office_rank)
  claim if result is :auditor { @grants.row(account) is some(:auditor) }
  claim if result is :manager(sites) {
    every site in sites {
      @grants.row(account) is some(:manager(own)) and own.has(site)
    }
  }

  if rank >= office_rank { return :office }
  match @grants.get(account) {
    some(:auditor) => :auditor
    some(:manager(sites)) => :manager(sites)
    none => :manager([])
  }
}

pub fn State.latest_version(self, year: Int) -> Version { @restatements.count_under(year) }

fn State.has_version(self, year: Int, version: Version) -> Bool {
  if version == original { @closed_years.has(year) } else { @restatements.has((year, version)) }
}

// The name of the person who is making a change, to keep with what they did.
pub fn author_name(tx: Tx) -> Text {
  tx.members.get(tx.user_id)?.name else panic("only someone with an account can make this change")
}

// A day outside its meter's service is in no report, so a bill for it would be lost.
pub fn State.is_in_service(self, bill: Bill) -> Bool {
  @meters.get(bill.meter) is some(meter) and meter.service().contains(bill.usage.period)
}

// A timeline lists all of a day's bills and compares them in pairs, so this keeps a report's size
// and time in proportion to its bills. It's room for an estimate that's reissued every month.
pub const max_bills_per_day = 20

// The most of the meter's bills that cover any one day of `period`.
pub fn State.most_bills_on_a_day(self, meter: Str, period: Period) -> Int {
  var most = 0
  (first_year, last_year) = period.year_range()
  for year in first_year..=last_year {
    bills = @bills.all_with_key(it => it.meter_and_year, (meter, year)).values()
    parts = bills.filter_map(bill => bill.usage.period.intersection(period))

    // The count only goes up on a day when one of them begins.
    for one in parts { most = max(most, parts.count(other => other.has(one.first))) }
  }

  most
}

// Whether a meter's bills, if it has any, would mean the same if it were replaced by `new_meter`,
// or removed if that's none. A voided bill still needs its unit, but not its days.
pub fn State.bills_allow(self, id: Str, old_meter: Meter, new_meter: Meter?) -> Bool {
  claim result == every bill_id: Text {
    if @bills.row(bill_id) is some(bill) and bill.meter == id {
      new_meter is some(meter)
        and (meter.site, meter.utility, meter.unit)
          == (old_meter.site, old_meter.utility, old_meter.unit)
        and (@voids.row(bill_id) is not none or meter.service().contains(bill.usage.period))
    }
  }

  @bills.all_with_key(it => it.meter, id).to_list().all(((bill_id, bill)) => {
    new_meter is some(meter)
      and (meter.site, meter.utility, meter.unit)
        == (old_meter.site, old_meter.utility, old_meter.unit)
      and (@voids.has(bill_id) or meter.service().contains(bill.usage.period))
  })
}
