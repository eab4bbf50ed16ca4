// The stored data, and the rules that every change to it has to follow.
import time { Year }
import server/saved_state { Tx }
import server/store
import ./archive { Archive, ReportKey }
import ./periods { Period }
import ./roles { first_account_rank, office_rank, Role }
import ./rows {
  Bill, BillIndexes, Closing, Grant, Meter, MeterIndexes, PreferenceIndexes, Restating, Site,
  SiteIndexes, Voiding,
}
import ./timeline { Preference }

pub const max_restatements = 10

pub type State {
  pub grants: store.Table<Text, Grant> = store.Table(),  // by account id
  pub sites: store.Table<Text, Site, store.InMemory, SiteIndexes> = store.Table(),
  pub meters: store.Table<Text, Meter, store.InMemory, MeterIndexes> = store.Table(),
  pub bills: store.Table<Text, Bill, store.InMemory, BillIndexes> = store.Table(),

  // By the ids of the bill that's preferred and the one that isn't.
  pub preferences: store.Table<(Text, Text), Preference, store.InMemory, PreferenceIndexes> =
    store.Table(),

  pub voids: store.Table<Text, Voiding> = store.Table(),  // by bill id

  pub closed_years: store.Table<Int, Closing> = store.Table(),
  pub restatements: store.Table<(Int, Int), Restating> = store.Table(),  // by year and number

  // The reports of each closing and restatement, as they stood then.
  pub archive: Archive = Archive(),
}

pub State is store.Tables { archive as store.flat }

pub const database = saved_state.Database<State>.new()

pub fn State.role_of(self, account: Str, rank: Int) -> Role {
  claim (result is :office) == (rank >= office_rank)
  claim if result is :auditor { @grants.row(account) is some(:auditor) }
  claim if result is :manager(sites) {
    every site in sites {
      @grants.row(account) is some(:manager(own)) and own.has(site)
    }
  }

  if rank >= office_rank { return :office }
  match @grants.get(account) {
    some(:auditor) => :auditor
    some(:manager(sites)) => :manager(sites)
    none => :manager([])
  }
}

// A closed year's original is its version 0, and its restatements are numbered from 1.
pub fn State.latest_version(self, year: Int) -> Int { @restatements.count_under(year) }

fn State.has_version(self, year: Int, version: Int) -> Bool {
  if version == 0 { @closed_years.has(year) } else { @restatements.has((year, version)) }
}

// The name of the person who is making a change, to keep with what they did.
pub fn author_name(tx: Tx) -> Text {
  tx.members.get(tx.user_id)?.name else panic("only someone with an account can make this change")
}

fn State.lets_change(self, role: Role, changed: Bill?) -> Bool {
  changed is some(bill)
    and @meters.get(bill.meter) is some(meter)
    and role.may(:change_bills(meter.site))
}

// A day outside its meter's service is in no report, so a bill for it would be lost.
pub fn State.is_in_service(self, bill: Bill) -> Bool {
  @meters.get(bill.meter) is some(meter) and meter.service().contains(bill.usage.period)
}

// A timeline lists all of a day's bills and compares them in pairs, so this keeps a report's size
// and time in proportion to its bills. It's room for an estimate that's reissued every month.
pub const max_bills_per_day = 20

// The most of the meter's bills that cover any one day of `period`.
pub fn State.most_bills_on_a_day(self, meter: Str, period: Period) -> Int {
  var most = 0
  (first_year, last_year) = period.year_range()
  for year in first_year..=last_year {
    bills = @bills.all_with_key(it => it.meter_and_year, (meter, year)).values()
    parts = bills.filter_map(bill => bill.usage.period.intersection(period))

    // The count only goes up on a day when one of them begins.
    for one in parts { most = max(most, parts.count(other => other.has(one.first))) }
  }

  most
}

// Whether a meter's bills, if it has any, would mean the same if it were replaced by `new_meter`,
// or removed if that's none. A voided bill still needs its unit, but not its days.
pub fn State.bills_allow(self, id: Str, old_meter: Meter, new_meter: Meter?) -> Bool {
  claim result == every bill_id: Text {
    if @bills.row(bill_id) is some(bill) and bill.meter == id {
      new_meter is some(meter)
        and (meter.site, meter.utility, meter.unit)
          == (old_meter.site, old_meter.utility, old_meter.unit)
        and (@voids.row(bill_id) is not none or meter.service().contains(bill.usage.period))
    }
  }

  @bills.all_with_key(it => it.meter, id).to_list().all(((bill_id, bill)) => {
    new_meter is some(meter)
      and (meter.site, meter.utility, meter.unit)
        == (old_meter.site, old_meter.utility, old_meter.unit)
      and (@voids.has(bill_id) or meter.service().contains(bill.usage.period))
  })
}

// Reports go from sites to meters to bills, and over each meter's days of service. So this is what
// it takes for every bill to be in one, with all of its days unless it's voided.
pub spec fn State.has_no_strays(self) -> Bool {
  (every id: Text {
    if @meters.row(id) is some(meter) { @sites.row(meter.site) is not none }
  })
    and every id: Text {
      if @bills.row(id) is some(bill) {
        @meters.row(bill.meter) is some(meter)
          and (@voids.row(id) is not none or meter.service().contains(bill.usage.period))
      }
    }
}

// Every bill that has a day in the year is listed in one of this version's stored reports.
pub spec fn State.cites_every_bill_of(self, year: Year, version: Int) -> Bool {
  every id: Text {
    if @bills.row(id) is some(bill) and bill.usage.period.overlaps(Period.of_year(year)) {
      any site: Text {
        @archive.report((year, version, site)) is some(report) and report.cites(id)
      }
    }
  }
}

// Each preference is between two stored bills of one meter. The timeline goes by its `over`, and
// withdrawing it goes by its key, so those have to agree.
pub spec fn State.has_sound_preferences(self) -> Bool {
  every ids: (Text, Text) {
    if @preferences.row(ids) is some(preference) {
      preference.over == ids.1
        and @bills.row(ids.0) is some(chosen)
        and @bills.row(ids.1) is some(rejected)
        and chosen.meter == rejected.meter
    }
  }
}

// Whatever any version of a closed year links to is known to be cited, and is there to download.
pub spec fn State.has_what_is_cited(self) -> Bool {
  @archive.has_true_citations() and every id: Text {
    if @archive.lists_as_cited(id) { @bills.row(id) is not none }
  }
}

pub proof fn new_state_is_valid() {
  claim State {}.has_no_strays(), State {}.has_sound_preferences(), State {}.has_what_is_cited()
}

pub State is saved_state.Stored {
  keeps_members = true
  keeps_files = true

  // This runs after every change, whichever route made it. If a rule is broken, nothing is saved.
  fn rules(before: State, after: State, edit tx: Tx) {
    // A new table won't compile until it's listed here.
    State {
      grants,
      sites,
      meters,
      bills,
      preferences,
      voids,
      closed_years,
      restatements,
      archive,
    } = after

    role = before.role_of(tx.user_id, tx.role)
    is_office_work = grants.all_changes(before.grants, (_, _, _) => role is :office)
      and sites.all_changes(before.sites, (_, _, _) => role is :office)
      and meters.all_changes(before.meters, (_, _, _) => role is :office)
      and closed_years.all_changes(before.closed_years, (_, _, _) => role is :office)
    tx.guard_rule(
      "only the office changes roles, sites and meters, and closes years",
      is_office_work,
    )

    adds_to_office = tx.members.new_roles().any(given => given.role == office_rank)
    tx.guard_rule(
      "only the first account adds to the office",
      not adds_to_office or tx.role >= first_account_rank,
    )

    is_own_site = bills.all_changes(
      before.bills,
      (_, old_bill, new_bill) => before.lets_change(role, old_bill else new_bill),
    )
      and preferences.all_changes(
        before.preferences,
        ((id, _), _, _) => before.lets_change(role, before.bills.get(id)),
      )
    tx.guard_rule("only the office and a site's managers change its bills", is_own_site)

    is_unedited = bills.all_changes(before.bills, (_, old_bill, new_bill) => {
      old_bill is not some(was) or new_bill is not some(bill) or bill.is_marking_of(was)
    })

    kept_unedited = tx.keeps_rule("a bill is never edited, except to mark it", is_unedited)
    proved require kept_unedited

    fits_meter = bills.all_changes(
      before.bills,
      (_, _, new_bill) => new_bill is not some(bill) or after.is_in_service(bill),
    )
      and meters.all_changes(before.meters, (id, old_meter, new_meter) => {
        old_meter is not some(meter) or after.bills_allow(id, meter, new_meter)
      })

    kept_meter = tx.keeps_rule(
      "a bill keeps its meter and its unit, and its days of service unless it's voided",
      fits_meter,
    )
    proved require kept_meter

    // Marking adds no day, so it needs no room, even among bills that are older than the limit.
    has_room = bills.all_changes(before.bills, (_, old_bill, new_bill) => {
      old_bill is not none
        or new_bill is not some(bill)
        or after.most_bills_on_a_day(bill.meter, bill.usage.period) <= max_bills_per_day
    })

    tx.guard_rule("no day of a meter has too many bills", has_room)

    // A meter that was registered twice could have each of its days counted twice.
    has_own_serial = meters.all_changes(before.meters, (_, old_meter, new_meter) => {
      new_meter is not some(meter)
        or (old_meter is some(was) and meter.has_serial_of(was))
        or meters.count_by(it => it.serial, meter.serial_key()) == 1
    })

    tx.guard_rule("no meter is given a serial that matches another's", has_own_serial)

    has_site = meters.all_new_values(before.meters, meter => meter.site, site => sites.has(site))
      and sites.all_changes(
        before.sites,
        (id, _, _) => sites.has(id) or meters.count_by(it => it.site, id) == 0,
      )
    kept_site = tx.keeps_rule("every meter is at a site", has_site)
    proved require kept_site

    is_filed = preferences.all_changes(before.preferences, ((id, other), _, new_preference) => {
      new_preference is not some(preference)
        or (preference.over == other and not preferences.has((other, id)))
    })

    kept_filed =
      tx.keeps_rule("a preference is kept under its two bills, and has no opposite", is_filed)
    proved require kept_filed

    is_final = closed_years.all_old_rows(before.closed_years, _ => false)
      and restatements.all_old_rows(before.restatements, _ => false)
    kept_final = tx.keeps_rule("closing and restating are final", is_final)
    proved require kept_final

    tx.guard_rule(
      "only the office restates a year",
      restatements.all_changes(before.restatements, (_, _, _) => role is :office),
    )

    is_next_version = restatements.all_changes(before.restatements, ((year, number), _, _) => {
      before.closed_years.has(year)
        and number == before.latest_version(year) + 1
        and number <= max_restatements
    })

    kept_next_version = tx.keeps_rule(
      "a restatement is a closed year's next version, up to the limit",
      is_next_version,
    )
    proved require kept_next_version

    Archive { piece_counts, pieces, citations, closed_reports, restated_reports } = archive
    are_reports_final = piece_counts.all_changes(
      before.archive.piece_counts,
      ((year, version, _), was, _) => {
        was is none and after.has_version(year, version) and not before.has_version(year, version)
      },
    )
      and pieces.all_changes(before.archive.pieces, ((year, version, _, _), was, _) => {
        was is none and after.has_version(year, version) and not before.has_version(year, version)
      })
      and citations.all_old_rows(before.archive.citations, _ => false)
      and closed_reports.all_changes(before.archive.closed_reports, (_, _, _) => false)
      and restated_reports.all_changes(before.archive.restated_reports, (_, _, _) => false)

    kept_reports = tx.keeps_rule("a version's reports never change", are_reports_final)
    proved require kept_reports

    is_evidence_kept = bills.all_changes(
      before.bills,
      (id, old_bill, _) => old_bill is none or not archive.is_cited(id),
    )
    kept_evidence =
      tx.keeps_rule("a bill that a closed year cites is kept, with its file", is_evidence_kept)
    proved require kept_evidence

    is_voided_rightly =
      voids.all_changes(before.voids, (id, _, _) => role is :office and before.archive.is_cited(id))
    tx.guard_rule("only the office voids a bill, and only a cited one", is_voided_rightly)

    kept_voided = tx.keeps_rule("voiding is final", voids.all_old_rows(before.voids, _ => false))
    proved require kept_voided

    // These look at rows that the change didn't touch, so they're proved and never run.
    if not tx.skips_proof {
      proved require if before.has_no_strays() { after.has_no_strays() }
      proved require if before.has_sound_preferences() { after.has_sound_preferences() }
      proved require if before.has_sound_preferences() { is_own_site }
      proved require if before.has_what_is_cited() { after.has_what_is_cited() }

      proved require every key: ReportKey {
        if before.has_version(key.0, key.1) { archive.report(key) == before.archive.report(key) }
      }

      // So the rule above keeps the file of every bill that a year had when it closed or was
      // restated.
      proved require every year: Year {
        if before.has_no_strays() and closed_years.has(year) and not before.closed_years.has(year) {
          after.cites_every_bill_of(year, 0)
        }
      }

      proved require every year: Year {
        every number: Int {
          if before.has_no_strays()
              and restatements.has((year, number))
              and not before.restatements.has((year, number)) {
            after.cites_every_bill_of(year, number)
          }
        }
      }
    }
  }
}
