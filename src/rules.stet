// The rules that every change to the stored data has to follow, under the subjects of NOTES.md.
//
// Those inside `if not tx.skips_proof` look at rows that the change didn't touch, so they're proved
// and never run.
part of state

pub State is saved_state.Stored {
  keeps_members = true
  keeps_files = true

  // This runs after every change, whichever route made it. If a rule is broken, nothing is saved.
  fn rules(before: State, after: State, edit tx: Tx) {
    // A new table won't compile until it's listed here, as a reminder to give it rules.
    State {
      grants: _,
      sites: _,
      meters: _,
      bills: _,
      preferences: _,
      voids: _,
      closed_years: _,
      restatements: _,
      archive: _,
    } = after

    access_rules(before, after, edit tx)
    meter_rules(before, after, edit tx)
    bill_rules(before, after, edit tx)
    preference_rules(before, after, edit tx)
    version_rules(before, after, edit tx)
    citation_rules(before, after, edit tx)

    // What's true of a new state stays true. These lines have to be here, since the functions above
    // are proved for each route only if this one has a `proved require` of its own.
    if not tx.skips_proof {
      proved require if before.has_no_strays() { after.has_no_strays() }
      proved require if before.has_sound_preferences() { after.has_sound_preferences() }
      proved require if before.has_what_is_cited() { after.has_what_is_cited() }
    }
  }
}

pub proof fn new_state_is_valid() {
  claim State {}.has_no_strays(), State {}.has_sound_preferences(), State {}.has_what_is_cited()
}

// Who may change what. access.stet has who may read what.
fn access_rules(before: State, after: State, edit tx: Tx) {
  State { grants, sites, meters, bills, preferences, voids, closed_years, restatements, .. } = after
  role = before.role_of(tx.user_id, tx.role)

  is_office_work = grants.all_changes(before.grants, (_, _, _) => role is :office)
    and sites.all_changes(before.sites, (_, _, _) => role is :office)
    and meters.all_changes(before.meters, (_, _, _) => role is :office)
    and closed_years.all_changes(before.closed_years, (_, _, _) => role is :office)
  tx.guard_rule("only the office changes roles, sites and meters, and closes years", is_office_work)

  tx.guard_rule(
    "only the office restates a year",
    restatements.all_changes(before.restatements, (_, _, _) => role is :office),
  )

  is_voided_rightly =
    voids.all_changes(before.voids, (id, _, _) => role is :office and before.archive.is_cited(id))
  tx.guard_rule("only the office voids a bill, and only a cited one", is_voided_rightly)

  adds_to_office = tx.members.new_roles().any(given => given.role == office_rank)
  tx.guard_rule(
    "only a first account adds to the office",
    not adds_to_office or tx.role >= first_account_rank,
  )

  is_own_site = bills.all_changes(
    before.bills,
    (_, old_bill, new_bill) => before.lets_change(role, old_bill else new_bill),
  )
    and preferences.all_changes(
      before.preferences,
      ((id, _), _, _) => before.lets_change(role, before.bills.get(id)),
    )
  tx.guard_rule("only the office and a site's managers change its bills", is_own_site)

  if not tx.skips_proof {
    proved require if before.has_sound_preferences() { is_own_site }
  }
}

fn State.lets_change(self, role: Role, changed: Bill?) -> Bool {
  changed is some(bill)
    and @meters.get(bill.meter) is some(meter)
    and role.may(:change_bills(meter.site))
}

// A meter's serial, its site, and what its bills need of it.
fn meter_rules(before: State, after: State, edit tx: Tx) {
  State { sites, meters, bills, .. } = after

  // A meter that was registered twice could have each of its days counted twice.
  has_own_serial = meters.all_changes(before.meters, (_, old_meter, new_meter) => {
    new_meter is not some(meter)
      or (old_meter is some(was) and meter.has_serial_of(was))
      or meters.count_by(it => it.serial, meter.serial_key()) == 1
  })

  tx.guard_rule("no meter is given a serial that matches another's", has_own_serial)

  has_site = meters.all_new_values(before.meters, meter => meter.site, site => sites.has(site))
    and sites.all_changes(
      before.sites,
      (id, _, _) => sites.has(id) or meters.count_by(it => it.site, id) == 0,
    )
  kept_site = tx.keeps_rule("every meter is at a site", has_site)
  proved require kept_site

  fits_meter = bills.all_changes(
    before.bills,
    (_, _, new_bill) => new_bill is not some(bill) or after.is_in_service(bill),
  )
    and meters.all_changes(before.meters, (id, old_meter, new_meter) => {
      old_meter is not some(meter) or after.bills_allow(id, meter, new_meter)
    })

  kept_meter = tx.keeps_rule(
    "a bill keeps its meter and its unit, and its days of service unless it's voided",
    fits_meter,
  )
  proved require kept_meter
}

// Reports go from sites to meters to bills, and over each meter's days of service. So this is what
// it takes for every bill to be in one, with all of its days unless it's voided.
pub spec fn State.has_no_strays(self) -> Bool {
  (every id: Text {
    if @meters.row(id) is some(meter) { @sites.row(meter.site) is not none }
  })
    and every id: Text {
      if @bills.row(id) is some(bill) {
        @meters.row(bill.meter) is some(meter)
          and (@voids.row(id) is not none or meter.service().contains(bill.usage.period))
      }
    }
}

// Adding, marking and voiding a bill.
fn bill_rules(before: State, after: State, edit tx: Tx) {
  State { bills, voids, .. } = after

  // Marking adds no day, so it needs no room, even among bills that are older than the limit.
  has_room = bills.all_changes(before.bills, (_, old_bill, new_bill) => {
    old_bill is not none
      or new_bill is not some(bill)
      or after.most_bills_on_a_day(bill.meter, bill.usage.period) <= max_bills_per_day
  })

  tx.guard_rule("no day of a meter has too many bills", has_room)

  is_unedited = bills.all_changes(before.bills, (_, old_bill, new_bill) => {
    old_bill is not some(was) or new_bill is not some(bill) or bill.is_marking_of(was)
  })

  kept_unedited = tx.keeps_rule("a bill is never edited, except to mark it", is_unedited)
  proved require kept_unedited

  kept_voided = tx.keeps_rule("voiding is final", voids.all_old_rows(before.voids, _ => false))
  proved require kept_voided
}

fn preference_rules(before: State, after: State, edit tx: Tx) {
  State { preferences, .. } = after

  is_filed = preferences.all_changes(before.preferences, ((id, other), _, new_preference) => {
    new_preference is not some(preference)
      or (preference.over == other and not preferences.has((other, id)))
  })

  kept_filed =
    tx.keeps_rule("a preference is kept under its two bills, and has no opposite", is_filed)
  proved require kept_filed
}

// Each preference is between two stored bills of one meter. The timeline goes by its `over`, and
// withdrawing it goes by its key, so those have to agree.
pub spec fn State.has_sound_preferences(self) -> Bool {
  every ids: (Text, Text) {
    if @preferences.row(ids) is some(preference) {
      preference.over == ids.1
        and @bills.row(ids.0) is some(chosen)
        and @bills.row(ids.1) is some(rejected)
        and chosen.meter == rejected.meter
    }
  }
}

// When a version may be made, and that it never changes.
fn version_rules(before: State, after: State, edit tx: Tx) {
  State { closed_years, restatements, archive, .. } = after

  is_next_version = restatements.all_changes(before.restatements, ((year, number), _, _) => {
    before.closed_years.has(year)
      and number == before.latest_version(year) + 1
      and number <= max_restatements
  })

  kept_next_version =
    tx.keeps_rule("a restatement is a closed year's next version, up to the limit", is_next_version)
  proved require kept_next_version

  is_final = closed_years.all_old_rows(before.closed_years, _ => false)
    and restatements.all_old_rows(before.restatements, _ => false)
  kept_final = tx.keeps_rule("closing and restating are final", is_final)
  proved require kept_final

  Archive { piece_counts, pieces, citations, legacy_originals, legacy_restatements } = archive
  are_reports_final = piece_counts.all_changes(
    before.archive.piece_counts,
    ((year, version, _), was, _) => was is none and is_new_version(before, after, year, version),
  )
    and pieces.all_changes(before.archive.pieces, ((year, version, _, _), was, _) => {
      was is none and is_new_version(before, after, year, version)
    })
    and citations.all_old_rows(before.archive.citations, _ => false)
    and legacy_originals.all_changes(before.archive.legacy_originals, (_, _, _) => false)
    and legacy_restatements.all_changes(before.archive.legacy_restatements, (_, _, _) => false)

  kept_reports = tx.keeps_rule("a version's reports never change", are_reports_final)
  proved require kept_reports

  if not tx.skips_proof {
    proved require every key: ReportKey {
      (year, version, _) = key
      if before.has_version(year, version) { archive.report(key) == before.archive.report(key) }
    }
  }
}

fn is_new_version(before: State, after: State, year: Int, version: Version) -> Bool {
  after.has_version(year, version) and not before.has_version(year, version)
}

// A new version cites every bill of its year, and a cited bill is kept. So no scan that a year had
// when it was closed or restated is ever lost.
fn citation_rules(before: State, after: State, edit tx: Tx) {
  State { bills, archive, .. } = after

  is_evidence_kept = bills.all_changes(
    before.bills,
    (id, old_bill, _) => old_bill is none or not archive.is_cited(id),
  )
  kept_evidence =
    tx.keeps_rule("a bill that a closed year cites is kept, with its file", is_evidence_kept)
  proved require kept_evidence

  if not tx.skips_proof {
    proved require every year: Year {
      every version: Version {
        if before.has_no_strays() and is_new_version(before, after, year, version) {
          after.cites_every_bill_of(year, version)
        }
      }
    }
  }
}

// Every bill that has a day in the year is listed in one of this version's stored reports.
pub spec fn State.cites_every_bill_of(self, year: Year, version: Version) -> Bool {
  every id: Text {
    if @bills.row(id) is some(bill) and bill.usage.period.overlaps(Period.of_year(year)) {
      any site: Text {
        @archive.report((year, version, site)) is some(report) and report.cites(id)
      }
    }
  }
}

// Whatever any version of a closed year links to is known to be cited, and is there to download.
pub spec fn State.has_what_is_cited(self) -> Bool {
  @archive.has_true_citations() and every id: Text {
    if @archive.lists_as_cited(id) { @bills.row(id) is not none }
  }
}
