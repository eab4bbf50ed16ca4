// These tests break each rule in rules.stet on purpose. The routes never do, so nothing else
// would notice if a rule were weakened or removed.
import server/attachments
import ./archive { Tampering }
import ./dates { date, period }
import ./drafting
import ./samples { bill_for, preference_over }
import ./usage { Reading, Usage }

const gas_meter = Meter {
  site: "depot",
  serial: "E-1",
  utility: :gas,
  unit: "kWh",
  first_day: date("2025-01-01"),
  last_day: none,
}

const closing = Closing { closed_by: "office", closed_at: Moment.epoch() }

fn State.close(edit self, year: time.Year) {
  @archive.add_version(year, original, drafting.drafts(self, year))
  @closed_years.put(year, closing)
}

// Ann manages the depot, Bo the lab, and Ida is an auditor. The year 2025 is closed.
fn sample() -> State {
  var state = State {}
  state.grants.put("ann", :manager(["depot"]))
  state.grants.put("bo", :manager(["lab"]))
  state.grants.put("ida", :auditor)
  state.sites.put("depot", Site { name: "Depot" })
  state.meters.put("m", gas_meter)
  state.bills.put("cited", bill_for("2025-12-01", "2025-12-31"))
  state.bills.put("open", bill_for("2026-01-01", "2026-01-31"))
  state.close(2025)
  state
}

fn is_allowed(user: Str, make_edit: fn(edit State)) -> Bool {
  var after = sample()
  make_edit(edit after)
  follows_rules(user, sample(), after)
}

fn follows_rules(user: Str, before: State, after: State) -> Bool {
  rank = if user == "office" { office_rank } else { 0 }
  var tx = saved_state.fake_tx(user, Moment.epoch(), rank)
  saved_state.run_rules(before, after, edit tx)
  tx.broken_rule is none
}

test "only the office changes roles, sites and meters, and closes years" {
  user = each("office", "ann", "ida", "")
  is_office = user == "office"
  expect is_allowed(user, state => state.grants.put("bo", :auditor)) == is_office
  expect is_allowed(user, state => state.sites.put("depot", Site { name: "Yard" })) == is_office
  expect is_allowed(user, state => state.meters.put("m", Meter { ..gas_meter, serial: "E-2" }))
    == is_office
  expect is_allowed(user, state => state.close(2026)) == is_office
}

test "only the office and a site's managers change its bills" {
  user = each("office", "ann", "bo", "ida", "")
  may = user == "office" or user == "ann"
  new_bill = bill_for("2026-02-01", "2026-02-28")
  preference = preference_over("cited")
  expect is_allowed(user, state => state.bills.put("new", new_bill)) == may
  expect is_allowed(user, state => state.bills.remove("open")) == may
  expect is_allowed(user, state => state.preferences.put(("open", "cited"), preference)) == may
}

test "a bill keeps its meter, its unit and its days of service" {
  expect not is_allowed(
    "office",
    state => state.bills.put("new", bill_for("2024-12-31", "2025-01-01")),
  )
  expect not is_allowed("office", state => state.meters.remove("m"))
  for changed in [
    Meter { ..gas_meter, unit: "MWh" },
    Meter { ..gas_meter, site: "lab" },
    Meter { ..gas_meter, last_day: date("2026-01-30") },
  ] {
    expect not is_allowed("office", state => state.meters.put("m", changed))
  }
}

// Some copies of a bill for one of two meters, within the six days around the end of 2026.
type Offset = Int where 0 <= it <= 5
type Copies = Int where 1 <= it <= 21
data Pile { is_spare: Bool, one_end: Offset, other_end: Offset, copies: Copies, reading: Reading }
type Piles = List<Pile> where it.size <= 8

test "a bill is refused just if one of its days has 20 already" (piles: Piles) {
  origin = period("2026-12-29", "2026-12-29").first
  var state = sample(), counts = Map<(Text, Int), Int>()
  state.meters.put("spare", Meter { ..gas_meter, serial: "E-2" })
  for Pile { is_spare, one_end, other_end, copies, reading } in piles {
    meter: Text = if is_spare { "spare" } else { "m" }
    (first, last) = (origin + min(one_end, other_end), origin + max(one_end, other_end))
    days = List.filled_by(last - first + 1, i => (meter, first + i))
    usage = Usage { period: Period { first, last }, quantity: 1 }
    bill = Bill { ..bill_for("2026-12-29", "2026-12-29"), meter, usage, reading }
    for _ in 0..copies {
      var after = copy state
      after.bills.insert("{state.bills.size()}", bill)
      has_room = days.all(day => (counts.get(day) else 0) < 20)
      expect follows_rules("ann", state, after) == has_room
      if not has_room { break }
      state = after
      for day in days { counts.increment(day) }
    }
  }
}

test "no meter is given a serial that matches another's, but those that match already can stay" {
  twin = Meter { ..gas_meter, serial: "e1" }
  expect not is_allowed("office", state => state.meters.put("twin", twin))
  expect is_allowed("office", state => state.meters.put("twin", Meter { ..twin, utility: :heat }))
  expect is_allowed("office", state => state.meters.put("m", twin))

  var before = sample()
  before.meters.put("twin", twin)
  for (edited, may) in [
    (Meter { ..twin, unit: "MWh" }, true),
    (Meter { ..twin, serial: "E-2" }, true),
    (Meter { ..twin, serial: "E 1" }, false),
  ] {
    var after = copy before
    after.meters.put("twin", edited)
    expect follows_rules("office", before, after) == may
  }
}

test "every meter is at a site" {
  stray = Meter { ..gas_meter, site: "lab", serial: "E-2" }
  expect not is_allowed("office", state => state.meters.put("stray", stray))
  expect not is_allowed("office", state => state.sites.remove("depot"))
  expect is_allowed("office", state => {
    state.sites.put("lab", Site { name: "Lab" })
    state.meters.put("stray", stray)
  })
}

test "a preference is kept under its two bills, and has no opposite" {
  expect not is_allowed(
    "ann",
    state => state.preferences.put(("open", "cited"), preference_over("open")),
  )
  expect not is_allowed("ann", state => {
    state.preferences.put(("open", "cited"), preference_over("cited"))
    state.preferences.put(("cited", "open"), preference_over("open"))
  })
}

test "no bill is edited, and one that's cited isn't removed" {
  for id in ["open", "cited"] {
    expect not is_allowed("office", state => {
      _ = state.bills.update(id, bill => { bill.file = attachments.fake_file("forged") })
    })
  }

  expect not is_allowed("office", state => state.bills.remove("cited"))
  expect not is_allowed("office", state => {
    state.close(2026)
    state.bills.remove("open")
  })
}

// This is `bill_for`'s bill from `first_day` to the day after `last_day_of_use`, once it's marked.
fn marked_bill(first_day: Str, last_day_of_use: Str) -> Bill {
  Bill { ..bill_for(first_day, last_day_of_use), read_to_read: true }
}

test "only the office and a site's managers mark a bill, and not a cited one" {
  user = each("office", "ann", "bo", "ida", "")
  (open, cited) = (marked_bill("2026-01-01", "2026-01-30"), marked_bill("2025-12-01", "2025-12-30"))
  expect is_allowed(user, state => state.bills.put("open", open)) == (user is "office" | "ann")
  expect not is_allowed(user, state => state.bills.put("cited", cited))
}

test "marking changes nothing that was typed or uploaded, and is final" {
  marked = marked_bill("2026-01-01", "2026-01-30")
  for edited in [
    marked_bill("2026-01-01", "2026-01-31"),
    marked_bill("2026-01-01", "2026-01-29"),
    marked_bill("2026-01-02", "2026-01-30"),
    Bill { ..marked, read_to_read: false },
    Bill { ..marked, usage: Usage { ..marked.usage, quantity: 2 } },
    Bill { ..marked, reading: :estimated },
    Bill { ..marked, file: attachments.fake_file("forged") },
  ] {
    expect not is_allowed("office", state => state.bills.put("open", edited))
  }

  var before = sample()
  before.bills.put("open", marked)
  for edited in [bill_for("2026-01-01", "2026-01-31"), marked_bill("2026-01-01", "2026-01-29")] {
    var after = copy before
    after.bills.put("open", edited)
    expect not follows_rules("office", before, after)
  }
}

test "a bill can be marked on days that had over 20 before there was a limit" {
  var before = sample()
  for number in 0..20 {
    before.bills.put("{number}", bill_for("2026-01-01", "2026-01-31"))
  }

  var after = copy before
  after.bills.put("open", marked_bill("2026-01-01", "2026-01-30"))
  expect follows_rules("ann", before, after)
}

const voiding = Voiding { reason: "x", voided_by: "office", voided_at: Moment.epoch() }

test "only the office voids a bill, and only a cited one" {
  user = each("office", "ann", "ida", "")
  expect is_allowed(user, state => state.voids.put("cited", voiding)) == (user == "office")
  for id in ["open", "unknown"] {
    expect not is_allowed(user, state => state.voids.put(id, voiding))
  }
}

fn is_allowed_once_voided(make_edit: fn(edit State)) -> Bool {
  var before = sample()
  before.bills.remove("open")
  before.voids.put("cited", voiding)
  var after = copy before
  make_edit(edit after)
  follows_rules("office", before, after)
}

test "voiding is final" {
  reworded = Voiding { ..voiding, reason: "y" }
  expect not is_allowed_once_voided(state => state.voids.put("cited", reworded))
  expect not is_allowed_once_voided(state => state.voids.remove("cited"))
  expect not is_allowed_once_voided(state => state.bills.remove("cited"))
}

test "a voided bill keeps its meter and its unit, but not its days of service" {
  (later, in_mwh) =
    (Meter { ..gas_meter, first_day: date("2026-01-01") }, Meter { ..gas_meter, unit: "MWh" })
  expect is_allowed_once_voided(state => state.meters.put("m", later))
  expect not is_allowed_once_voided(state => state.meters.put("m", in_mwh))
  expect not is_allowed_once_voided(state => state.meters.remove("m"))
}

fn State.tamper(edit self, tampering: Tampering, key: archive.ReportKey) {
  archive.tamper(edit @archive, tampering, key)
}

test "a closed year's reports never change" {
  expect not is_allowed("office", state => state.closed_years.remove(2025))
  expect not is_allowed("office", state => archive.remove_citation(edit state.archive, "cited"))
  tampering = each(Tampering.all)
  expect not is_allowed("office", state => state.tamper(tampering, (2025, original, "depot")))
  if tampering is :no_count | :no_piece { return }
  expect not is_allowed("office", state => state.tamper(tampering, (2025, original, "lab")))
  expect not is_allowed("office", state => state.tamper(tampering, (2026, original, "depot")))
}

const restating = Restating { reason: "x", restated_by: "office", restated_at: Moment.epoch() }

fn State.restate(edit self, year: time.Year, number: Int) {
  // The original's reports are there already.
  if number != original {
    @archive.add_version(year, number, drafting.drafts(self, year))
  }

  @restatements.put((year, number), restating)
}

test "only the office restates a year" {
  user = each("office", "ann", "ida", "")
  expect is_allowed(user, state => state.restate(2025, 1)) == (user == "office")
}

// The restatements cite the bill "late", which the original doesn't.
fn is_allowed_once_restated(times: Int, make_edit: fn(edit State)) -> Bool {
  var before = sample()
  before.bills.put("late", bill_for("2025-11-01", "2025-11-30"))
  for number in 1..=times { before.restate(2025, number) }
  var after = copy before
  make_edit(edit after)
  follows_rules("office", before, after)
}

test "a restatement is a closed year's next version, up to the tenth" {
  expect not is_allowed("office", state => state.restate(2026, 1))
  times = each(0, 1, 9, 10)
  for number in 0..=12 {
    if 1 <= number <= times { continue }
    expect is_allowed_once_restated(times, state => state.restate(2025, number))
      == (number == times + 1 and times < 10)
  }
}

test "a restatement never changes" {
  reworded = Restating { ..restating, reason: "y" }
  expect not is_allowed_once_restated(1, state => state.restatements.put((2025, 1), reworded))
  expect not is_allowed_once_restated(1, state => state.restatements.remove((2025, 1)))
  tampering = each(Tampering.all)
  expect not is_allowed_once_restated(1, state => state.tamper(tampering, (2025, 1, "depot")))
  if tampering is :no_count | :no_piece { return }
  expect not is_allowed_once_restated(1, state => state.tamper(tampering, (2025, 1, "lab")))
  expect not is_allowed_once_restated(1, state => state.tamper(tampering, (2025, 2, "depot")))
}

test "a legacy report never changes, and its bills are kept" {
  var before = sample()
  key: archive.ReportKey = (2026, each(original, 1), "depot")
  before.closed_years.put(2026, closing)
  before.restatements.put((2026, 1), restating)
  archive.put_legacy(edit before.archive, key, drafting.drafts(before, 2026)[0].1)

  var after = copy before
  match each(0..4) {
    0 => after.bills.remove("open")
    1 => after.tamper(:legacy, key)
    2 => after.tamper(:count, key)
    else => archive.remove_legacy(edit after.archive, key)
  }

  expect not follows_rules("office", before, after)
}

test "a bill that only a restatement cites can be voided, and not removed" {
  times = each(0, 1)
  expect is_allowed_once_restated(times, state => state.voids.put("late", voiding)) == (times == 1)
  expect is_allowed_once_restated(times, state => state.bills.remove("late")) == (times == 0)
}
