// Gives the most meters a year of monthly bills each, closes that year, restates it ten times,
// marks and removes a later bill on each, and prints how long that took. Run it in an empty folder,
// with PROGRAM, PORT and URL set as for the scripts in test/.
import tasks
import ../test/driver { changed_bills, check, day_of_2025, figure, Office }

const meter_count = 10_000

// Thirteen bills of 30 days, at one unit a day, reach over both ends of 2025. The last has 15 days
// in that year, and 15 in the next.
const bills_per_meter = 13
const half_of_last_bill = 15

const voided_at_first = 200

data Meter { id: Text, last_bill: Text }

fn timed<T: Owned, E>(what: Str, step: fn() -> T fails E) -> T fails E {
  started = Clock.monotonic()
  answer = step()
  Console.print("{what}: {Clock.monotonic() - started}")
  answer
}

// Runs `step` for each meter, 16 at a time.
fn each_within_a_minute<E: Copy + Owned>(step: concurrent fn(Int) fails E) fails E {
  deadline = Clock.monotonic() + 1m
  _ = tasks.map_index(meter_count, max_tasks: 16, i => {
    step(i)
    check(Clock.monotonic() < deadline, "it takes seconds, and not minutes")
  })
}

fn add_meters_with_bills(office: Office) -> List<Meter> {
  sites = tasks.map_index(500, max_tasks: 32, i => office.add_site(i))
  timed("uploads", () => tasks.map_index(meter_count, max_tasks: 32, i => {
    id = office.add_meter(sites[i % sites.size], i)
    bills = List.filled_by(bills_per_meter, month => {
      (first_day, last_day) = (day_of_2025(month * 30 - 10), day_of_2025(month * 30 + 19))
      office.add_bill(id, first_day, last_day, 30, "scan {i} {month}")
    })

    Meter { id, last_bill: bills[bills_per_meter - 1] }
  }))
}

// Returns the closed year's manifest.
fn close_year(office: Office) -> List<u8> {
  draft = timed("open manifest", () => office.manifest(2025))
  timed("closing", () => office.close(2025, draft))
  original = timed("closed manifest", () => office.manifest(2025))
  Console.print("manifest: {original.size} bytes")
  check(figure(draft, "total") == meter_count * 365, "the open year counts every day")
  check(figure(original, "total") == meter_count * 365, "the closed year counts every day")
  original
}

fn mark_and_remove_late_bills(office: Office, meter: Meter, versions: Str) {
  unmarked = office.add_bill(meter.id, day_of_2025(0), day_of_2025(0), 1, "late scan")
  marked = office.add_bill(meter.id, day_of_2025(0), day_of_2025(1), 1, "marked scan")
  timed("marking a bill under {versions}", () => office.mark_bill(marked))
  timed("removing a bill from under {versions}", () => office.remove_bill(unmarked))
  office.remove_bill(marked)
}

fn void_last_bills(office: Office, meters: [Meter]) {
  timed("voiding {voided_at_first} bills", () => {
    for meter in meters[..voided_at_first] { office.void_bill(meter.last_bill) }
  })

  check(
    figure(office.manifest(2026), "total") == (meter_count - voided_at_first) * half_of_last_bill,
    "the open year has lost the voided bills",
  )
}

// The first restatement drops the bills that were voided at first. One more is voided after each,
// for the next to drop. Returns how many the ninth no longer counts.
fn restate_nine_times(office: Office, meters: [Meter]) -> Int {
  var dropped = 0
  for number in 1..=9 {
    draft = timed("draft {number}", () => office.restatement(2025, "draft"))
    timed("restating", () => office.restate(2025, draft))
    count = if number == 1 { voided_at_first } else { 1 }
    check(
      changed_bills(draft) == (count, -half_of_last_bill * count),
      "just the newly voided bills changed",
    )
    dropped += count
    office.void_bill(meters[meter_count - number].last_bill)
  }

  dropped
}

// A second reading for the whole year puts all the other bills in dispute. So every bill changes,
// apart from those that were dropped already.
fn restate_with_every_bill_in_dispute(office: Office, meters: [Meter], dropped: Int) {
  _ = tasks.map_index(meter_count, max_tasks: 32, i => {
    office.add_bill(meters[i].id, day_of_2025(0), day_of_2025(364), 0, "second scan {i}")
  })

  draft = timed("draft 10, in which every bill changes", () => office.restatement(2025, "draft"))
  timed("restating", () => office.restate(2025, draft))
  restated = timed("restatement 10", () => office.restatement(2025, "10"))
  total_before = meter_count * 365 - dropped * half_of_last_bill
  check(
    changed_bills(restated) == (bills_per_meter * meter_count - dropped, -total_before),
    "every bill that was counted changed",
  )
  check(figure(restated, "total") == 0, "nothing is counted")
}

fn mark_and_remove_a_bill_on_each(office: Office, meters: [Meter]) {
  februaries = timed("uploading a bill for 2026 on each", () => {
    tasks.map_index(meter_count, max_tasks: 16, i => {
      office.add_bill(meters[i].id, day_of_2025(396), day_of_2025(424), 28, "February {i}")
    })
  })

  timed("marking them all", () => each_within_a_minute(i => office.mark_bill(februaries[i])))
  timed("removing them all", () => each_within_a_minute(i => office.remove_bill(februaries[i])))
}

fn main() {
  server = driver.start()
  office = driver.log_in()
  meters = add_meters_with_bills(office)
  original = close_year(office)
  mark_and_remove_late_bills(office, meters[0], "1 version")

  void_last_bills(office, meters)
  check(office.manifest(2025) == original, "voiding leaves the original alone")

  dropped = restate_nine_times(office, meters)
  restate_with_every_bill_in_dispute(office, meters, dropped)
  check(office.manifest(2025) == original, "restating leaves the original alone")

  mark_and_remove_late_bills(office, meters[0], "11 versions")
  mark_and_remove_a_bill_on_each(office, meters)
  cited = meters[meter_count / 2].last_bill
  check(
    office.answer("POST", "/bills/{cited}/read-to-read") == "409 cited",
    "a cited bill isn't marked",
  )
  check(office.answer("DELETE", "/bills/{cited}") == "409 cited", "a cited bill isn't removed")
  driver.stop(server)
}
