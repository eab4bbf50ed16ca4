// Gives the most meters a year of monthly bills each, closes that year, restates it ten times,
// marks and removes a later bill on each, and prints how long that took. Run it in an empty folder,
// with PROGRAM, PORT and URL set as for the scripts in test/.
import tasks
import ../test/driver { changed_bills, check, day_of_2025, figure }

const meter_count = 10_000

fn timed<T: Owned, E>(what: Str, step: fn() -> T fails E) -> T fails E {
  started = Clock.monotonic()
  answer = step()
  Console.print("{what}: {Clock.monotonic() - started}")
  answer
}

// Runs `step` for each meter, 16 at a time.
fn each_within_a_minute<E: Copy + Owned>(step: concurrent fn(Int) fails E) fails E {
  deadline = Clock.monotonic() + 1m
  _ = tasks.map_index(meter_count, max_tasks: 16, i => {
    step(i)
    check(Clock.monotonic() < deadline, "it takes seconds, and not minutes")
  })
}

fn main() {
  server = driver.start()
  office = driver.log_in()
  sites = tasks.map_index(500, max_tasks: 32, i => office.add_site(i))

  // Thirteen bills of 30 days, at one unit a day, reach over both ends of the year.
  meters = timed("uploads", () => tasks.map_index(meter_count, max_tasks: 32, i => {
    meter = office.add_meter(sites[i % sites.size], i)
    bills = List.filled_by(13, month => {
      office.add_bill(
        meter,
        day_of_2025(month * 30 - 10),
        day_of_2025(month * 30 + 19),
        30,
        "scan {i} {month}",
      )
    })

    (meter, bills[12])
  }))

  draft = timed("open manifest", () => office.manifest(2025))
  timed("closing", () => office.close(2025, draft))
  manifest = timed("closed manifest", () => office.manifest(2025))
  Console.print("manifest: {manifest.size} bytes")
  if [draft, manifest].any(it => figure(it, "total") != meter_count * 365) {
    panic("the total is wrong")
  }

  late = office.add_bill(meters[0].0, day_of_2025(0), day_of_2025(0), 1, "late scan")
  timed("removing a bill", () => office.remove_bill(late))

  marked = office.add_bill(meters[0].0, day_of_2025(0), day_of_2025(1), 1, "marked scan")
  timed("marking a bill", () => office.mark_bill(marked))
  office.remove_bill(marked)

  // Each meter's last bill has 15 days in 2026.
  timed("voiding 200 bills", () => {
    for (_, last_bill) in meters[..200] { office.void_bill(last_bill) }
  })

  if figure(office.manifest(2026), "total") != (meter_count - 200) * 15
      or office.manifest(2025) != manifest {
    panic("voiding didn't change just the open year")
  }

  // Each of those bills had 15 days in 2025. Each later restatement is for one more of them.
  for number in 1..=9 {
    next = timed("draft {number}", () => office.restatement(2025, "draft"))
    timed("restating", () => office.restate(2025, next))
    count = if number == 1 { 200 } else { 1 }
    if changed_bills(next) != (count, -15 * count) { panic("the changes are wrong") }
    office.void_bill(meters[meter_count - number].1)
  }

  // A second reading for the whole year puts all the other bills in dispute, so they all change.
  _ = tasks.map_index(meter_count, max_tasks: 32, i => {
    office.add_bill(meters[i].0, day_of_2025(0), day_of_2025(364), 0, "second scan {i}")
  })

  last = timed("draft 10, in which every bill changes", () => office.restatement(2025, "draft"))
  timed("restating", () => office.restate(2025, last))
  restated = timed("restatement 10", () => office.restatement(2025, "10"))
  if changed_bills(restated) != (13 * meter_count - 208, 208 * 15 - 365 * meter_count)
      or figure(restated, "total") != 0
      or office.manifest(2025) != manifest {
    panic("restating didn't change just the latest version")
  }

  later = office.add_bill(meters[0].0, day_of_2025(0), day_of_2025(1), 1, "later scan")
  timed("marking a bill under 11 versions", () => office.mark_bill(later))
  timed("removing a bill from under 11 versions", () => office.remove_bill(later))

  februaries = timed("uploading a bill for 2026 on each", () => {
    tasks.map_index(meter_count, max_tasks: 16, i => {
      office.add_bill(meters[i].0, day_of_2025(396), day_of_2025(424), 28, "February {i}")
    })
  })

  timed("marking them all", () => each_within_a_minute(i => office.mark_bill(februaries[i])))
  timed("removing them all", () => each_within_a_minute(i => office.remove_bill(februaries[i])))

  cited = meters[meter_count / 2].1
  check(
    office.answer("POST", "/bills/{cited}/read-to-read") == "409 cited",
    "a cited bill isn't marked",
  )
  check(office.answer("DELETE", "/bills/{cited}") == "409 cited", "a cited bill isn't removed")
  driver.stop(server)
}
