// Closes and restates a year that's large in the way that SHAPE names:
// - `daily`: one site with 1,250 meters, each with an estimate and a reading for every day.
// - `sites`: 40 sites with a piled meter each.
//
// Run it once for each, in an empty folder, with PROGRAM, PORT and URL set as for the scripts in
// test/. `daily` takes about half an hour. `sites` takes four minutes, and needs 12 GB of memory.
import tasks
import ../test/driver { check, day_of_2025, Office }

fn add_daily_site(office: Office) -> Text {
  site = office.add_site(0)
  _ = tasks.map_index(1_250, max_tasks: 64, i => {
    meter = office.add_meter(site, i)
    for day in 0..365 {
      for reading in ["estimated", "actual"] {
        _ = office.add_bill(
          meter,
          day_of_2025(day),
          day_of_2025(day),
          100,
          "scan",
          reading: reading,
        )
      }
    }
  })

  site
}

// Returns the last of them.
fn add_piled_sites(office: Office) -> Text {
  sites = List.filled_by(40, i => office.add_site(i))
  for i, site in sites { office.pile(office.add_meter(site, i)) }
  sites[39]
}

fn checksum_at(office: Office, path: Url) -> Text { driver.checksum(office.read(path)) }

fn main() {
  var server = driver.start()
  office = driver.log_in()
  site = match Env.get("SHAPE") {
    some("daily") => add_daily_site(office)
    some("sites") => add_piled_sites(office)
    else => panic("SHAPE has to be daily or sites")
  }

  report = checksum_at(office, "/years/2025/sites/{site}")
  closing = office.answer("POST", "/years/2025/close", `{"accept_incomplete":true}`)
  Console.print("closing: {closing}")
  check(closing == "200", "the year closes")

  meter = office.add_meter(office.add_site(40), 10_000)
  late = office.add_bill(meter, day_of_2025(0), day_of_2025(364), 100, "late scan")
  body = `{"reason":"late bill","accept_incomplete":true}`
  restating = office.answer("POST", "/years/2025/restatements", body)
  Console.print("restating: {restating}")
  check(restating == "201", "the year is restated")

  driver.stop(server)
  server = driver.start()
  check(checksum_at(office, "/years/2025/sites/{site}") == report, "the site reads as it did")
  check(
    checksum_at(office, "/years/2025/restatements/1/sites/{site}") == report,
    "it reads the same in the restatement",
  )
  check(office.answer("DELETE", "/bills/{late}") == "409 cited", "the late bill is kept")
  driver.stop(server)
}
