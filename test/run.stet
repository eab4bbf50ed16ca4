// Takes the built server to its limits: the largest scan, the most meters, and the most bills on
// one meter. slow/full_year.stet gives every meter a year of bills.
import exec
import tasks
import ./driver { changed_bills, check, day_of_2025, figure, meter_json, upload_path }

fn main() {
  var server = driver.start()
  office = driver.log_in()
  site = office.add_site(0)
  meters = tasks.map_index(10_000, max_tasks: 32, i => office.add_meter(site, i))
  check(
    office.answer("POST", "/sites/{site}/meters", meter_json("E-10000")) == "409 too_many_meters",
    "one more meter is refused",
  )

  scan = List.filled_by(100 << 20, i => u8(i % 251))
  largest = office.add_bill(meters[0], day_of_2025(0), day_of_2025(365), 1_000_000_000_000, scan)
  office.mark_bill(largest)  // Its use now ends with the year.

  // Seventeen cover the whole year, and the rest one day each. So every day has its own set of
  // bills, and most have the 20 that are allowed.
  _ = tasks.map_index(1_000, max_tasks: 16, i => {
    (first, last) = if i < 17 { (0, 364) } else { (i % 365, i % 365) }
    office.add_bill(meters[1], day_of_2025(first), day_of_2025(last), 1, "scan {i}")
  })

  one_more = upload_path(meters[1], day_of_2025(0), day_of_2025(0), 1)
  check(office.answer("POST", one_more, "scan") == "409 too_many_bills", "one more bill is refused")

  // This one is accepted, since all that it has in the full year is its closing reading.
  _ = office.add_bill(meters[1], day_of_2025(-31), day_of_2025(0), 1, "scan", read_to_read: true)

  office.close(2025, office.manifest(2025))
  manifest = office.manifest(2025)
  check(figure(manifest, "total") == 1_000_000_000_000, "only the first meter's bill is counted")
  check(figure(manifest, "overlap_days") == 365, "the second meter's days are all overlaps")
  check(figure(manifest, "gap_days") == 9_998 * 365, "the other meters' days are all gaps")

  office.void_bill(largest)
  office.restate(2025, office.restatement(2025, "draft"))
  restated = office.restatement(2025, "1")
  check(figure(restated, "total") == 0, "the restatement doesn't count the voided bill")
  check(changed_bills(restated) == (1, -1_000_000_000_000), "that bill is all that changed")

  _ = exec.stop(server, :kill, 0s)
  server = driver.start()
  check(office.manifest(2025) == manifest, "the manifest outlasts a voiding and a kill")
  check(office.restatement(2025, "1") == restated, "the restatement outlasts a kill")
  check(office.download(largest) == scan, "the scan outlasts marking, voiding and a kill")
  driver.stop(server)
}
