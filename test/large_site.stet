// Closes and restates a year in which one site's report is larger than a row of the store can be.
// slow/large_years.stet has the other ways for a year to be large.
import exec
import json
import ./driver { changed_bills, check, day_of_2025, sites_of }

fn main() {
  var server = driver.start()
  office = driver.log_in()
  site = office.add_site(0)
  for number in 1..=3 { office.pile(office.add_meter(site, number)) }
  draft = office.manifest(2025)
  office.close(2025, draft)
  original = office.manifest(2025)
  check(sites_of(original) == sites_of(draft), "the sites read as they did")

  late = office.add_bill(office.add_meter(site, 4), day_of_2025(364), day_of_2025(364), 100, "late")
  office.restate(2025, office.restatement(2025, "draft"))
  restated = office.restatement(2025, "1")
  parsed = json.parse(restated)
  change = parsed.at("changes").item(0).at("bills").item(0)
  check(changed_bills(restated) == (1, 100), "one bill changed, by 100")
  check(change.at("id").text() == late and change.at("before").int() == 0, "it's the late one")

  _ = exec.stop(server, :kill, 0s)
  server = driver.start()
  check(office.manifest(2025) == original, "the original outlasts a kill")
  check(office.restatement(2025, "1") == restated, "the restatement outlasts a kill")
  check(office.answer("DELETE", "/bills/{late}") == "409 cited", "the late bill is kept")
  driver.stop(server)
}
