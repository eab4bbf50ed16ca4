// Opens data in which one meter was registered twice. A release that allowed that wrote
// later_release/data/, and sent the two manifests beside it, so none of those may be edited. It has
// the meters E-1 and E1, each with 36,500 for 2025. That year was closed, and then restated with a
// late estimate.
import json
import ./driver { check, figure }

const stored = embed "later_release/data/"
const original: [u8] = embed "later_release/manifest.json"
const restated: [u8] = embed "later_release/restatement.json"

fn ending_in_2025(serial: Str) -> Text {
  meter = json.object().put("serial", serial).put("utility", "electricity").put("unit", "kWh")
  meter.put("first_day", "2025-01-01").put("last_day", "2025-12-31").finish()
}

fn main() {
  driver.restore(stored)
  server = driver.start()
  office = driver.log_in()
  check(office.manifest(2025) == original, "the manifest has the bytes that it had")
  check(office.restatement(2025, "1") == restated, "the restatement has the bytes that it had")
  check(figure(original, "total") == 73_000, "both meters are counted")

  parsed = json.parse(restated)
  site = parsed.at("sites").item(0)
  for meter in site.at("meters").items() {
    for bill in meter.at("bills").items() {
      check(office.answer("DELETE", "/bills/{bill.at("id").text()}") == "409 cited", "it's cited")
    }
  }

  twin: Url = "/meters/{site.at("meters").item(1).at("id").text()}"
  check(office.answer("PUT", twin, ending_in_2025("E1")) == "200", "a twin's service can end")
  check(
    office.answer("POST", "/sites/{site.at("id").text()}/meters", ending_in_2025("E 1"))
      == "409 serial_taken",
    "a third spelling is refused",
  )
  check(
    office.answer("PUT", twin, ending_in_2025("e1")) == "409 serial_taken",
    "a twin can't get another serial that matches",
  )
  check(office.answer("PUT", twin, ending_in_2025("E2")) == "200", "it can get one that doesn't")
  driver.stop(server)
}
