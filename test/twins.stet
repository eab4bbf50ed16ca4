// Opens data in which one meter was registered twice, by a release that allowed that.
// old_data/README.md describes it.
import json
import ./driver { check, figure }

const stored = embed "old_data/before_report_pieces/data/"
const original: [u8] = embed "old_data/before_report_pieces/manifest.json"
const restated: [u8] = embed "old_data/before_report_pieces/restatement.json"

fn ending_in_2025(serial: Str) -> Text { driver.meter_json(serial, "2025-01-01", "2025-12-31") }

fn main() {
  driver.restore(stored)
  server = driver.start()
  office = driver.log_in()
  check(office.manifest(2025) == original, "the manifest has the bytes that it had")
  check(office.restatement(2025, "1") == restated, "the restatement has the bytes that it had")
  check(figure(original, "total") == 73_000, "both meters are counted")

  parsed = json.parse(restated)
  site = parsed.at("sites").item(0)
  for meter in site.at("meters").items() {
    for bill in meter.at("bills").items() {
      check(office.answer("DELETE", "/bills/{bill.at("id").text()}") == "409 cited", "it's cited")
    }
  }

  twin: Url = "/meters/{site.at("meters").item(1).at("id").text()}"
  check(office.answer("PUT", twin, ending_in_2025("E1")) == "200", "a twin's service can end")
  check(
    office.answer("POST", "/sites/{site.at("id").text()}/meters", ending_in_2025("E 1"))
      == "409 serial_taken",
    "a third spelling is refused",
  )
  check(
    office.answer("PUT", twin, ending_in_2025("e1")) == "409 serial_taken",
    "a twin can't get another serial that matches",
  )
  check(office.answer("PUT", twin, ending_in_2025("E2")) == "200", "it can get one that doesn't")
  driver.stop(server)
}
