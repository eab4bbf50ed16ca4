// Restates a year that was closed by the release before restatements. old_data/README.md describes
// its data.
import json
import time { Date }
import ./driver { changed_bills, check, day_of_2025, figure, restating_json }

const stored = embed "old_data/before_restatements/data/"
const original: [u8] = embed "old_data/before_restatements/manifest.json"

fn main() {
  driver.restore(stored)
  var server = driver.start()
  office = driver.log_in()
  check(office.manifest(2025) == original, "the manifest has the bytes that it had")
  check(office.restatement_count() == 0, "the year has no restatements")
  as_it_stands = restating_json(office.restatement(2025, "draft"))
  check(
    office.answer("POST", "/years/2025/restatements", as_it_stands) == "409 unchanged",
    "there's nothing to restate",
  )

  parsed = json.parse(original)
  cited = parsed.at("sites").item(0).at("meters").item(0).at("bills").item(0).at("id").text()
  check(
    office.answer("POST", "/bills/{cited}/read-to-read") == "409 cited",
    "a bill that it cites isn't marked",
  )

  meter = parsed.at("totals").item(0).at("meters").item(0).text()
  last_day = Date { year: 2026, month: 1, day: 14 }
  late = office.add_bill(meter, day_of_2025(334), last_day, 4_500, "late scan")
  draft = office.restatement(2025, "draft")
  check(figure(draft, "total") == 36_500, "the draft counts the late bill")
  check(changed_bills(draft) == (2, 300), "the draft lists it and the estimate")
  office.restate(2025, draft)
  restated = office.restatement(2025, "1")
  check(restated.starts_with(draft.cut_bytes(`"restated":`).0), "it's the draft that was stored")

  driver.stop(server)
  server = driver.start()
  check(office.restatement_count() == 1, "the year has a restatement")
  check(office.restatement(2025, "1") == restated, "the restatement outlasts a restart")
  check(office.manifest(2025) == original, "the manifest still has the bytes that it had")
  check(figure(office.manifest(2026), "total") == 1_400, "the next year has the rest of the bill")
  check(office.download(late) == "late scan".bytes, "the late bill's scan is kept")
  driver.stop(server)
}
