import ./dates { date }
import ./reports
import ./restatement_views
import ./rows { Meter, Restating, Site, Voiding }
import ./samples { bill_for, preference_over }
import ./versions

fn with_closed_year() -> State {
  var state = State {}
  state.sites.put("s", Site { name: "Depot" })
  state.meters.put("m", Meter {
    site: "s",
    serial: "G-1",
    utility: :gas,
    unit: "kWh",
    first_day: date("2025-12-28"),
    last_day: none,
  })

  state.bills.put("a", bill_for("2025-12-29", "2026-01-01", 40))
  state.bills.put("b", bill_for("2025-12-30", "2025-12-30", 7))
  state.bills.put("c", bill_for("2025-12-31", "2025-12-31", 9))
  state.preferences.put(("b", "a"), preference_over("a"))
  versions.close_year(edit state, 2025, true, none, Closing {
    closed_by: "admin",
    closed_at: Moment.from_seconds(1_800_000_000),
  })

  state
}

// A closed manifest is written afresh for each read, so a new field in any view would change those
// that auditors already hold. The file is from before bills could be voided, and mustn't be edited.
const as_first_sent: [u8] = embed "closed_manifest.json"

test "a closed manifest has the bytes that earlier releases sent" {
  state = with_closed_year()
  sent = json.encode(manifest(state, 2025, reports.for_year(state, 2025)))
  expect sent.bytes == as_first_sent.trim_end()
}

// A restatement's `changes` is worked out afresh too, so this mustn't be edited either.
const first_sent_ending = `"number":1,`
  + `"restated":{"reason":"x","restated_by":"admin","restated_at":"2027-01-15T08:00:00.000Z"},`
  + `"changes":[{"utility":"gas","unit":"kWh",`
  + `"before":{"total":17,"estimated":0,"gap_days":1,"overlap_days":1},`
  + `"after":{"total":27,"estimated":0,"gap_days":1,"overlap_days":0},`
  + `"bills":[{"id":"a","site":"s","meter":"m","before":10,"after":20}]}]}`

test "a restatement has the bytes that earlier releases sent" {
  var state = with_closed_year()
  at = Moment.from_seconds(1_800_000_000)
  state.voids.put("c", Voiding { reason: "x", voided_by: "admin", voided_at: at })
  restated = Restating { reason: "x", restated_by: "admin", restated_at: at }
  expect versions.restate_year(edit state, 2025, true, none, restated) == 1

  site_reports = reports.for_version(state, 2025, 1)
  beginning = json.encode(manifest(state, 2025, site_reports))
  expect json.encode(restatement_views.manifest(state, 2025, 1, site_reports))
    == "{beginning.trim_suffix("}")},{first_sent_ending}"
}
