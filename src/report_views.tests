import server/attachments
import ./dates { date, period }
import ./reports
import ./state { Bill, Meter, Site }
import ./usage { Usage }
import ./closing

fn bill_for(first_day: Str, last_day: Str, quantity: usage.Quantity) -> Bill {
  Bill {
    meter: "m",
    usage: Usage { period: period(first_day, last_day), quantity },
    reading: :actual,
    file: attachments.fake_file("scan"),
    file_name: "bill.pdf",
    uploaded_by: "ann",
    uploaded_at: Moment.epoch(),
  }
}

// A closed manifest is written afresh for each read, so a new field in any view would change those
// that auditors already hold. The file is from before bills could be voided, and mustn't be edited.
const as_first_sent: [u8] = embed "closed_manifest.json"

test "a closed manifest has the bytes that earlier releases sent" {
  var state = State {}
  state.sites.put("s", Site { name: "Depot" })
  state.meters.put("m", Meter {
    site: "s",
    serial: "G-1",
    utility: :gas,
    unit: "kWh",
    first_day: date("2025-12-28"),
    last_day: none,
  })

  state.bills.put("a", bill_for("2025-12-29", "2026-01-01", 40))
  state.bills.put("b", bill_for("2025-12-30", "2025-12-30", 7))
  state.bills.put("c", bill_for("2025-12-31", "2025-12-31", 9))
  preference = Preference { over: "a", reason: "x", decided_by: "ann", decided_at: Moment.epoch() }
  state.preferences.put(("b", "a"), preference)
  closing.close_year(edit state, 2025, true, none, Closing {
    closed_by: "admin",
    closed_at: Moment.from_seconds(1_800_000_000),
  })

  sent = json.encode(manifest(state, 2025, reports.for_year(state, 2025)))
  expect sent.bytes == as_first_sent.trim_end()
}
