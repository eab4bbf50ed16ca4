// Rows for the tests that build a State without a server.
import server/attachments
import ./dates { period }
import ./rows { Bill }
import ./timeline { Preference }
import ./usage { Quantity, Usage }

// A bill for the meter whose id is "m".
pub fn bill_for(first_day: Str, last_day: Str, quantity: Quantity = 1) -> Bill {
  Bill {
    meter: "m",
    usage: Usage { period: period(first_day, last_day), quantity },
    reading: :actual,
    file: attachments.fake_file("scan"),
    file_name: "bill.pdf",
    uploaded_by: "ann",
    uploaded_at: Moment.epoch(),
  }
}

pub fn preference_over(bill: Str) -> Preference {
  Preference { over: bill, reason: "x", decided_by: "ann", decided_at: Moment.epoch() }
}
