import ./dates { date, period }
import ./rows { Meter }
import ./statements { Statement }
import ./timeline { Entry }
import ./usage { Quantity, Reading, Usage }

// A bill for all of the days that `meter` is in service.
fn bill(id: Str, quantity: Quantity, reading: Reading = :actual) -> Entry {
  Entry { id, usage: Usage { period: period("2025-12-01", "2025-12-31"), quantity }, reading }
}

fn meter(id: Str, utility: Utility, unit: Str, bills: [Entry]) -> MeterReport {
  details = Meter {
    site: "",
    serial: "1",
    utility,
    unit,
    first_day: date("2025-12-01"),
    last_day: none,
  }

  statement = Statement.of(bills, 2025, details.service()) else panic("it's in service")
  MeterReport { id, meter: details, statement }
}

fn site(id: Str, meters: List<MeterReport>) -> (Text, SiteReport) {
  (id, SiteReport { name: "Site", meters })
}

test "the bills whose counts differ are listed in order of upload, across meters and sites" {
  estimate = bill("3", 30, :estimated)
  same = meter("same", :gas, "m3", [bill("2", 200)])
  before = [site("depot", [meter("m", :gas, "m3", [estimate]), same])]
  after = [
    site("depot", [
      meter("m", :gas, "m3", [bill("4", 40), estimate, bill("5", 5, :estimated)]),
      same,
    ]),
    site("lab", [meter("n", :gas, "m3", [bill("1", 1)])]),
  ]

  expect between(before, after) == [
    Change {
      utility: :gas,
      unit: "m3",
      before: Figures { total: 230, estimated: 30 },
      after: Figures { total: 241 },
      bills: [
        BillChange { id: "1", site: "lab", meter: "n", before: 0, after: 1 },
        BillChange { id: "3", site: "depot", meter: "m", before: 30, after: 0 },
        BillChange { id: "4", site: "depot", meter: "m", before: 0, after: 40 },
      ],
    },
  ]
  expect between(after, after).is_empty() and between([], []).is_empty()
}

test "entries follow the new totals and then the old, and leave out those that are the same" {
  same = meter("a", :heat, "kWh", [bill("1", 7)])
  before = [
    site("s", [
      meter("b", :water, "m3", []),
      meter("c", :gas, "m3", []),
      same,
      meter("d", :fuel, "l", []),
    ]),
  ]
  after = [site("s", [same, meter("e", :gas, "kWh", []), meter("c", :gas, "m3", [bill("2", 0)])])]

  expect between(before, after).map(it => "{it.utility.name} {it.unit}")
    == ["gas kWh", "gas m3", "water m3", "fuel l"]
}

test "a total that's all zeros is the same as none" {
  expect between([], [site("s", [meter("m", :gas, "m3", [bill("1", 0)])])]).is_empty()
}
