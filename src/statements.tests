import ./dates { period }
import ./usage { Quantity, Reading, Usage }

fn statement_of(entries: [Entry], year: Year) -> Statement {
  Statement.of(entries, year, period("2020-01-01", "2029-12-31")) else panic("it's in service")
}

fn bill(id: Str, first: Str, last: Str, quantity: Quantity, reading: Reading = :actual) -> Entry {
  Entry { id, usage: Usage { period: period(first, last), quantity }, reading }
}

test "a bill's share is divided into what's counted, superseded and disputed" {
  statement = statement_of(
    [
      bill("e", "2025-12-22", "2026-01-30", 400, :estimated),
      bill("a", "2026-01-11", "2026-01-20", 70),
      bill("b", "2026-01-19", "2026-01-22", 12),
    ],
    2026,
  )

  parts = statement.lines.map(line => (line.share, line.counted, line.superseded, line.disputed))
  expect parts == [(300, 180, 100, 20), (70, 56, 0, 14), (12, 6, 0, 6)]
  expect statement.figures()
    == Figures { total: 242, estimated: 180, gap_days: 335, overlap_days: 2 }
}

test "only days in service can be gaps" {
  service = period("2024-02-01", "2024-03-01")
  expect Statement.of([], 2024, service)?.figures() == Figures { gap_days: 30 }
  expect Statement.of([], 2023, service) is none and Statement.of([], 2025, service) is none
}

// A generated bill, which starts within a week of the end of 2025.
type Offset = Int where 0 <= it <= 14
data Drawn { start: Offset, length: Offset, quantity: Quantity, reading: Reading }

// Works out a year's figures one day at a time, with nothing from the code that it checks.
fn plain_figures(bills: [Drawn], first: Int, days: Int) -> Figures {
  var figures = Figures {}
  for day in first..first + days {
    covering = bills.filter(it => it.start <= day <= it.start + it.length)
    actual = covering.filter(it => it.reading is :actual)
    match if actual.is_empty() { covering } else { actual } {
      [] => figures.gap_days += 1
      [only] => {
        units = rounded_use(only, day - only.start + 1) - rounded_use(only, day - only.start)
        figures.total += units
        if only.reading is :estimated { figures.estimated += units }
      }
      else => figures.overlap_days += 1
    }
  }

  figures
}

fn rounded_use(drawn: Drawn, days: Int) -> Int {
  drawn.quantity.mul_div(days, drawn.length + 1, :half_up) else panic("it's at most the quantity")
}

test "the figures agree with a count that goes day by day" (bills: List<Drawn>) {
  origin = period("2025-12-25", "2025-12-25").first
  entries = bills.map(it => {
    days = Period { first: origin + it.start, last: origin + it.start + it.length }
    Entry { id: "", usage: Usage { period: days, quantity: it.quantity }, reading: it.reading }
  })

  expect statement_of(entries, 2025).figures() == plain_figures(bills, 7 - 365, 365)
  expect statement_of(entries, 2026).figures() == plain_figures(bills, 7, 365)
}
