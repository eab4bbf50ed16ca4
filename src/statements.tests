import ./dates { period }
import ./timeline { Preference }
import ./usage { Quantity, Reading, Usage }

fn statement_of(entries: [Entry], year: Year) -> Statement {
  Statement.of(entries, year, period("2020-01-01", "2029-12-31")) else panic("it's in service")
}

fn bill(id: Str, first: Str, last: Str, quantity: Quantity, reading: Reading = :actual) -> Entry {
  Entry { id, usage: Usage { period: period(first, last), quantity }, reading }
}

test "a bill's share is divided into what's counted, superseded and disputed" {
  statement = statement_of(
    [
      bill("e", "2025-12-22", "2026-01-30", 400, :estimated),
      bill("a", "2026-01-11", "2026-01-20", 70),
      bill("b", "2026-01-19", "2026-01-22", 12),
    ],
    2026,
  )

  parts = statement.lines.map(line => (line.share, line.counted, line.superseded, line.disputed))
  expect parts == [(300, 180, 100, 20), (70, 56, 0, 14), (12, 6, 0, 6)]
  expect statement.figures()
    == Figures { total: 242, estimated: 180, gap_days: 335, overlap_days: 2 }
}

test "only days in service can be gaps" {
  service = period("2024-02-01", "2024-03-01")
  expect Statement.of([], 2024, service)?.figures() == Figures { gap_days: 30 }
  expect Statement.of([], 2023, service) is none and Statement.of([], 2025, service) is none
}

// A generated bill, which starts within a week of the end of 2025. It's preferred over the bills
// at the positions in `over`.
type Offset = Int where 0 <= it <= 14
type Position = Int where 0 <= it <= 3

data Drawn {
  start: Offset,
  length: Offset,
  quantity: Quantity,
  reading: Reading,
  over: List<Position>,
}

fn Drawn.is_over(self, position: Int) -> Bool { @over.any(it => it == position) }

// A bill's units that are counted, superseded and disputed.
type Parts = (Int, Int, Int)

// Works out a year one day at a time, with nothing from the code that it checks.
fn plain_count(bills: [Drawn], first: Int, days: Int) -> (Figures, List<Parts>) {
  var figures = Figures {}, parts = List<Parts>.filled(bills.size, (0, 0, 0))
  positions = List.filled_by(bills.size, at => at)
  for day in first..first + days {
    covering = positions.filter(at => bills[at].start <= day <= bills[at].start + bills[at].length)
    actual = covering.filter(at => bills[at].reading is :actual)
    rivals = if actual.is_empty() { covering } else { actual }
    winners = rivals.filter(at => {
      rivals.all(
        other => other == at or (bills[at].is_over(other) and not bills[other].is_over(at))
      )
    })

    if covering.is_empty() {
      figures.gap_days += 1
    } else if winners is [winner] {
      units = use_on(bills[winner], day)
      figures.total += units
      if bills[winner].reading is :estimated { figures.estimated += units }
      parts[winner].0 += units
      for at in covering.filter(at => at != winner) { parts[at].1 += use_on(bills[at], day) }
    } else {
      figures.overlap_days += 1
      for at in covering { parts[at].2 += use_on(bills[at], day) }
    }
  }

  (figures, parts)
}

fn use_on(drawn: Drawn, day: Int) -> Int {
  rounded_use(drawn, day - drawn.start + 1) - rounded_use(drawn, day - drawn.start)
}

fn rounded_use(drawn: Drawn, days: Int) -> Int {
  drawn.quantity.mul_div(days, drawn.length + 1, :half_up) else panic("it's at most the quantity")
}

fn entries_for(bills: [Drawn]) -> List<Entry> {
  origin = period("2025-12-25", "2025-12-25").first
  List.filled_by(bills.size, at => {
    Drawn { start, length, quantity, reading, over } = bills[at]
    days = Period { first: origin + start, last: origin + start + length }
    preferences = over.map(other => Preference {
      over: "{other}",
      reason: "",
      decided_by: "",
      decided_at: Moment.epoch(),
    })

    Entry { id: "{at}", usage: Usage { period: days, quantity }, reading, preferences }
  })
}

test "the figures agree with a count that goes day by day" (bills: List<Drawn>) {
  entries = entries_for(bills)
  for (year, first) in [(Year(2025), 7 - 365), (2026, 7)] {
    statement = statement_of(entries, year)
    parts = statement.lines.map(line => (line.counted, line.superseded, line.disputed))
    expect (statement.figures(), parts) == plain_count(bills, first, 365)
  }
}
