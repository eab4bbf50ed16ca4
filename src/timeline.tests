import ./dates { period }

// A bill for some days of January 2026.
fn january(id: Str, first: Int, last: Int, reading: Reading = :actual) -> Entry {
  days = period("2026-01-{first.zero_pad(2)}", "2026-01-{last.zero_pad(2)}")
  Entry { id, usage: Usage { period: days, quantity: 100 }, reading }
}

// Draws 1 to 10 January, with each day as the id that it's counted from, "." for a gap or "!" for
// an unresolved overlap.
fn drawn(entries: [Entry]) -> Text {
  days = lay_out(entries, period("2026-01-01", "2026-01-10")).map(stretch => {
    mark = if stretch.counted is some(bill) {
      entries[bill].id[..]
    } else if stretch.is_gap() {
      "."
    } else {
      "!"
    }

    mark.repeat(stretch.period.days())
  })

  days.join("")
}

expect drawn([]) == ".........."
expect drawn([january("b", 8, 20), january("a", 2, 5)]) == ".aaaa..bbb"
expect drawn([january("a", 1, 5), january("b", 6, 10)]) == "aaaaabbbbb"
expect drawn([january("a", 1, 5), january("b", 5, 10)]) == "aaaa!bbbbb"

test "an actual reading supersedes an estimate on just the days that they share" {
  expect drawn([january("e", 1, 10, :estimated), january("a", 4, 6)]) == "eeeaaaeeee"
  expect drawn([january("a", 4, 6), january("e", 1, 5, :estimated), january("f", 3, 9, :estimated)])
    == "ee!aaafff."
}

test "an estimate doesn't stand in for two actual readings that clash" {
  expect drawn([january("e", 1, 10, :estimated), january("a", 2, 5), january("b", 4, 7)])
    == "eaa!!bbeee"
}

fn Entry.over(self, others: [Str]) -> Entry {
  preferences =
    others.map(over => Preference { over, reason: "", decided_by: "", decided_at: Moment.epoch() })
  Entry { ..self, preferences }
}

test "a preferred bill is counted only where it's preferred to all the others" {
  (a, b, c) = (january("a", 1, 6), january("b", 3, 8), january("c", 5, 10))
  expect drawn([a.over(["b"]), b, c]) == "aaaa!!!!cc"
  expect drawn([a.over(["b", "c"]), b, c.over(["b"])]) == "aaaaaacccc"
  expect drawn([a.over(["b"]), b.over(["c"]), c.over(["a"])]) == "aaaa!!bbcc"
  expect drawn([a.over(["b"]), b.over(["a"])]) == "aa!!!!bb.."
  expect drawn([a, january("e", 1, 10, :estimated).over(["a"])]) == "aaaaaaeeee"
}
