import ./dates { period }

fn shares_of(quantity: Quantity, first: Str, last: Str) -> List<(Int, Int)> {
  Usage { period: period(first, last), quantity }.shares().map(it => (Int(it.year), it.quantity))
}

expect shares_of(310, "2026-12-01", "2026-12-31") == [(2026, 310)]
expect shares_of(1000, "2025-12-15", "2026-01-14") == [(2025, 548), (2026, 452)]  // 17 of 31 days
expect shares_of(1, "2025-12-31", "2026-01-01") == [(2025, 1), (2026, 0)]
expect shares_of(0, "2025-12-31", "2026-01-01") == [(2025, 0), (2026, 0)]

// 2024 is a leap year.
expect shares_of(368, "2023-12-31", "2025-01-01") == [(2023, 1), (2024, 366), (2025, 1)]

// Rounding each of these by itself would give 99.
expect shares_of(100, "2021-01-01", "2023-12-31") == [(2021, 33), (2022, 34), (2023, 33)]

test "the largest quantity is shared over the longest period" {
  shares = shares_of(1_000_000_000_000, "0000-01-01", "9999-12-31")
  expect shares.size == 10_000 and shares.sum(share => share.1) == 1_000_000_000_000
}
