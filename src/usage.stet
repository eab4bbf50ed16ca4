// Apportions a bill's quantity over its days, in whole units.
//
// Only the running total is rounded, and a share is the difference of two running totals. So
// however the days are divided, between years or around another bill, the parts add up to the
// whole.
import json { Json }
import time { Year }
import ./periods { Period }

pub type Quantity = Int where 0 <= it <= 1_000_000_000_000

pub type Reading = actual | estimated

// What a bill says was used, and when.
pub data Usage { period: Period, quantity: Quantity }

// The units used before `day` began, at an even daily rate. A half is rounded up.
pub fn Usage.before(self, day: Int) -> Quantity {
  if day <= @period.first { return 0 }
  if day > @period.last { return @quantity }
  days = @period.days()
  (2 * @quantity * (day - @period.first) + days) / (2 * days)
}

// The units that fall in `period`, which may reach beyond the bill.
pub fn Usage.during(self, period: Period) -> Int {
  claim 0 <= result <= @quantity

  // It's less than one unit away from the exact share by days.
  claim if @period.intersection(period) is some(common) {
    (result * @period.days() - @quantity * common.days()).abs() < @period.days()
  } else {
    result == 0
  }

  @before(period.last + 1) - @before(period.first)
}

pub data Share is Json { year: Year, quantity: Int }

// One share for each reporting year that the bill has a day in.
pub fn Usage.shares(self) -> List<Share> {
  claim result.sum(share => share.quantity) == @quantity
  claim every share in result { share.quantity == @during(Period.of_year(share.year)) }
  claim every i in 1..result.size { result[i].year == result[i - 1].year + 1 }

  (first_year, last_year) = @period.year_range()
  var shares = List<Share>()
  for year in first_year..last_year + 1 {
    invariant shares.sum(share => share.quantity)
      == if year > last_year { @quantity } else { @before(Period.of_year(year).first) }
    invariant shares.size == year - first_year
    invariant every i, share in shares {
      share.year == first_year + i and share.quantity == @during(Period.of_year(share.year))
    }

    if year < last_year {
      proof periods.years_adjoin(year)
    }

    shares.push(Share { year, quantity: @during(Period.of_year(year)) })
  }

  shares
}
