// Runs of whole days, and the reporting years that they fall in.
import time { Date, DayNumber, Year }

// Both `first` and `last` are part of the period.
pub data Period { first: DayNumber, last: DayNumber } where first <= last

// Returns none if `last` is before `first`.
pub fn Period.between(first: Date, last: Date) -> Period? {
  (from, to) = (first.day_number(), last.day_number())
  if from <= to { Period { first: from, last: to } } else { none }
}

pub fn Period.of_year(year: Year) -> Period {
  claim result.first == time.epoch_day(Date { year, month: 1, day: 1 })
  claim result.last == time.epoch_day(Date { year, month: 12, day: 31 })

  Period {
    first: Date { year, month: 1, day: 1 }.day_number(),
    last: Date { year, month: 12, day: 31 }.day_number(),
  }
}

pub fn Period.days(self) -> Int {
  claim result == range_list(@first, @last + 1).size

  @last - @first + 1
}

pub fn Period.first_day(self) -> Date { Date.from_day_number(@first) }
pub fn Period.last_day(self) -> Date { Date.from_day_number(@last) }
pub fn Period.has(self, day: Int) -> Bool { @first <= day <= @last }

pub fn Period.contains(self, other: Period) -> Bool {
  claim result == every day in other.first..=other.last { @first <= day <= @last }

  @first <= other.first and other.last <= @last
}

pub fn Period.overlaps(self, other: Period) -> Bool {
  claim result == any day in @first..=@last { other.first <= day <= other.last }

  @first <= other.last and other.first <= @last
}

// The days that are in both periods, if there are any.
pub fn Period.intersection(self, other: Period) -> Period? {
  claim every day: Int {
    (result is some(common) and common.first <= day <= common.last)
      == (@first <= day <= @last and other.first <= day <= other.last)
  }

  if not @overlaps(other) { return none }
  Period { first: max(@first, other.first), last: min(@last, other.last) }
}

// Returns none if the period has only one day.
pub fn Period.without_last_day(self) -> Period? {
  if @first == @last { none } else { Period { first: @first, last: @last - 1 } }
}

// The first and the last reporting year that have a day of this period.
pub fn Period.year_range(self) -> (Year, Year) {
  claim result.0 <= result.1
  claim Period.of_year(result.0).has(@first) and Period.of_year(result.1).has(@last)

  (@first_day().year, @last_day().year)
}

// No day falls between two reporting years, or in both.
pub proof fn years_adjoin(year: Year) {
  require year < 9999
  claim Period.of_year(year + 1).first == Period.of_year(year).last + 1
}

// `year_range` has just the years that share a day with the period.
pub proof fn year_range_is_exact(period: Period, year: Year) {
  claim (period.year_range().0 <= year <= period.year_range().1)
    == period.overlaps(Period.of_year(year))
}

// The latest date that it is anywhere, since a site may be up to 14 hours ahead of UTC.
pub fn latest_date(now: Moment) -> Date { time.date(now + 14h) }
