// Lays one meter's bills along its days, and decides which bill each day is counted from.
import bytes { Bytes }
import json { Json }
import ./periods { Period }
import ./usage { Reading, Usage }

// Someone's decision that a bill is to be counted instead of the bill whose id is `over`.
pub data Preference is Json, Bytes {
  over: Text,
  reason: Text,
  decided_by: Text,
  decided_at: Moment,
}

// What the timeline needs to know of a bill.
pub data Entry { id: Text, usage: Usage, reading: Reading, preferences: List<Preference> = [] }

// Whether this bill is counted instead of `other` on the days that they share.
fn Entry.supersedes(self, other: Entry) -> Bool {
  claim result == outranks(self, other)

  if @reading != other.reading { return @reading is :actual }
  @is_preferred_to(other) and not other.is_preferred_to(self)
}

fn Entry.is_preferred_to(self, other: Entry) -> Bool { @preferences.any(it => it.over == other.id) }

// A run of days that the same bills cover. Bills are named by their positions among the entries.
// With no bills it's a gap, and with bills of which none is counted it's an unresolved overlap.
pub data Stretch { period: Period, bills: List<Size>, counted: Size? }

pub fn Stretch.is_gap(self) -> Bool { @bills.is_empty() }
pub fn Stretch.is_overlap(self) -> Bool { not @bills.is_empty() and @counted is none }

pub spec fn covers(entries: [Entry], bill: Int, day: Int) -> Bool {
  0 <= bill < entries.size
    and entries[bill].usage.period.first <= day <= entries[bill].usage.period.last
}

// Someone has decided that `chosen` is to be counted instead of `rejected`.
pub spec fn is_chosen_over(chosen: Entry, rejected: Entry) -> Bool {
  any preference in chosen.preferences { preference.over == rejected.id }
}

// The rule for two bills. It's kept apart from `supersedes`, so that a slip there isn't also here.
pub spec fn outranks(one: Entry, other: Entry) -> Bool {
  match (one.reading, other.reading) {
    (:actual, :estimated) => true
    (:estimated, :actual) => false
    (:actual, :actual) | (:estimated, :estimated) =>
      is_chosen_over(one, other) and not is_chosen_over(other, one)
  }
}

// The rule for a day: it's counted from the bill that outranks every other bill for that day.
pub spec fn is_counted(entries: [Entry], bill: Int, day: Int) -> Bool {
  covers(entries, bill, day) and every other in 0..entries.size {
    if other != bill and covers(entries, other, day) { outranks(entries[bill], entries[other]) }
  }
}

// Some bill is counted for the day, so it's neither a gap nor an unresolved overlap.
pub spec fn is_settled(entries: [Entry], day: Int) -> Bool {
  any bill in 0..entries.size { is_counted(entries, bill, day) }
}

pub spec fn has_no_bill(entries: [Entry], day: Int) -> Bool {
  every bill in 0..entries.size { not covers(entries, bill, day) }
}

pub spec fn is_unresolved(entries: [Entry], day: Int) -> Bool {
  not has_no_bill(entries, day) and not is_settled(entries, day)
}

pub proof fn no_day_is_counted_twice(entries: [Entry], one: Int, other: Int, day: Int) {
  claim if is_counted(entries, one, day) and is_counted(entries, other, day) { one == other }
}

pub proof fn no_estimate_displaces_a_reading(entries: [Entry], counted: Int, other: Int, day: Int) {
  claim if is_counted(entries, counted, day)
      and covers(entries, other, day)
      and entries[other].reading is :actual {
    entries[counted].reading is :actual
  }
}

// A day's only actual reading is counted, however many estimates there are.
pub proof fn a_sole_reading_is_counted(entries: [Entry], bill: Int, day: Int) {
  require covers(entries, bill, day), entries[bill].reading is :actual
  require every other in 0..entries.size {
    if other != bill and covers(entries, other, day) { entries[other].reading is :estimated }
  }

  claim is_counted(entries, bill, day)
}

// Nobody's decision is overruled: a bill isn't counted on a day of one that was chosen over it.
pub proof fn a_rejected_bill_is_not_counted(
  entries: [Entry],
  chosen: Int,
  rejected: Int,
  day: Int,
) {
  require chosen != rejected, covers(entries, chosen, day), covers(entries, rejected, day)
  require entries[chosen].reading == entries[rejected].reading
  require is_chosen_over(entries[chosen], entries[rejected])

  claim not is_counted(entries, rejected, day)
}

// The service never picks between two bills of one kind by itself.
pub proof fn a_clash_waits_for_a_decision(entries: [Entry], one: Int, other: Int, day: Int) {
  require one != other, covers(entries, one, day), covers(entries, other, day)
  require entries[one].reading == entries[other].reading

  claim if is_counted(entries, one, day) { is_chosen_over(entries[one], entries[other]) }
}

// The stretch names just the bills that cover `day`, and the one that it's counted from.
pub spec fn describes(stretch: Stretch, entries: [Entry], day: Int) -> Bool {
  (every bill in stretch.bills { covers(entries, bill, day) })
    and (stretch.counted is not some(bill) or bill < entries.size)
    and every bill in 0..entries.size {
      (any listed in stretch.bills { listed == bill }) == covers(entries, bill, day)
        and (stretch.counted is some(counted) and counted == bill) == is_counted(entries, bill, day)
    }
}

// What a stretch says of itself is true of each of its days.
pub proof fn stretch_tells_of_day(entries: [Entry], stretch: Stretch, day: Int) {
  require describes(stretch, entries, day)
  claim is_settled(entries, day) == (stretch.counted is not none)
  claim has_no_bill(entries, day) == stretch.is_gap()
  claim is_unresolved(entries, day) == stretch.is_overlap()

  if stretch.counted is some(bill) { prove is_counted(entries, bill, day) }
}

// The stretches follow one another from `first` to the day before `end`, and each is right about
// all of its days.
pub spec fn is_timeline(stretches: [Stretch], entries: [Entry], first: Int, end: Int) -> Bool {
  end == start_of(stretches, first, stretches.size) and every at, stretch in stretches {
    stretch.period.first == start_of(stretches, first, at)
      and every day in stretch.period.first..=stretch.period.last {
        describes(stretch, entries, day)
      }
  }
}

// The day after the first `count` stretches.
pub spec fn start_of(stretches: [Stretch], first: Int, count: Int) -> Int {
  if 0 < count <= stretches.size { stretches[count - 1].period.last + 1 } else { first }
}

// Each day is in exactly one stretch, and no stretch has any other day.
pub proof fn stretches_divide_the_days(
  stretches: [Stretch],
  entries: [Entry],
  first: Int,
  end: Int,
) {
  require is_timeline(stretches, entries, first, end)
  claim every day in first..end {
    any stretch in stretches { stretch.period.has(day) }
  }

  claim every stretch in stretches { first <= stretch.period.first and stretch.period.last < end }
  claim every later in 0..stretches.size {
    every earlier in 0..later {
      stretches[earlier].period.last < stretches[later].period.first
    }
  }

  decreases stretches.size

  if stretches.last() is some(last) {
    stretches_divide_the_days(stretches[..stretches.size - 1], entries, first, last.period.first)
  }
}

pub fn lay_out(entries: [Entry], window: Period) -> List<Stretch> {
  claim is_timeline(result, entries, window.first, window.last + 1)

  var stretches = List<Stretch>(), day: Int = window.first
  while day <= window.last {
    // The days before `day` are laid out.
    invariant is_timeline(stretches, entries, window.first, day)

    stretch = first_stretch(entries, Period { first: day, last: window.last })
    day = stretch.period.last + 1
    stretches.push(stretch)
  }

  stretches
}

// The days from the start of `window` until a bill begins or ends.
fn first_stretch(entries: [Entry], window: Period) -> Stretch {
  claim result.period.first == window.first and result.period.last <= window.last
  claim every day in result.period.first..=result.period.last { describes(result, entries, day) }

  var bills = List<Size>(), last = window.last
  for at, entry in entries {
    invariant every bill in bills { bill < at }
    invariant every bill in 0..at {
      every day in window.first..=last { bills.has(bill) == covers(entries, bill, day) }
    }

    period = entry.usage.period
    if period.has(window.first) {
      bills.push(at)
      last = min(last, period.last)
    } else if period.first > window.first {
      last = min(last, period.first - 1)
    }
  }

  counted = bill_to_count(entries, bills)
  Stretch { period: Period { first: window.first, last }, bills, counted }
}

fn bill_to_count(entries: [Entry], bills: [Size]) -> Size? {
  require every bill in bills { bill < entries.size }

  for bill in bills {
    if bills.all(other => other == bill or entries[bill].supersedes(entries[other])) { return bill }
  }

  none
}
