// The lemmas behind the claims in statements.stet. Most go from a stretch to its days.
part of statements

// A bill's units have one fate all through a stretch, so they can be taken together.
proof fn stretch_goes_as_its_days(
  fate: Fate,
  entries: [Entry],
  bill: Size,
  stretch: Stretch,
  first: Int,
  end: Int,
) {
  require bill < entries.size, first <= stretch.period.first <= end <= stretch.period.last + 1
  require every day in stretch.period.first..=stretch.period.last {
    describes(stretch, entries, day)
  }

  claim units_with(fate, entries, bill, first, end)
      - units_with(fate, entries, bill, first, stretch.period.first)
    == if fate == fate_in(stretch, bill) {
      entries[bill].usage.before(end) - entries[bill].usage.before(stretch.period.first)
    } else {
      0
    }

  decreases end - stretch.period.first

  if end > stretch.period.first {
    stretch_goes_as_its_days(fate, entries, bill, stretch, first, end - 1)
    stretch_gives_fate(entries, bill, stretch, end - 1)
  }
}

proof fn stretch_gives_fate(entries: [Entry], bill: Size, stretch: Stretch, day: Int) {
  require bill < entries.size, describes(stretch, entries, day)
  claim fate_of(entries, bill, day) == fate_in(stretch, bill)

  timeline.stretch_tells_of_day(entries, stretch, day)
}

spec fn fate_in(stretch: Stretch, bill: Int) -> Fate {
  chosen = stretch.counted else return :disputed
  if chosen == bill { :counted } else { :superseded }
}

proof fn bills_add_up_by_days(entries: [Entry], first: Int, end: Int) {
  require first <= end
  claim range_list(0, entries.size).sum(bill => units_with(:counted, entries, bill, first, end))
    == range_list(first, end).sum(day => counted_on(entries, day))
  decreases end - first

  if end > first { bills_add_up_by_days(entries, first, end - 1) }
}

proof fn stretches_add_up_by_days(
  stretches: [Stretch],
  entries: [Entry],
  first: Int,
  end: Int,
  count: Int,
) {
  require is_timeline(stretches, entries, first, end), 0 <= count <= stretches.size

  spec days = range_list(first, start_of(stretches, first, count))
  claim first <= start_of(stretches, first, count)
  claim stretches[..count].sum(it => if it.is_gap() { it.period.days() } else { 0 })
    == days.count(day => has_no_bill(entries, day))
  claim stretches[..count].sum(it => if it.is_overlap() { it.period.days() } else { 0 })
    == days.count(day => is_unresolved(entries, day))

  decreases count

  if count > 0 {
    stretches_add_up_by_days(stretches, entries, first, end, count - 1)
    stretch = stretches[count - 1]
    stretch_adds_its_days(stretch, entries, first, stretch.period.last + 1)
  }
}

proof fn stretch_adds_its_days(stretch: Stretch, entries: [Entry], first: Int, end: Int) {
  require first <= stretch.period.first <= end <= stretch.period.last + 1
  require every day in stretch.period.first..=stretch.period.last {
    describes(stretch, entries, day)
  }

  spec earlier = range_list(first, stretch.period.first)
  claim range_list(first, end).count(day => has_no_bill(entries, day))
    == earlier.count(day => has_no_bill(entries, day))
      + if stretch.is_gap() { end - stretch.period.first } else { 0 }
  claim range_list(first, end).count(day => is_unresolved(entries, day))
    == earlier.count(day => is_unresolved(entries, day))
      + if stretch.is_overlap() { end - stretch.period.first } else { 0 }

  decreases end - stretch.period.first

  if end > stretch.period.first {
    stretch_adds_its_days(stretch, entries, first, end - 1)
    timeline.stretch_tells_of_day(entries, stretch, end - 1)
  }
}
