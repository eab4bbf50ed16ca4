// Works out one meter's figures for one reporting year, from its timeline.
part proofs/statements

import time { Year }
import ./periods { Period }
import ./timeline {
  Entry, Stretch, describes, has_no_bill, is_counted, is_settled, is_unresolved, is_timeline,
  start_of,
}

// What became of a bill's share of the year. Each unit of it is in one of the other three fields.
pub data Line {
  entry: Entry,
  share: Int,
  counted: Int,     // in the meter's total
  superseded: Int,  // on days that are counted from another bill
  disputed: Int,    // on days with an unresolved overlap
}

// The stretches name bills by their positions in `lines`.
pub data Statement { lines: List<Line>, stretches: List<Stretch> }

type Fate = counted | superseded | disputed

// What becomes of a bill's units for one day.
spec fn fate_of(entries: [Entry], bill: Int, day: Int) -> Fate {
  if is_counted(entries, bill, day) { return :counted }
  if is_settled(entries, day) { :superseded } else { :disputed }
}

// The whole units of a bill that fall on one day.
spec fn units_on(entries: [Entry], bill: Int, day: Int) -> Int {
  entry = entries.get(bill) else return 0
  entry.usage.before(day + 1) - entry.usage.before(day)
}

// A bill's units that have this fate, added up a day at a time from `first` to just before `end`.
spec fn units_with(fate: Fate, entries: [Entry], bill: Int, first: Int, end: Int) -> Int {
  decreases max(end - first, 0)

  if end <= first { return 0 }
  earlier = units_with(fate, entries, bill, first, end - 1)
  if fate_of(entries, bill, end - 1) != fate { return earlier }
  earlier + units_on(entries, bill, end - 1)
}

pub spec fn Statement.entries(self) -> List<Entry> { @lines.map(line => line.entry) }

// The statement has the right timeline for the days in `window`, and the right line for each entry.
pub spec fn Statement.accounts_for(self, entries: [Entry], window: Period) -> Bool {
  (first, end) = (window.first, window.last + 1)
  is_timeline(@stretches, entries, first, end)
    and @lines.size == entries.size
    and every bill, line in @lines {
      line.entry == entries[bill]
        and line.counted == units_with(:counted, entries, bill, first, end)
        and line.superseded == units_with(:superseded, entries, bill, first, end)
        and line.disputed == units_with(:disputed, entries, bill, first, end)
        and line.share == line.counted + line.superseded + line.disputed
    }
}

// `service` is the days that the meter was in use. Returns none if the year has none of them.
pub fn Statement.of(entries: [Entry], year: Year, service: Period) -> Statement? {
  require entries.all(entry => service.contains(entry.usage.period))
  claim (result is none) == not service.overlaps(Period.of_year(year))
  claim if result is some(statement)
      and service.intersection(Period.of_year(year)) is some(window) {
    identical(statement.entries(), entries)
      and statement.accounts_for(entries, window)
      and every line in statement.lines {
        line.share == line.entry.usage.during(Period.of_year(year))
      }
  }

  window = try service.intersection(Period.of_year(year))
  stretches = timeline.lay_out(entries, window)
  lines = List.filled_by(entries.size, bill => line_for(entries, bill, stretches, window))
  Statement { lines, stretches }
}

fn line_for(entries: [Entry], bill: Size, stretches: [Stretch], window: Period) -> Line {
  require bill < entries.size
  proved require is_timeline(stretches, entries, window.first, window.last + 1)
  claim result.entry == entries[bill]
  claim result.counted == units_with(:counted, entries, bill, window.first, window.last + 1)
  claim result.superseded == units_with(:superseded, entries, bill, window.first, window.last + 1)
  claim result.disputed == units_with(:disputed, entries, bill, window.first, window.last + 1)
  claim result.share == entries[bill].usage.during(window)
  claim result.share == result.counted + result.superseded + result.disputed

  entry = entries[bill]
  var counted = 0, superseded = 0, disputed = 0
  for at, stretch in stretches {
    spec day = start_of(stretches, window.first, at)

    invariant counted == units_with(:counted, entries, bill, window.first, day)
    invariant superseded == units_with(:superseded, entries, bill, window.first, day)
    invariant disputed == units_with(:disputed, entries, bill, window.first, day)
    invariant counted + superseded + disputed
      == entry.usage.before(day) - entry.usage.before(window.first)

    spec end = stretch.period.last + 1
    proof stretch_goes_as_its_days(:counted, entries, bill, stretch, window.first, end)
    proof stretch_goes_as_its_days(:superseded, entries, bill, stretch, window.first, end)
    proof stretch_goes_as_its_days(:disputed, entries, bill, stretch, window.first, end)
    units = entry.usage.during(stretch.period)
    match stretch.counted {
      some(chosen) if chosen == bill => counted += units
      some(_) => superseded += units
      none => disputed += units
    }
  }

  Line { entry, share: entry.usage.during(window), counted, superseded, disputed }
}

// Whether it has no gaps and no unresolved overlaps.
pub fn Statement.is_complete(self) -> Bool {
  @stretches.all(stretch => stretch.counted is not none)
}

pub proof fn complete_means_every_day_is_counted(
  statement: Statement,
  entries: [Entry],
  window: Period,
) {
  require statement.accounts_for(entries, window)
  claim statement.is_complete()
    == every day in window.first..=window.last { is_settled(entries, day) }

  timeline.stretches_divide_the_days(statement.stretches, entries, window.first, window.last + 1)
  prove every stretch in statement.stretches {
    every day in stretch.period.first..=stretch.period.last {
      is_settled(entries, day) == (stretch.counted is not none)
    }
  } by {
    timeline.stretch_tells_of_day(entries, stretch, day)
  }

  prove every stretch in statement.stretches {
    is_settled(entries, stretch.period.first) == (stretch.counted is not none)
  }
}

// The figures that are added up for a meter, a site or the whole organization.
pub data Figures { total: Int = 0, estimated: Int = 0, gap_days: Int = 0, overlap_days: Int = 0 }

pub fn Figures.plus(self, other: Figures) -> Figures {
  Figures {
    total: @total + other.total,
    estimated: @estimated + other.estimated,
    gap_days: @gap_days + other.gap_days,
    overlap_days: @overlap_days + other.overlap_days,
  }
}

pub spec fn Statement.has_figures(self, figures: Figures) -> Bool {
  figures.total == @lines.sum(line => line.counted)
    and figures.estimated
      == @lines.filter(line => line.entry.reading is :estimated).sum(line => line.counted)
    and figures.gap_days == @stretches.sum(it => if it.is_gap() { it.period.days() } else { 0 })
    and figures.overlap_days
      == @stretches.sum(it => if it.is_overlap() { it.period.days() } else { 0 })
}

pub fn Statement.figures(self) -> Figures {
  claim @has_figures(result)

  Figures {
    total: @lines.sum(line => line.counted),
    estimated: @lines.sum(line => if line.entry.reading is :estimated { line.counted } else { 0 }),
    gap_days: @stretches.sum(it => if it.is_gap() { it.period.days() } else { 0 }),
    overlap_days: @stretches.sum(it => if it.is_overlap() { it.period.days() } else { 0 }),
  }
}

// The units that are counted for one day. `no_day_is_counted_twice` says that they're from one bill
// at most.
spec fn counted_on(entries: [Entry], day: Int) -> Int {
  range_list(0, entries.size).sum(bill => counted_from(entries, bill, day))
}

spec fn counted_from(entries: [Entry], bill: Int, day: Int) -> Int {
  if is_counted(entries, bill, day) { units_on(entries, bill, day) } else { 0 }
}

// A meter's figures are what you'd get by going through its days one at a time.
pub proof fn figures_go_by_days(
  figures: Figures,
  statement: Statement,
  entries: [Entry],
  window: Period,
) {
  require statement.has_figures(figures), statement.accounts_for(entries, window)

  spec days = range_list(window.first, window.last + 1)
  claim figures.total == days.sum(day => counted_on(entries, day))
  claim figures.gap_days == days.count(day => has_no_bill(entries, day))
  claim figures.overlap_days == days.count(day => is_unresolved(entries, day))

  bills_add_up_by_days(entries, window.first, window.last + 1)
  stretches_add_up_by_days(
    statement.stretches,
    entries,
    window.first,
    window.last + 1,
    statement.stretches.size,
  )
}
