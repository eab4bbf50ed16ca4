// Works out one meter's figures for one reporting year, from its timeline.
import time { Year }
import ./periods { Period }
import ./timeline { Entry, Stretch, describes, is_counted, is_settled, is_timeline, start_of }

// What became of a bill's share of the year. Each unit of it is in one of the other three fields.
pub data Line {
  entry: Entry,
  share: Int,
  counted: Int,     // in the meter's total
  superseded: Int,  // on days that are counted from another bill
  disputed: Int,    // on days with an unresolved overlap
}

// The stretches name bills by their positions in `lines`.
pub data Statement { lines: List<Line>, stretches: List<Stretch> }

type Fate = counted | superseded | disputed

// What becomes of a bill's units for one day.
spec fn fate_of(entries: [Entry], bill: Int, day: Int) -> Fate {
  if is_counted(entries, bill, day) { return :counted }
  if is_settled(entries, day) { :superseded } else { :disputed }
}

// The whole units of a bill that fall on one day.
spec fn units_on(entries: [Entry], bill: Int, day: Int) -> Int {
  entry = entries.get(bill) else return 0
  entry.usage.before(day + 1) - entry.usage.before(day)
}

// A bill's units that have this fate, added up a day at a time from `first` to just before `end`.
spec fn units_with(fate: Fate, entries: [Entry], bill: Int, first: Int, end: Int) -> Int {
  decreases max(end - first, 0)

  if end <= first { return 0 }
  earlier = units_with(fate, entries, bill, first, end - 1)
  if fate_of(entries, bill, end - 1) != fate { return earlier }
  earlier + units_on(entries, bill, end - 1)
}

// `service` is the days that the meter was in use. Returns none if the year has none of them.
pub fn Statement.of(entries: [Entry], year: Year, service: Period) -> Statement? {
  require entries.all(entry => service.contains(entry.usage.period))
  claim (result is none) == not service.overlaps(Period.of_year(year))
  claim if result is some(statement)
      and service.intersection(Period.of_year(year)) is some(window) {
    is_timeline(statement.stretches, entries, window.first, window.last + 1)
      and statement.lines.size == entries.size
      and every bill, line in statement.lines {
        line.entry == entries[bill]
          and line.counted == units_with(:counted, entries, bill, window.first, window.last + 1)
          and line.superseded
            == units_with(:superseded, entries, bill, window.first, window.last + 1)
          and line.disputed == units_with(:disputed, entries, bill, window.first, window.last + 1)
          and line.share == entries[bill].usage.during(Period.of_year(year))
          and line.share == line.counted + line.superseded + line.disputed
      }
  }

  window = try service.intersection(Period.of_year(year))
  stretches = timeline.lay_out(entries, window)
  lines = List.filled_by(entries.size, bill => line_for(entries, bill, stretches, window))
  Statement { lines, stretches }
}

fn line_for(entries: [Entry], bill: Size, stretches: [Stretch], window: Period) -> Line {
  require bill < entries.size
  proved require is_timeline(stretches, entries, window.first, window.last + 1)
  claim result.entry == entries[bill]
  claim result.counted == units_with(:counted, entries, bill, window.first, window.last + 1)
  claim result.superseded == units_with(:superseded, entries, bill, window.first, window.last + 1)
  claim result.disputed == units_with(:disputed, entries, bill, window.first, window.last + 1)
  claim result.share == entries[bill].usage.during(window)
  claim result.share == result.counted + result.superseded + result.disputed

  entry = entries[bill]
  var counted = 0, superseded = 0, disputed = 0
  for at, stretch in stretches {
    spec day = start_of(stretches, window.first, at)

    invariant counted == units_with(:counted, entries, bill, window.first, day)
    invariant superseded == units_with(:superseded, entries, bill, window.first, day)
    invariant disputed == units_with(:disputed, entries, bill, window.first, day)
    invariant counted + superseded + disputed
      == entry.usage.before(day) - entry.usage.before(window.first)

    spec end = stretch.period.last + 1
    proof stretch_goes_as_its_days(:counted, entries, bill, stretch, window.first, end)
    proof stretch_goes_as_its_days(:superseded, entries, bill, stretch, window.first, end)
    proof stretch_goes_as_its_days(:disputed, entries, bill, stretch, window.first, end)
    units = entry.usage.during(stretch.period)
    match stretch.counted {
      some(chosen) if chosen == bill => counted += units
      some(_) => superseded += units
      none => disputed += units
    }
  }

  Line { entry, share: entry.usage.during(window), counted, superseded, disputed }
}

// A bill's units have one fate all through a stretch, so they can be taken together.
proof fn stretch_goes_as_its_days(
  fate: Fate,
  entries: [Entry],
  bill: Size,
  stretch: Stretch,
  first: Int,
  end: Int,
) {
  require bill < entries.size, first <= stretch.period.first <= end <= stretch.period.last + 1
  require every day in stretch.period.first..=stretch.period.last {
    describes(stretch, entries, day)
  }

  claim units_with(fate, entries, bill, first, end)
      - units_with(fate, entries, bill, first, stretch.period.first)
    == if fate == fate_in(stretch, bill) {
      entries[bill].usage.before(end) - entries[bill].usage.before(stretch.period.first)
    } else {
      0
    }

  decreases end - stretch.period.first

  if end > stretch.period.first {
    stretch_goes_as_its_days(fate, entries, bill, stretch, first, end - 1)
    stretch_gives_fate(entries, bill, stretch, end - 1)
  }
}

proof fn stretch_gives_fate(entries: [Entry], bill: Size, stretch: Stretch, day: Int) {
  require bill < entries.size, describes(stretch, entries, day)
  claim fate_of(entries, bill, day) == fate_in(stretch, bill)

  timeline.stretch_settles(entries, stretch, day)
}

spec fn fate_in(stretch: Stretch, bill: Int) -> Fate {
  chosen = stretch.counted else return :disputed
  if chosen == bill { :counted } else { :superseded }
}

// The figures that are added up for a meter, a site or the whole organization.
pub data Figures { total: Int = 0, estimated: Int = 0, gap_days: Int = 0, overlap_days: Int = 0 }

pub fn Figures.plus(self, other: Figures) -> Figures {
  Figures {
    total: @total + other.total,
    estimated: @estimated + other.estimated,
    gap_days: @gap_days + other.gap_days,
    overlap_days: @overlap_days + other.overlap_days,
  }
}

pub fn Statement.figures(self) -> Figures {
  Figures {
    total: @lines.sum(line => line.counted),
    estimated: @lines.sum(line => if line.entry.reading is :estimated { line.counted } else { 0 }),
    gap_days: @stretches.sum(it => if it.is_gap() { it.period.days() } else { 0 }),
    overlap_days: @stretches.sum(it => if it.is_overlap() { it.period.days() } else { 0 }),
  }
}
