// Keeps the site reports of every version of the closed years, and knows which bills they cite.
//
// A row of the store holds at most 64 MiB, and nothing limits the size of a report. So a report is
// kept as its bytes, cut into pieces.
import bytes
import server/store
import ./site_reports { SiteReport }

// A year, one of its versions, and a site. The original is version 0.
pub type ReportKey = (Int, Int, Text)

const max_piece_bytes = 64 << 10

type Piece = List<u8> where it.size <= max_piece_bytes
type PieceCount = Int where 0 <= it <= 1 << 48

pub data WholeReportIndexes<K> { bill: store.Index<Text> }

pub WholeReportIndexes<K: store.SavedKey> is store.Indexes<K, SiteReport> {
  fn add_keys(edit self, _key: K, report: SiteReport) {
    claim every id: Text { @bill.has(id) == ((old @bill).has(id) or report.cites(id)) }

    for id in report.cited() { @bill.add(id) }
  }
}

type WholeReports<K: store.SavedKey> =
  store.Table<K, SiteReport, store.InMemory, WholeReportIndexes<K>>

// Other modules can change it only by `add_version`.
pub type Archive {
  pub readonly piece_counts: store.Table<ReportKey, PieceCount> = store.Table(),

  // By the report's key and the piece's position.
  pub readonly pieces: store.Table<(Int, Int, Text, Int), Piece> = store.Table(),

  // The ids of the bills that those reports cite.
  pub readonly citations: store.Table<Text, ()> = store.Table(),

  // Earlier releases kept each report in one row, by year and site or by year, number and site.
  // Those stay as they were written, and no more are added.
  pub readonly closed_reports: WholeReports<(Int, Text)> = store.Table(),
  pub readonly restated_reports: WholeReports<(Int, Int, Text)> = store.Table(),
}

pub Archive is store.Tables { may edit }

pub fn Archive.new() -> Archive {
  claim result.has_true_citations()

  Archive {}
}

fn report_of(pieces: [Piece]) -> SiteReport? {
  bytes.try_decode<SiteReport>(pieces.flat_map(piece => piece))
}

spec fn Archive.pieces_of(self, key: ReportKey, count: PieceCount) -> [Piece] {
  range_list(0, count).map(at => @pieces.row((key.0, key.1, key.2, at)) else [])
}

// What `get` returns.
pub spec fn Archive.report(self, key: ReportKey) -> SiteReport? {
  if @piece_counts.row(key) is some(count) {
    pieces = @pieces_of(key, count)

    // The store's rules need this to have a value even if that call would run out of memory.
    if not (report_of(pieces) returns _) { return none }
    return report_of(pieces)
  }

  if key.1 == 0 { @closed_reports.row((key.0, key.2)) } else { @restated_reports.row(key) }
}

// Returns none if there's no such version, or it was made before the site was added.
pub fn Archive.get(self, key: ReportKey) -> SiteReport? {
  claim result == @report(key)

  (year, version, site) = key
  if @piece_counts.get(key) is some(count) {
    pieces = List.filled_by(
      count,
      at => @pieces.get((year, version, site, at)) else panic("a report has all of its pieces"),
    )
    return report_of(pieces) else panic("a report reads as it did when it was added")
  }

  if version == 0 { @closed_reports.get((year, site)) } else { @restated_reports.get(key) }
}

// The sites that have a report in this version, in order.
pub fn Archive.sites_in(self, year: Int, version: Int) -> List<Text> {
  claim result.all_distinct(site => site)
  claim every site: Text {
    if @report((year, version, site)) is not none { result.has(site) }
  }

  in_pieces = sites_under(@piece_counts, year, version)
  whole = if version == 0 {
    @closed_reports.all().under(year).keys().map(key => key.1)
  } else {
    sites_under(@restated_reports, year, version)
  }

  Set.of(in_pieces + whole).keys()
}

fn sites_under<V: Copy + Owned, By: store.Indexes<ReportKey, V>>(
  rows: store.Table<ReportKey, V, store.InMemory, By>,
  year: Int,
  version: Int,
) -> List<Text> {
  claim every site: Text {
    if rows.row((year, version, site)) is not none { result.has(site) }
  }

  rows.all().under((year, version)).keys().map(key => key.2)
}

pub spec fn Archive.lists_as_cited(self, bill: Str) -> Bool {
  if bill.size > Size.max_items() { return false }  // Only a proof's text can be that long.
  @citations.row(bill) is not none
    or (any key: (Int, Text) {
      @closed_reports.row(key) is some(report) and report.cites(bill)
    })
    or any key: ReportKey {
      @restated_reports.row(key) is some(report) and report.cites(bill)
    }
}

// Whether any version lists this bill, even as superseded, disputed or voided. It reads no report.
pub fn Archive.is_cited(self, bill: Str) -> Bool {
  claim result == @lists_as_cited(bill)

  @citations.has(bill)
    or @closed_reports.count_by(it => it.bill, bill) > 0
    or @restated_reports.count_by(it => it.bill, bill) > 0
}

// So `is_cited` is true of just the bills that some report cites.
pub spec fn Archive.has_true_citations(self) -> Bool {
  every bill: Text {
    @lists_as_cited(bill)
      == any key: ReportKey { @report(key) is some(report) and report.cites(bill) }
  }
}

// That's so of an earlier release's data, whose restatements are numbered from 1.
pub proof fn whole_reports_have_true_citations(archive: Archive) {
  require every key: ReportKey {
    archive.piece_counts.row(key) is none
      and (key.1 != 0 or archive.restated_reports.row(key) is none)
  }

  require every bill: Text { archive.citations.row(bill) is none }
  claim archive.has_true_citations()

  prove every key: (Int, Text) {
    archive.report((key.0, 0, key.1)) == archive.closed_reports.row(key)
  }
}

// It has every row that `before` had, and its other pieces and counts are this version's.
pub spec fn Archive.only_adds(self, before: Archive, year: Int, version: Int) -> Bool {
  identical(@closed_reports, before.closed_reports)
    and identical(@restated_reports, before.restated_reports)
    and (every key: ReportKey {
      @piece_counts.row(key) == before.piece_counts.row(key)
        or (before.piece_counts.row(key) is none and key.0 == year and key.1 == version)
    })
    and (every key: (Int, Int, Text, Int) {
      identical(@pieces.row(key), before.pieces.row(key))
        or (before.pieces.row(key) is none and key.0 == year and key.1 == version)
    })
    and every bill: Text {
      if before.citations.row(bill) is not none { @citations.row(bill) is not none }
    }
}

// Stores a new version's reports, which are given with their sites.
pub fn Archive.add_version(edit self, year: Int, version: Int, reports: [(Text, SiteReport)]) {
  proved require reports.all_distinct(it => it.0)
  claim every (site, report) in reports { @report((year, version, site)) == report }
  claim every key: ReportKey {
    (key.0 == year and key.1 == version and any it in reports { it.0 == key.2 })
      or @report(key) == (old self).report(key)
  }

  claim every bill: Text {
    @lists_as_cited(bill)
      == ((old self).lists_as_cited(bill) or any it in reports { it.1.cites(bill) })
  }

  claim if (old self).has_true_citations() { @has_true_citations() }
  claim @only_adds(old self, year, version)

  for at, (site, report) in reports {
    invariant every i in 0..at { @report((year, version, reports[i].0)) == reports[i].1 }

    @add((year, version, site), report)
  }
}

fn Archive.add(edit self, key: ReportKey, report: SiteReport) {
  claim (old self).report(key) is none and @report(key) == report
  claim every other: ReportKey { other == key or @report(other) == (old self).report(other) }
  claim every bill: Text {
    @lists_as_cited(bill) == ((old self).lists_as_cited(bill) or report.cites(bill))
  }

  claim if (old self).has_true_citations() { @has_true_citations() }
  claim @only_adds(old self, key.0, key.1)

  if @get(key) is not none { panic("a version is only made once") }

  // The store checks that a row reads back as it was written, but can't see into the pieces.
  pieces = cut(bytes.encode(report))
  if report_of(pieces) != report { panic("a report reads back as it was written") }

  for at, piece in pieces {
    invariant every i in 0..at {
      identical(@pieces.row((key.0, key.1, key.2, i)), some(pieces[i]))
    }

    @pieces.insert((key.0, key.1, key.2, at), piece)
  }

  @piece_counts.insert(key, pieces.size)
  cited = report.cited()
  for at, bill in cited {
    invariant every id: Text {
      (@citations.row(id) is not none)
        == ((old @citations).row(id) is not none or cited[..at].has(id))
    }

    if not @citations.has(bill) { @citations.insert(bill, ()) }
  }

  prove identical(pieces, @pieces_of(key, pieces.size))
  prove every other: ReportKey {
    if other != key and @piece_counts.row(other) is some(count) {
      identical(@pieces_of(other, count), (old self).pieces_of(other, count))
    }
  }
}

fn cut(saved: [u8]) -> List<Piece> { saved.chunks(max_piece_bytes).map(piece => copy piece) }
