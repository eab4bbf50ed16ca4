// Keeps the site reports of every version of the closed years, and knows which bills they cite.
//
// A row of the store holds at most 64 MiB, and nothing limits the size of a report. So a report is
// kept as its bytes, cut into pieces.
import bytes
import server/store
import ./site_reports { SiteReport }

// One of a closed year's versions: its `original`, or a restatement's number, which starts at 1.
pub type Version = Int

pub const original: Version = 0

// A year, one of its versions, and a site. The keys are tuples because they're saved that way, and
// only a tuple's rows can be listed by its first parts.
pub type ReportKey = (Int, Version, Text)

// A report's key, and the position of one of its pieces.
type PieceKey = (Int, Version, Text, Int)

// A year and a site.
type LegacyOriginalKey = (Int, Text)

const max_piece_bytes = 64 << 10

type Piece = List<u8> where it.size <= max_piece_bytes
type PieceCount = Int where 0 <= it <= 1 << 48

pub data LegacyIndexes<K> { bill: store.Index<Text> }

pub LegacyIndexes<K: store.SavedKey> is store.Indexes<K, SiteReport> {
  fn add_keys(edit self, _key: K, report: SiteReport) {
    claim every id: Text { @bill.has(id) == ((old @bill).has(id) or report.cites(id)) }

    for id in report.cited() { @bill.add(id) }
  }
}

type LegacyReports<K: store.SavedKey> = store.Table<K, SiteReport, store.InMemory, LegacyIndexes<K>>

// Other modules can change it only by `add_version`.
pub type Archive {
  pub readonly piece_counts: store.Table<ReportKey, PieceCount> = store.Table(),
  pub readonly pieces: store.Table<PieceKey, Piece> = store.Table(),

  // The ids of the bills that those reports cite.
  pub readonly citations: store.Table<Text, ()> = store.Table(),

  // Before there were pieces, each report was kept whole in one row. Those rows stay as they were
  // written, and no more are added.
  pub readonly legacy_originals: LegacyReports<LegacyOriginalKey> = store.Table(),
  pub readonly legacy_restatements: LegacyReports<ReportKey> = store.Table(),
}

pub Archive is store.Tables {
  may edit
  legacy_originals as "closed_reports"
  legacy_restatements as "restated_reports"
}

pub fn Archive.new() -> Archive {
  claim result.has_true_citations()

  Archive {}
}

fn report_of(pieces: [Piece]) -> SiteReport? {
  bytes.try_decode<SiteReport>(pieces.flat_map(piece => piece))
}

spec fn Archive.pieces_of(self, key: ReportKey, count: PieceCount) -> [Piece] {
  (year, version, site) = key
  range_list(0, count).map(at => @pieces.row((year, version, site, at)) else [])
}

// What `get` returns.
pub spec fn Archive.report(self, key: ReportKey) -> SiteReport? {
  if @piece_counts.row(key) is some(count) {
    pieces = @pieces_of(key, count)

    // The store's rules need this to have a value even if that call would run out of memory.
    if not (report_of(pieces) returns _) { return none }
    return report_of(pieces)
  }

  (year, version, site) = key
  if version == original {
    @legacy_originals.row((year, site))
  } else {
    @legacy_restatements.row(key)
  }
}

// Returns none if there's no such version, or it was made before the site was added.
pub fn Archive.get(self, key: ReportKey) -> SiteReport? {
  claim result == @report(key)

  (year, version, site) = key
  if @piece_counts.get(key) is some(count) {
    pieces = List.filled_by(
      count,
      at => @pieces.get((year, version, site, at)) else panic("a report has all of its pieces"),
    )
    return report_of(pieces) else panic("a report reads as it did when it was added")
  }

  if version == original {
    @legacy_originals.get((year, site))
  } else {
    @legacy_restatements.get(key)
  }
}

// The sites that have a report in this version, in order.
pub fn Archive.sites_in(self, year: Int, version: Version) -> List<Text> {
  claim result.all_distinct(site => site)
  claim every site: Text {
    if @report((year, version, site)) is not none { result.has(site) }
  }

  in_pieces = sites_under(@piece_counts, year, version)
  legacy = if version == original {
    @legacy_originals.all().under(year).keys().map(((_, site)) => site)
  } else {
    sites_under(@legacy_restatements, year, version)
  }

  Set.of(in_pieces + legacy).keys()
}

fn sites_under<V: Copy + Owned, By: store.Indexes<ReportKey, V>>(
  rows: store.Table<ReportKey, V, store.InMemory, By>,
  year: Int,
  version: Version,
) -> List<Text> {
  claim every site: Text {
    if rows.row((year, version, site)) is not none { result.has(site) }
  }

  rows.all().under((year, version)).keys().map(((_, _, site)) => site)
}

pub spec fn Archive.lists_as_cited(self, bill: Str) -> Bool {
  if bill.size > Size.max_items() { return false }  // Only a proof's text can be that long.
  @citations.row(bill) is not none
    or (any key: LegacyOriginalKey {
      @legacy_originals.row(key) is some(report) and report.cites(bill)
    })
    or any key: ReportKey {
      @legacy_restatements.row(key) is some(report) and report.cites(bill)
    }
}

// Whether any version lists this bill, even as superseded, disputed or voided. It reads no report.
pub fn Archive.is_cited(self, bill: Str) -> Bool {
  claim result == @lists_as_cited(bill)

  @citations.has(bill)
    or @legacy_originals.count_by(it => it.bill, bill) > 0
    or @legacy_restatements.count_by(it => it.bill, bill) > 0
}

// So `is_cited` is true of just the bills that some report cites.
pub spec fn Archive.has_true_citations(self) -> Bool {
  every bill: Text {
    @lists_as_cited(bill)
      == any key: ReportKey { @report(key) is some(report) and report.cites(bill) }
  }
}

// That's so of data that has only legacy reports, whose restatements are numbered from 1.
pub proof fn legacy_reports_have_true_citations(archive: Archive) {
  require every key: ReportKey {
    (_, version, _) = key
    archive.piece_counts.row(key) is none
      and (version != original or archive.legacy_restatements.row(key) is none)
  }

  require every bill: Text { archive.citations.row(bill) is none }
  claim archive.has_true_citations()

  prove every key: LegacyOriginalKey {
    (year, site) = key
    archive.report((year, original, site)) == archive.legacy_originals.row(key)
  }
}

// The key is that of this version's report for one of these sites.
spec fn is_among(
  key: ReportKey,
  year: Int,
  version: Version,
  reports: [(Text, SiteReport)],
) -> Bool {
  any (site, _) in reports { key == (year, version, site) }
}

// It has every row that `before` had, and its other pieces and counts are this version's.
pub spec fn Archive.only_adds(self, before: Archive, year: Int, version: Version) -> Bool {
  identical(@legacy_originals, before.legacy_originals)
    and identical(@legacy_restatements, before.legacy_restatements)
    and (every key: ReportKey {
      (of_year, of_version, _) = key
      @piece_counts.row(key) == before.piece_counts.row(key)
        or (before.piece_counts.row(key) is none and of_year == year and of_version == version)
    })
    and (every key: PieceKey {
      (of_year, of_version, _, _) = key
      identical(@pieces.row(key), before.pieces.row(key))
        or (before.pieces.row(key) is none and of_year == year and of_version == version)
    })
    and every bill: Text {
      if before.citations.row(bill) is not none { @citations.row(bill) is not none }
    }
}

// Stores a new version's reports, which are given with their sites.
pub fn Archive.add_version(edit self, year: Int, version: Version, reports: [(Text, SiteReport)]) {
  proved require reports.all_distinct(it => it.0)
  claim every (site, report) in reports { @report((year, version, site)) == report }
  claim every key: ReportKey {
    is_among(key, year, version, reports) or @report(key) == (old self).report(key)
  }

  claim every bill: Text {
    @lists_as_cited(bill)
      == ((old self).lists_as_cited(bill) or any (_, report) in reports { report.cites(bill) })
  }

  claim if (old self).has_true_citations() { @has_true_citations() }
  claim @only_adds(old self, year, version)

  for at, (site, report) in reports {
    invariant every i in 0..at { @report((year, version, reports[i].0)) == reports[i].1 }

    @add(year, version, site, report)
  }
}

fn Archive.add(edit self, year: Int, version: Version, site: Text, report: SiteReport) {
  spec added = (year, version, site)
  claim (old self).report(added) is none and @report(added) == report
  claim every other: ReportKey { other == added or @report(other) == (old self).report(other) }
  claim every bill: Text {
    @lists_as_cited(bill) == ((old self).lists_as_cited(bill) or report.cites(bill))
  }

  claim if (old self).has_true_citations() { @has_true_citations() }
  claim @only_adds(old self, year, version)

  key: ReportKey = (year, version, site)
  if @get(key) is not none { panic("a version is only made once") }

  // The store checks that a row reads back as it was written, but can't see into the pieces.
  pieces = cut(bytes.encode(report))
  if report_of(pieces) != report { panic("a report reads back as it was written") }

  for at, piece in pieces {
    invariant every i in 0..at {
      identical(@pieces.row((year, version, site, i)), some(pieces[i]))
    }

    @pieces.insert((year, version, site, at), piece)
  }

  @piece_counts.insert(key, pieces.size)
  cited = report.cited()
  for at, bill in cited {
    invariant every id: Text {
      (@citations.row(id) is not none)
        == ((old @citations).row(id) is not none or cited[..at].has(id))
    }

    if not @citations.has(bill) { @citations.insert(bill, ()) }
  }

  prove identical(pieces, @pieces_of(key, pieces.size))
  prove every other: ReportKey {
    if other != key and @piece_counts.row(other) is some(count) {
      identical(@pieces_of(other, count), (old self).pieces_of(other, count))
    }
  }
}

fn cut(saved: [u8]) -> List<Piece> { saved.chunks(max_piece_bytes).map(piece => copy piece) }
