// A site's report for a year, as it's drafted and as the archive keeps it.
import bytes { Bytes }
import ./names { Name }
import ./rows { Meter, Voiding }
import ./statements { Statement }

// `share` is the part of the bill that falls in a report's year, and so is in no total.
pub data VoidedBill { id: Text, void: Voiding, share: Int }

pub data MeterReport { id: Text, meter: Meter, statement: Statement }

// One site's part of a year's report.
pub data SiteReport { name: Name, meters: List<MeterReport>, voided: List<VoidedBill> = [] }

// The archive saves these bytes, so a row type that's inside a report needs a line for Bytes too.
pub SiteReport is Bytes { is_saved = true }

pub fn SiteReport.cites(self, bill: Str) -> Bool {
  claim result
    == ((any it in @voided { it.id == bill }) or any meter in @meters {
      any line in meter.statement.lines { line.entry.id == bill }
    })

  @voided.any(it => it.id == bill)
    or @meters.any(meter => meter.statement.lines.any(line => line.entry.id == bill))
}

// The ids of the bills that it cites.
pub fn SiteReport.cited(self) -> List<Text> {
  claim every id: Text { result.has(id) == @cites(id) }

  listed = @meters.flat_map(meter => meter.statement.lines.map(line => line.entry.id))
  listed + @voided.map(it => it.id)
}
