// The rows of the stored tables, and their indexes.
import bytes { Bytes }
import json { Json }
import time { Date, DayNumber }
import unicode
import server/attachments
import server/store
import ./names { Name }
import ./periods { Period }
import ./timeline { Preference }
import ./usage { Reading, Usage }

// The role of someone outside the office. Who is in the office goes by their account's rank.
pub type Grant = auditor | manager(sites: List<Text>)

pub data Site { name: Name }

pub data SiteIndexes { name: store.Index<Text> }

pub SiteIndexes is store.Indexes<Text, Site> {
  fn add_keys(edit self, _id: Text, site: Site) { @name.add_unique(unicode.name_key(site.name)) }
}

pub type Utility = electricity | gas | heat | cooling | fuel | water | other

// Every day from `first_day` to `last_day` needs a bill. A meter that's still in use has no last
// day.
pub data Meter {
  site: Text,
  serial: Name,
  utility: Utility,
  unit: Name,
  first_day: Date,
  last_day: Date?,
} where first_day.day_number() <= (last_day else first_day).day_number()

pub Meter is Bytes

pub fn Meter.service(self) -> Period {
  claim result.first == time.epoch_day(@first_day)
  claim result.last == time.epoch_day(@last_day else Date { year: 9999, month: 12, day: 31 })

  last_day = @last_day else Date { year: 9999, month: 12, day: 31 }
  Period { first: @first_day.day_number(), last: last_day.day_number() }
}

// Two meters that have the same key are taken to be one meter, registered twice.
pub fn Meter.serial_key(self) -> (Text, Text) { (@utility.name, names.serial_key(@serial)) }

pub fn Meter.has_serial_of(self, other: Meter) -> Bool {
  @utility == other.utility and @serial == other.serial
}

pub data MeterIndexes { site: store.Index<Text>, serial: store.Index<(Text, Text)> }

pub MeterIndexes is store.Indexes<Text, Meter> {
  fn add_keys(edit self, _id: Text, meter: Meter) {
    @site.add(meter.site)
    @serial.add(meter.serial_key())  // It isn't unique, since earlier releases let some match.
  }
}

// A bill is never edited, except to mark it as read to read. One that was entered wrongly is
// removed and uploaded again.
pub data Bill {
  meter: Text,
  usage: Usage,  // Its period is the days of use, which all counting and limits go by.
  reading: Reading,
  file: attachments.File,  // The store keeps the file for as long as a row holds this.
  file_name: Name,
  uploaded_by: Text,
  uploaded_at: Moment,
  read_to_read: Bool = false,
} where not read_to_read or DayNumber.of(usage.period.last + 1) is not none

// The days as they were typed. A read-to-read bill's last one is that of its closing reading, and
// isn't a day of use.
pub fn Bill.typed_period(self) -> Period {
  used = @usage.period
  if @read_to_read { Period { first: used.first, last: used.last + 1 } } else { used }
}

// Whether this is `unmarked` with its mark, and with all that was typed and uploaded as it was.
pub fn Bill.is_marking_of(self, unmarked: Bill) -> Bool {
  @read_to_read
    and unmarked
      == Bill { ..self, usage: Usage { ..@usage, period: @typed_period() }, read_to_read: false }
}

pub data BillIndexes { meter: store.Index<Text>, meter_and_year: store.Index<(Text, Int)> }

pub BillIndexes is store.Indexes<Text, Bill> {
  fn add_keys(edit self, _id: Text, bill: Bill) {
    claim every meter: Text {
      @meter.has(meter) == ((old @meter).has(meter) or meter == bill.meter)
    }

    claim every key: (Text, Int) {
      @meter_and_year.has(key)
        == ((old @meter_and_year).has(key)
          or (key.0 == bill.meter
            and bill.usage.period.year_range().0 <= key.1 <= bill.usage.period.year_range().1))
    }

    @meter.add(bill.meter)
    (first_year, last_year) = bill.usage.period.year_range()
    for year in first_year..=last_year {
      invariant every key: (Text, Int) {
        @meter_and_year.has(key)
          == ((old @meter_and_year).has(key)
            or (key.0 == bill.meter and first_year <= key.1 < year))
      }

      @meter_and_year.add((bill.meter, year))
    }
  }
}

pub data PreferenceIndexes { over: store.Index<Text> }

pub PreferenceIndexes is store.Indexes<(Text, Text), Preference> {
  fn add_keys(edit self, _ids: (Text, Text), preference: Preference) { @over.add(preference.over) }
}

// The office's decision that a bill is no evidence for open years, or for later restatements.
pub data Voiding is Json, Bytes { reason: Text, voided_by: Text, voided_at: Moment }

pub data Closing is Json { closed_by: Text, closed_at: Moment }

// The office's decision to give a closed year a new version.
pub data Restating is Json { reason: Text, restated_by: Text, restated_at: Moment }
