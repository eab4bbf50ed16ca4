// A bill as it's sent, by itself or in a report.
import json { Json }
import time { Date }
import ./rows { Bill, Voiding }
import ./usage { Reading, Share }

pub data FileView is Json { url: Text, name: Text, bytes: Int, sha256: Text }

pub data BillView is Json {
  id: Text,
  meter: Text,
  first_day: Date,
  last_day: Date,
  read_to_read: Bool?,  // It's left out unless it's true, so older versions keep their bytes.
  quantity: Int,
  reading: Reading,
  shares: List<Share>,
  file: FileView,
  uploaded_by: Text,
  uploaded_at: Moment,
  void: Voiding?,
}

pub fn view_of(id: Str, bill: Bill, void: Voiding?) -> BillView {
  claim result.id == id and result.meter == bill.meter and result.void == void
  claim result.quantity == bill.usage.quantity and result.reading == bill.reading
  claim time.epoch_day(result.first_day) == bill.usage.period.first
  claim time.epoch_day(result.last_day)
    == bill.usage.period.last + if bill.read_to_read { 1 } else { 0 }
  claim if bill.read_to_read { result.read_to_read == true } else { result.read_to_read is none }
  claim result.shares.sum(share => share.quantity) == result.quantity
  claim result.shares == bill.usage.shares()
  claim result.file.sha256 == bill.file.sha256

  BillView {
    id,
    meter: bill.meter,
    first_day: bill.typed_period().first_day(),
    last_day: bill.typed_period().last_day(),
    read_to_read: if bill.read_to_read { true } else { none },
    quantity: bill.usage.quantity,
    reading: bill.reading,
    shares: bill.usage.shares(),
    file: FileView {
      url: "/bills/{id}/file",
      name: bill.file_name,
      bytes: bill.file.blob.size,
      sha256: bill.file.sha256,
    },
    uploaded_by: bill.uploaded_by,
    uploaded_at: bill.uploaded_at,
    void,
  }
}
