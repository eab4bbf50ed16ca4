// The short texts that people type: what something is called, or why they did it.
import json { Json }
import unicode

pub type Name = Text
  where not unicode.trim(it).is_empty() and it.size <= 255, "must be 1 to 255 bytes, and not blank"

pub type Reason = Text
  where not unicode.trim(it).is_empty() and it.size <= 2_000,
    "must be 1 to 2,000 bytes, and not blank"

// The body of a request that takes only a reason.
pub data Explanation is Json { reason: Reason }

// What a meter's serial is compared by: its letters, digits and dots, ignoring case.
pub fn serial_key(serial: Str) -> Text {
  var key = ""
  for c in unicode.nfc(unicode.name_key(serial)).chars {
    is_symbol = unicode.is_letter(c) or unicode.is_digit(c) or c == '.'

    // Unicode counts a few invisible characters as letters.
    if is_symbol and not unicode.is_default_ignorable(c) { key.push_char(c) }
  }

  key
}
