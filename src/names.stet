// The short texts that people type: what something is called, or why they did it.
import unicode

pub type Name = Text
  where not unicode.trim(it).is_empty() and it.size <= 255, "must be 1 to 255 bytes, and not blank"

pub type Reason = Text
  where not unicode.trim(it).is_empty() and it.size <= 2_000,
    "must be 1 to 2,000 bytes, and not blank"
