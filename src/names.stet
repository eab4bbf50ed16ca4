// The short texts that people type: what a site, a meter or a file is called.
import unicode

pub type Name = Text
  where not unicode.trim(it).is_empty() and it.size <= 255, "must be 1 to 255 bytes, and not blank"
