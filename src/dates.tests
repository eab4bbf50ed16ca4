// Lets tests write periods as dates.
import time { Date }
import ./periods { Period }

pub fn period(first: Str, last: Str) -> Period {
  Period.between(date(first), date(last)) else panic("the dates are out of order")
}

pub fn date(text: Str) -> Date { Date.parse(text) else panic("that isn't a date") }
