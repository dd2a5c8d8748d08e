// Short ways to write the tests' values.
import time { Date }
import ./spans { Span }
import ./windows { Bound }

pub fn date(text: Str) -> Date { Date.read(text) else panic("not a date") }
pub fn span(text: Str) -> Span { Span.read(text) else panic("not a span") }

pub fn days_after(start: Date, days: Int) -> Date {
  start.plus_days(days) else panic("off the calendar")
}

pub fn bound(text: Str) -> Bound { Bound.read(text) else panic("not a bound") }
