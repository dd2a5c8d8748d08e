// Short ways to write the tests' values.
import time { Date }
import tzdata
import zone
import ./calendars { Calendar }
import ./delivery { Recipient }
import ./spans { Span }
import ./windows { Bound }

pub fn date(text: Str) -> Date { Date.read(text) else panic("not a date") }
pub fn span(text: Str) -> Span { Span.read(text) else panic("not a span") }

pub fn days_after(start: Date, days: Int) -> Date {
  start.plus_days(days) else panic("off the calendar")
}

pub fn bound(text: Str) -> Bound { Bound.read(text) else panic("not a bound") }

// Takes a time such as "2027-07-01 16:59-04:00".
pub fn moment(text: Str) -> Moment {
  zone.parse_iso8601(text)?.moment() else panic("not a time with an offset")
}

// Closed at weekends and on Monday 2027-07-05.
pub fn office_in(zone_name: Str) -> Recipient {
  Recipient {
    zone: tzdata.load(zone_name) else panic("not a zone"),
    calendar: Calendar([:saturday, :sunday], [date("2027-07-05")]),
  }
}
