// Date arithmetic that fails, rather than returns none, when it runs off the calendar.

pub module

import time { Date }

// The numbers of the calendar's first and last days, 0000-01-01 and 9999-12-31.
internal const first_day_number = -719_528
internal const last_day_number = 2_932_896

internal const first_day = numbered(first_day_number)

pub data BeyondCalendar {}

pub BeyondCalendar is Shown {
  fn text(self) -> Text { "the answer needs a date outside the years 0 to 9999" }
}

// The date that is `number` days after 1970-01-01.
internal fn numbered(number: Int) -> Date {
  claim succeeds == (first_day_number <= number <= last_day_number)
  claim if succeeds { result.day_number() == number }

  Date.from_day_number(time.DayNumber.of(number) else fail BeyondCalendar {})
}

// The same, but the calendar's first day for an earlier number. No exit comes before that.
internal fn numbered_or_first(number: Int) -> Date { numbered(max(number, first_day_number)) }

internal fn plus_days(date: Date, days: Int) -> Date { numbered(date.day_number() + days) }

// Moves by whole months, and lands on `day` of that month, or on its last day if it's too short.
internal fn plus_months(date: Date, months: Int, day: Int) -> Date {
  moved = date.plus_months(months) else fail BeyondCalendar {}
  moved.with_day(day)
}

// This is the same date for 9999-12-31, which has none after it.
internal spec fn day_after(date: Date) -> Date { time.date_of_epoch_day(date.day_number() + 1) }

internal fn is_month_end(date: Date) -> Bool {
  date.day == time.days_in_month(date.year, date.month)
}
