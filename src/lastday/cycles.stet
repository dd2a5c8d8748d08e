// Dates that repeat, as renewals and billing dates do.

pub module

import time { Date }
import ./dates
import ./spans { Span }

pub type Length = Span
  where it.count > 0 and it.unit is :days | :months,
    "must be one or more days, weeks, months or years"

// A date that remembers the day of the month that it stands for. An anchor for the 31st sits on 28
// February, and goes back to the 31st in March.
pub type Anchor { pub readonly date: Date, pub readonly day: time.Day }
  claim @date.day == min(@day, time.month_length(@date.year, @date.month))

pub fn Anchor.on(date: Date) -> Anchor {
  claim result.date == date and result.day == date.day

  Anchor { date, day: date.day }
}

// Returns none unless `date` is the last day of its month.
pub fn Anchor.at_month_end(date: Date) -> Anchor? {
  if dates.is_month_end(date) { Anchor { date, day: 31 } } else { none }
}

// Periods of one length, end to end.
pub data Cycle { start: Anchor, length: Length }

// Whether this date is the start of that period, counting from 0.
pub spec fn Cycle.begins(self, period: Int, date: Date) -> Bool {
  if @length.unit is :days {
    return date.day_number() == @start.date.day_number() + period * @length.count
  }

  month_number(date) == month_number(@start.date) + period * @length.count
    and falls_on(date, @start.day)
}

// Whether a date is on this day of its month, or on the last day of a month that's too short.
pub spec fn falls_on(date: Date, day: Int) -> Bool {
  date.day == min(day, time.month_length(date.year, date.month))
}

// Where a period begins, counting from 0. It's always measured from the cycle's start.
pub fn Cycle.start_of(self, period: Int) -> Anchor {
  claim if succeeds and @length.unit is :months {
    result.day == @start.day
      and month_number(result.date) == month_number(@start.date) + period * @length.count
  }

  claim if succeeds and @length.unit is :days {
    result.date.day_number() == @start.date.day_number() + period * @length.count
  }

  claim if succeeds { @begins(period, result.date) }

  // What's anchored to the end of a month stays there, however many Februaries have passed.
  claim if succeeds and @length.unit is :months and @start.day == 31 {
    Date.of(result.date.year, result.date.month, result.date.day + 1) is none
  }

  distance = period * @length.count
  if @length.unit is :days { return Anchor.on(dates.plus_days(@start.date, distance)) }
  Anchor { date: dates.plus_months(@start.date, distance, @start.day), day: @start.day }
}

// The period that `date` falls in, which is negative before the cycle starts.
pub fn Cycle.period_on(self, date: Date) -> Int {
  claim every period: Int {
    if @start_of(period) returns begins {
      (begins.date.day_number() <= date.day_number()) == (period <= result)
    }
  }

  claim every period: Int {
    every first: Date {
      if @begins(period, first) { (not date.is_before(first)) == (period <= result) }
    }
  }

  if @length.unit is :days {
    return time.days_between(@start.date, date).floor_div(@length.count)
  }

  months = month_number(date) - month_number(@start.date)
  whole_months = if date.day < date.with_day(@start.day).day { months - 1 } else { months }
  whole_months.floor_div(@length.count)
}

fn month_number(date: Date) -> Int { date.year * 12 + date.month }
