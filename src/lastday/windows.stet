// Notice windows: the days on which a notice has to be received to achieve an exit.

pub module

import time { Date }
import ./calendars { Calendar }
import ./dates
import ./spans { Span }

pub type Lead = Span where it.unit is not :hours

// One end of a window, as the contract words it.
pub type Bound = before(Lead) | on(Date)

pub Bound is Shown {
  fn text(self) -> Text {
    match self {
      :before(lead) => "{lead}"
      :on(date) => "{date}"
    }
  }
}

pub Bound is FromText {
  misfit = "must be a date, or a number of days, business days, weeks, months or years"

  fn read(text: Str) -> Bound? {
    if Date.read(text) is some(date) { return :on(date) }
    :before(try Lead.of(try Span.read(text)))
  }
}

// What a lead is counted back from: the contract's last day, or the day after, when it would renew.
pub type Reference = end | renewal

// "No more than `opens` and no less than `closes` before the end."
pub data Clause {
  opens: Bound? = none,
  closes: Bound,
  before: Reference = :end,
  // Whether a window that would close on a closed day closes on the next business day.
  closes_on_business_days: Bool = false,
}

internal fn Clause.counts_business_days(self) -> Bool {
  [@opens, some(@closes)].any(bound => bound is some(:before(lead)) and lead.unit is :business_days)
}

internal fn Clause.depends_on_holidays(self) -> Bool {
  @counts_business_days() or @closes_on_business_days
}

// Both days are inside the window. Without `opens`, no notice is too early.
pub data Window { opens: Date?, closes: Date }

pub type Timing = too_early | in_time | too_late

pub fn Clause.window(self, last_day: Date, calendar: Calendar) -> Window {
  claim if succeeds { @stated_window(last_day, calendar) returns _ }

  // The opening stays, and the closing only moves if the clause says so.
  claim if succeeds and @stated_window(last_day, calendar) returns unmoved {
    result.opens == unmoved.opens
      and if @closes_on_business_days {
        calendar.rolls_to(unmoved.closes.day_number(), result.closes.day_number())
      } else {
        result.closes == unmoved.closes
      }
  }

  stated = @stated_window(last_day, calendar)
  if not @closes_on_business_days { return stated }
  Window { ..stated, closes: dates.numbered(calendar.roll_forward(stated.closes.day_number())) }
}

// The window before any move to a business day.
internal fn Clause.stated_window(self, last_day: Date, calendar: Calendar) -> Window {
  reference = match @before {
    :end => last_day
    :renewal => dates.plus_days(last_day, 1)
  }

  Window {
    opens: if @opens is some(bound) { bound.date(reference, calendar) } else { none },
    closes: @closes.date(reference, calendar),
  }
}

fn Bound.date(self, reference: Date, calendar: Calendar) -> Date {
  match self {
    :on(date) => date
    :before(lead) => match lead.unit {
      :days => dates.plus_days(reference, -lead.count)
      :business_days => dates.numbered(calendar.count_back(reference.day_number(), lead.count))
      :months => months_before(reference, lead.count)
      :hours => panic("a Lead is never in hours")
    }
  }
}

// Three months before 30 June is 31 March, which leaves all of April, May and June.
fn months_before(date: Date, months: spans.Count) -> Date {
  claim if succeeds and dates.is_month_end(date) { dates.is_month_end(result) }

  dates.plus_months(date, -months, if dates.is_month_end(date) { 31 } else { date.day })
}

// Judges a notice by the number of the day on which it counts as received.
pub fn Window.timing(self, received: Int) -> Timing {
  spec is_early = @opens is some(first) and received < first.day_number()

  claim (result is :too_early) == is_early
  claim (result is :in_time) == (not is_early and received <= @closes.day_number())

  if @opens is some(opens) and received < opens.day_number() { return :too_early }
  if received > @closes.day_number() { :too_late } else { :in_time }
}

// Whether some day, from `first` on, is inside both windows.
internal fn Window.shares_a_day(self, other: Window, first: Date) -> Bool {
  claim result == @is_open_with(other, first)

  shared = max(first, max(@opens else first, other.opens else first))
  shared <= min(@closes, other.closes)
}

// Whether a notice that's received on some day from `first` on is in time for both.
internal spec fn Window.is_open_with(self, other: Window, first: Date) -> Bool {
  any day: Date {
    not day.is_before(first)
      and @timing(day.day_number()) is :in_time
      and other.timing(day.day_number()) is :in_time
  }
}

// Whether it would close by this last day if it didn't move. It then would for any later one.
internal spec fn Clause.closes_by(self, last_day: Date) -> Bool {
  match @closes {
    :on(date) => not last_day.is_before(date)
    :before(lead) => lead.count > 0 or @before is :end
  }
}

// Whether it's open no longer than until the first business day from `last_day` on.
internal spec fn Window.closes_in_time(self, last_day: Date, calendar: Calendar) -> Bool {
  every day in last_day.day_number()..@closes.day_number() { not calendar.is_open(day) }
}

internal proof fn closes_by_its_exit(clause: Clause, calendar: Calendar, last_day: Date) {
  claim if clause.stated_window(last_day, calendar) returns stated {
    clause.closes_by(last_day) == not last_day.is_before(stated.closes)
  }

  claim if clause.closes_by(last_day) and clause.window(last_day, calendar) returns window {
    window.closes_in_time(last_day, calendar)
      and (clause.closes_on_business_days or not last_day.is_before(window.closes))
  }
}

// Under one clause, a later exit's window never opens before an earlier one's.
internal proof fn openings_keep_order(
  clause: Clause,
  calendar: Calendar,
  earlier: Date,
  later: Date,
) {
  require not later.is_before(earlier)

  claim if clause.window(earlier, calendar) returns first
      and clause.window(later, calendar) returns second
      and first.opens is some(opens) {
    second.opens is some(next) and not next.is_before(opens)
  }

  if clause.window(earlier, calendar) returns _
      and clause.window(later, calendar) returns _
      and clause.opens is some(bound) {
    if clause.before is :end {
      bounds_keep_order(bound, calendar, earlier, later)
    } else {
      bounds_keep_order(bound, calendar, dates.day_after(earlier), dates.day_after(later))
    }
  }
}

// Nor does it close before.
internal proof fn closings_keep_order(
  clause: Clause,
  calendar: Calendar,
  earlier: Date,
  later: Date,
) {
  require not later.is_before(earlier)

  claim if clause.window(earlier, calendar) returns first
      and clause.window(later, calendar) returns second {
    not second.closes.is_before(first.closes)
  }

  if clause.window(earlier, calendar) returns _ and clause.window(later, calendar) returns _ {
    if clause.before is :end {
      bounds_keep_order(clause.closes, calendar, earlier, later)
    } else {
      bounds_keep_order(clause.closes, calendar, dates.day_after(earlier), dates.day_after(later))
    }
  }
}

proof fn bounds_keep_order(bound: Bound, calendar: Calendar, earlier: Date, later: Date) {
  require not later.is_before(earlier)

  claim if bound.date(earlier, calendar) returns first
      and bound.date(later, calendar) returns second {
    not second.is_before(first)
  }

  if bound is :before(lead)
      and calendar.count_back(earlier.day_number(), lead.count) returns _
      and calendar.count_back(later.day_number(), lead.count) returns _ {
    calendars.counting_back_keeps_order(
      calendar,
      earlier.day_number(),
      later.day_number(),
      lead.count,
    )
  }
}
