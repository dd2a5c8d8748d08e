// A day on which notice can end a contract, with the window for that notice.

pub module

import time { Date }
import ./calendars { Calendar }
import ./entries { EarlyExit }
import ./fees { Price }
import ./terms { Run }
import ./windows { Window }

// A chance to end the contract by notice. `last_day` is the last on which it's still in force.
pub data Exit {
  last_day: Date,
  kind: ExitKind,
  window: Window,
  counts_business_days: Bool,  // Whether a holiday could bring the window forward.
  // Whether one could put its closing off. It may then close after `last_day`.
  closes_on_business_days: Bool = false,
  fee: Price = 0,
}

pub type ExitKind = term_end | early

// Whether every method is too late for it. `received` has each one's day of receipt, as
// `Contract.receipt_days` gives them.
internal fn Exit.is_missed(self, received: [Int]) -> Bool {
  received.all(day => @window.timing(day) is :too_late)
}

// Whether its last day, and the day on which its window closes, both come before this one.
internal fn Exit.is_over(self, today: Date) -> Bool {
  @last_day.is_before(today) and @window.closes.is_before(today)
}

// Whether it has a fee, and comes before the other.
internal fn Exit.is_paid_before(self, other: Exit) -> Bool {
  @fee > 0 and @last_day < other.last_day
}

// Whether its window is still open on the day with this number, though its last day has passed.
internal spec fn Exit.overruns(self, day: Int) -> Bool {
  @last_day.day_number() < day <= @window.closes.day_number()
}

// Whether its window closes by its last day, or has only moved on from there over closed days.
internal spec fn Exit.closes_in_time(self, calendar: Calendar) -> Bool {
  @window.closes_in_time(@last_day, calendar)
    and (@closes_on_business_days or not @last_day.is_before(@window.closes))
}

internal spec fn Exit.ends_term_of(self, run: Run, calendar: Calendar) -> Bool {
  run.ends_term_on(@last_day)
    and @kind is :term_end
    and @fee == 0
    and run.notice.window(@last_day, calendar) returns _
    and (run.notice.window(@last_day, calendar) returns window and window == @window)
    and run.notice.counts_business_days() returns _
    and @counts_business_days == run.notice.counts_business_days()
    and @closes_on_business_days == run.notice.closes_on_business_days
}

internal spec fn Exit.is_made_from(self, early: EarlyExit) -> Bool {
  @last_day == early.last_day and @fee == early.fee
}
