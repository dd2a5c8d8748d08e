// Clauses that say when a notice counts as received.
//
// Minutes and days are numbers from the start of 1970 here. Minutes are in UTC, and days are the
// recipient's.

pub module

import time { Date, TimeOfDay }
import zone { LocalTime, Zone }
import ./calendars { Calendar }
import ./spans { Span }

internal const micros_per_minute = 1m.micros()
internal const minutes_per_day = 1440

// A day ends within this many days of its start in UTC, whatever offset a Zone may have.
const max_days_from_utc = 9

// 00:00 would put every notice on the next day, which isn't what "by midnight" means.
pub type Cutoff = TimeOfDay
  where it.second == 0 and it.ms == 0 and it.hour + it.minute > 0,
    "must be a whole minute from 00:01 to 23:59"

pub type Delay = Span where it.unit is not :months, "must be in hours, days, business days or weeks"

// One way of sending notice.
pub data Method {
  name: Text,
  received_after: Delay,
  // From this minute on, a notice counts as sent on the next day. If `received_after` is in hours,
  // they're added first.
  cutoff: Cutoff? = none,
  // Whether a notice sent on a closed day counts as sent on the next business day. Any hours then
  // run from that day's first minute.
  sent_on_business_days: Bool = false,
  // Whether one that arrives on a closed day counts as received on the next business day.
  received_on_business_days: Bool = false,
}

internal fn Method.counts_business_days(self) -> Bool {
  @received_after.unit is :business_days or @sent_on_business_days or @received_on_business_days
}

// The clock and the calendar that a contract's clauses go by.
pub data Recipient { zone: Zone, calendar: Calendar }

internal fn minute_of(moment: Moment) -> Int { moment.micros().floor_div(micros_per_minute) }

// The day on which a notice that's sent in this minute counts as received.
internal fn Recipient.receipt_day(self, method: Method, sent: Int) -> Int {
  // A delay in business days never ends on a closed day.
  claim if method.received_after.unit is :business_days { @calendar.is_open(result) }

  days_later(method, @calendar, @day_at(method.cutoff, @hours_later(method, sent)))
}

// The minute in which a delay in hours ends, or `sent` for any other.
fn Recipient.hours_later(self, method: Method, sent: Int) -> Int {
  if method.received_after.unit is not :hours { return sent }
  leaves = if method.sent_on_business_days { @first_open_minute(sent) } else { sent }
  leaves + method.received_after.count * 60
}

// The first minute of a business day, from this one on.
fn Recipient.first_open_minute(self, minute: Int) -> Int {
  open_day = @calendar.roll_forward(@day_at(none, minute))
  max(minute, @end_of(open_day - 1, none))
}

// Applies the parts of a clause that go by whole days.
fn days_later(method: Method, calendar: Calendar, day: Int) -> Int {
  posted = if method.sent_on_business_days { calendar.roll_forward(day) } else { day }
  arrived = match method.received_after.unit {
    :hours => day  // It left before its hours began.
    :days => posted + method.received_after.count
    // Counting none would leave it on a closed day.
    :business_days if method.received_after.count == 0 => calendar.roll_forward(posted)
    :business_days => calendar.count_forward(posted, method.received_after.count)
    :months => panic("a Delay is never in months")
  }

  if method.received_on_business_days { calendar.roll_forward(arrived) } else { arrived }
}

// The first day whose cutoff hasn't passed at this minute. Reading the wall clock wouldn't do: when
// it's put back, a cutoff that had passed would be ahead again, and there'd be no one last moment.
fn Recipient.day_at(self, cutoff: Cutoff?, minute: Int) -> Int {
  spec start = minute.floor_div(minutes_per_day) - max_days_from_utc

  claim result >= start and minute < @end_of(result, cutoff)
  claim every earlier in start..result { @end_of(earlier, cutoff) <= minute }

  var day = minute.floor_div(minutes_per_day) - max_days_from_utc
  while @end_of(day, cutoff) <= minute { day += 1 }

  day
}

// The first minute that's too late to count as this day.
internal fn Recipient.end_of(self, day: Int, cutoff: Cutoff?) -> Int {
  // So a notice that waited for a business day has left before one that's sent days afterward.
  claim result <= (day + max_days_from_utc) * minutes_per_day

  (wall_day, wall_time) = if cutoff is some(at) { (day, at) } else { (day + 1, midnight) }

  // Zones have no rules outside the years 0 to 9999, where no window can be either.
  number = time.DayNumber.of(wall_day) else return wall_day * minutes_per_day
  minute_of(
    match @zone.to_moment(LocalTime { date: Date.from_day_number(number), time: wall_time }) {
      :unique(moment) | :ambiguous(moment, _) => moment
      :skipped(before, after) => match @zone.next_change(before) {
        some(change) if change <= after => change
        else => panic("a change of the clocks between the two skipped it")
      }
    }
  )
}

const midnight = TimeOfDay { hour: 0, minute: 0, second: 0, ms: 0 }

// Sending later never gets a notice there earlier.
internal proof fn receipts_keep_order(
  recipient: Recipient,
  method: Method,
  earlier: Int,
  later: Int,
) {
  require earlier <= later
  require recipient.receipt_day(method, earlier) returns _
  require recipient.receipt_day(method, later) returns _

  claim recipient.receipt_day(method, earlier) <= recipient.receipt_day(method, later)

  calendar = recipient.calendar
  first = recipient.day_at(method.cutoff, recipient.hours_later(method, earlier))
  second = recipient.day_at(method.cutoff, recipient.hours_later(method, later))

  // Counting business days keeps two days in order, whether or not they first move to an open one.
  if method.received_after.unit is :business_days {
    if method.sent_on_business_days {
      calendars.counting_keeps_order(
        calendar,
        calendar.roll_forward(first),
        calendar.roll_forward(second),
        method.received_after.count,
      )
    } else {
      calendars.counting_keeps_order(calendar, first, second, method.received_after.count)
    }
  }
}
