// The first and last safe times to send a notice.
//
// They're found by searching with the rule that judges a sent notice, and not by a second rule that
// counts backward, so the two can't disagree.

pub module

import ./dates { BeyondCalendar }
import ./delivery { Method, Recipient, micros_per_minute, minute_of, minutes_per_day }
import ./windows { Timing, Window }

// The first and last minutes of the years 0 to 9999.
const min_minute = dates.first_day_number * minutes_per_day
const max_minute = (dates.last_day_number + 1) * minutes_per_day - 1

// Each is the start of a minute, and the whole of that minute is safe. There's no `first` if the
// window has always been open.
pub data SafeTimes { first: Moment?, last: Moment }

pub spec fn SafeTimes.includes(self, sent: Moment) -> Bool {
  sent.micros() < @last.micros() + micros_per_minute
    and not (@first is some(first) and sent < first)
}

// Judges a notice that's sent at this moment.
pub fn timing(recipient: Recipient, method: Method, window: Window, sent: Moment) -> Timing {
  window.timing(recipient.receipt_day(method, minute_of(sent)))
}

// Returns none if this method can't hit the window at all, as when the window is a weekend and the
// mail only arrives on business days.
pub fn safe_times(recipient: Recipient, method: Method, window: Window) -> SafeTimes? {
  // Every moment in the answer is safe, and no other is.
  claim if succeeds {
    every sent: Moment {
      if timing(recipient, method, window, sent) returns verdict {
        (verdict is :in_time) == (result is some(times) and times.includes(sent))
      }
    }
  }

  // An answer is never an empty range.
  claim if succeeds and result is some(times) { times.includes(times.last) }

  last = first_minute_received_from(recipient, method, window.closes.day_number() + 1) - 1
  opens = window.opens else return SafeTimes { first: none, last: start_of(last) }
  first = first_minute_received_from(recipient, method, opens.day_number())
  if first > last { return none }
  SafeTimes { first: start_of(first), last: start_of(last) }
}

// The first moment at which a notice is too late, even if this method can never hit the window.
internal fn too_late_from(recipient: Recipient, method: Method, window: Window) -> Moment {
  claim if succeeds {
    every sent: Moment {
      if timing(recipient, method, window, sent) returns verdict {
        (verdict is :too_late) == (sent >= result)
      }
    }
  }

  var day = window.closes.day_number() + 1
  if window.opens is some(opens) { day = max(day, opens.day_number()) }
  start_of(first_minute_received_from(recipient, method, day))
}

internal fn start_of(minute: Int) -> Moment { Moment.from_seconds(minute * 60) }

// The first minute in which a notice can be sent and count as received on `day` or later.
fn first_minute_received_from(recipient: Recipient, method: Method, day: Int) -> Int {
  claim if succeeds { recipient.receipt_day(method, result) returns _ }
  claim if succeeds {
    every sent: Int {
      if recipient.receipt_day(method, sent) returns received {
        (received >= day) == (sent >= result)
      }
    }
  }

  var low = min_minute, high = max_minute
  if recipient.receipt_day(method, low) >= day or recipient.receipt_day(method, high) < day {
    fail BeyondCalendar {}
  }

  while high - low > 1 {
    invariant recipient.receipt_day(method, low) returns _
      and recipient.receipt_day(method, low) < day
    invariant recipient.receipt_day(method, high) returns _
      and recipient.receipt_day(method, high) >= day

    middle = low + (high - low) / 2
    if recipient.receipt_day(method, middle) < day { low = middle } else { high = middle }
  }

  prove every sent: Int {
    if recipient.receipt_day(method, sent) returns received { (received >= day) == (sent >= high) }
  } by {
    if recipient.receipt_day(method, sent) returns _ {
      if sent >= high {
        delivery.receipts_keep_order(recipient, method, high, sent)
      } else {
        delivery.receipts_keep_order(recipient, method, sent, low)
      }
    }
  }

  high
}

// A window that only closes later keeps every safe time.
internal proof fn later_closing_keeps_times(
  recipient: Recipient,
  method: Method,
  window: Window,
  longer: Window,
) {
  require longer.opens == window.opens and not longer.closes.is_before(window.closes)

  claim if safe_times(recipient, method, window) returns before
      and safe_times(recipient, method, longer) returns after
      and before is some(was) {
    after is some(times) and times.last >= was.last and times.first == was.first
  }
}
