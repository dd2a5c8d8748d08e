// The exits that have a deadline between now and a horizon.

pub module

import ./contracts { Contract }
import ./delivery { Method, micros_per_minute }
import ./exits { Exit }
import ./listings { ComingExit }
import ./records { SettledEnd }
import ./sending

// How many days after today the horizon is.
pub type Within = Int where 0 <= it <= 3650

// The first moment that's beyond the horizon, which is the end of a day on the contract's clock.
pub fn horizon(contract: Contract, now: Moment, within: Within) -> Moment {
  claim if succeeds { starts_a_minute(result) }

  sending.start_of(contract.recipient.end_of(contract.date_at(now).day_number() + within, none))
}

spec fn starts_a_minute(moment: Moment) -> Bool { moment.micros() % micros_per_minute == 0 }

// The earliest last safe time from this minute to the horizon. The exit is due if it has one.
pub fn deadline(coming: ComingExit, now: Moment, horizon: Moment) -> Moment? {
  claim if result is some(earliest) {
    is_inside(earliest, now, horizon)
      and any each in coming.deadlines { each.times?.last == earliest }
  }

  claim every each in coming.deadlines {
    if each.times is some(times) and is_inside(times.last, now, horizon) {
      result is some(earliest) and earliest <= times.last
    }
  }

  coming.deadlines
    .filter_map(each => each.times?.last)
    .filter(last => now - last < 1m and last < horizon)
    .min()
}

internal spec fn is_inside(last: Moment, now: Moment, horizon: Moment) -> Bool {
  now.micros() < last.micros() + micros_per_minute and last < horizon
}

// Whether a notice by this method has a last safe time for the exit from this minute to the
// horizon.
internal spec fn has_deadline(
  contract: Contract,
  exit: Exit,
  method: Method,
  now: Moment,
  horizon: Moment,
) -> Bool {
  sending.safe_times(contract.recipient, method, exit.window) returns _
    and sending.safe_times(contract.recipient, method, exit.window) returns safe
    and safe is some(times)
    and is_inside(times.last, now, horizon)
}

// Whether it's an exit before any settled end that still matters, and some method has a deadline.
internal spec fn is_due(
  contract: Contract,
  exit: Exit,
  settled: SettledEnd?,
  now: Moment,
  horizon: Moment,
) -> Bool {
  is_ahead(contract, exit, settled, now)
    and any method in contract.methods { has_deadline(contract, exit, method, now, horizon) }
}

internal spec fn is_ahead(
  contract: Contract,
  exit: Exit,
  settled: SettledEnd?,
  now: Moment,
) -> Bool {
  contract.offers(exit)
    and contract.looks_from(now) returns _
    and (contract.looks_from(now) returns from and not exit.last_day.is_before(from))
    and not records.is_settled_by(settled, exit.last_day)
}

// An exit with a deadline isn't missed, and its window is closed to that method by the horizon.
proof fn due_is_near(contract: Contract, exit: Exit, method: Method, now: Moment, horizon: Moment) {
  require has_deadline(contract, exit, method, now, horizon)
  require starts_a_minute(horizon)

  claim if contract.recipient.receipt_day(method, delivery.minute_of(now)) returns day {
    day <= exit.window.closes.day_number()
  }

  claim if contract.recipient.receipt_day(method, delivery.minute_of(horizon)) returns day {
    day > exit.window.closes.day_number()
  }
}

// The exits before any settled end that aren't missed, in order.
internal data Survey {
  // Those whose window is closed to some method by the horizon. All that are due are among them.
  near: List<ComingExit>,
  // The others. Each stands for the later terms of its clause, whose windows close no sooner.
  later: List<Exit>,
}

internal fn survey(
  contract: Contract,
  settled: SettledEnd?,
  now: Moment,
  horizon: Moment,
) -> Survey {
  proved require starts_a_minute(horizon)

  claim if succeeds {
    every coming in result.near {
      is_ahead(contract, coming.exit, settled, now) and coming.has_true_times(contract, now)
    }
  }

  claim if succeeds { listings.are_in_order(result.near) }
  claim every exit: Exit {
    if succeeds and is_due(contract, exit, settled, now, horizon) {
      any coming in result.near { coming.exit == exit }
    }
  }

  if_sent_now = contract.receipt_days(now)
  if_sent_later = contract.receipt_days(horizon)
  prove every exit: Exit {
    every at in 0..contract.methods.size {
      if has_deadline(contract, exit, contract.methods[at], now, horizon) {
        if_sent_now[at] <= exit.window.closes.day_number() < if_sent_later[at]
      }
    }
  } by {
    if has_deadline(contract, exit, contract.methods[at], now, horizon) {
      // A last safe time inside the horizon puts the closing between those two days of receipt.
      due_is_near(contract, exit, contract.methods[at], now, horizon)
    }
  }

  var near = List<ComingExit>(), later = List<Exit>()
  var next = contract.exit_from(contract.looks_from(now))
  while next is some(exit) and not records.is_settled_by(settled, exit.last_day) {
    invariant if next is some(ahead) {
      contract.offers(ahead)
        and not ahead.last_day.is_before(contract.looks_from(now))
        and listings.all_before(near, ahead.last_day)
    }

    invariant every other: Exit {
      if is_due(contract, other, settled, now, horizon) {
        (any coming in near { coming.exit == other })
          or (next is some(ahead) and not other.last_day.is_before(ahead.last_day))
      }
    }

    // A later clause may ask for much more notice, so one exit that can wait doesn't end the
    // search.
    if if_sent_later.all(day => day <= exit.window.closes.day_number()) {
      later.push(exit)
      next = contract.exit_after_alike(exit)
      continue
    }

    if not exit.is_missed(if_sent_now) { near.push(listings.with_deadlines(contract, exit, now)) }
    next = contract.exit_after(exit)
  }

  Survey { near, later }
}
