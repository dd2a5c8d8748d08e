// The claims that span several modules. They're SPEC.md's three promises, and those of NOTES.md's
// rules that no one function can claim. The rest are beside the code that keeps them.

import time { Date }
import ./agendas { DueExit }
import ./contracts { Contract }
import ./cycles
import ./dates
import ./delivery { Method, Recipient }
import ./entries { Entry }
import ./exits { Exit }
import ./horizons
import ./listings { ComingExit }
import ./notices { Notice, Outcome }
import ./sending { SafeTimes }
import ./terms
import ./windows { Clause }

fn send(contract: Contract, exit: Exit, method: Method, sent: Moment) -> Outcome {
  notices.assess_alone(contract, Notice { method, sent, wanted: exit.last_day })
}

spec fn ends_on_day_of(outcome: Outcome, exit: Exit) -> Bool {
  outcome.ending is :achieved(taken) and taken.last_day == exit.last_day
}

// A notice that names an exit achieves it if it's sent at a safe time, and at no other.
pub proof fn only_safe_times_achieve_the_exit(
  contract: Contract,
  exit: Exit,
  method: Method,
  sent: Moment,
) {
  require contract.offers(exit)

  claim if sending.safe_times(contract.recipient, method, exit.window) returns safe
      and send(contract, exit, method, sent) returns outcome {
    ends_on_day_of(outcome, exit) == (safe is some(times) and times.includes(sent))
  }

  contracts.date_names_the_exit(contract, exit)
}

// A notice that's sent at the last safe time achieves the exit, and one a minute later doesn't.
pub proof fn a_minute_later_misses(
  contract: Contract,
  exit: Exit,
  method: Method,
  times: SafeTimes,
) {
  require contract.offers(exit)
  require sending.safe_times(contract.recipient, method, exit.window) returns safe and safe == times

  claim if send(contract, exit, method, times.last) returns outcome {
    ends_on_day_of(outcome, exit)
  }

  claim if send(contract, exit, method, times.last + 1m) returns outcome {
    not ends_on_day_of(outcome, exit)
  }

  // Both follow from the general rule, since only the first of these moments is a safe time.
  only_safe_times_achieve_the_exit(contract, exit, method, times.last)
  only_safe_times_achieve_the_exit(contract, exit, method, times.last + 1m)
}

// A notice that's received before the window opens is flagged, and doesn't achieve the exit.
pub proof fn early_notice_is_flagged(contract: Contract, exit: Exit, method: Method, sent: Moment) {
  require contract.offers(exit)

  claim if send(contract, exit, method, sent) returns outcome
      and exit.window.opens is some(opens)
      and outcome.received.is_before(opens) {
    outcome.too_early_for == exit and not ends_on_day_of(outcome, exit)
  }

  contracts.date_names_the_exit(contract, exit)
}

// In every row of a listing, just the safe times achieve the exit, a minute after the last doesn't,
// and a notice that's too early is flagged. There's a row for each exit and method.
pub proof fn listed_times_hold(
  contract: Contract,
  now: Moment,
  count: listings.Count,
  coming: ComingExit,
  row: Size,
  sent: Moment,
) {
  require listings.coming_exits(contract, now, count) returns listing and listing.exits.has(coming)
  require row < contract.methods.size

  spec exit = coming.exit
  spec method = contract.methods[row]

  claim row < coming.deadlines.size and coming.deadlines[row].method == method.name
  claim if send(contract, exit, method, sent) returns outcome {
    ends_on_day_of(outcome, exit)
      == (coming.deadlines[row].times is some(times) and times.includes(sent))
  }

  claim if coming.deadlines[row].times is some(times) {
    (if send(contract, exit, method, times.last) returns outcome { ends_on_day_of(outcome, exit) })
      and (if send(contract, exit, method, times.last + 1m) returns outcome {
        not ends_on_day_of(outcome, exit)
      })
  }

  claim if send(contract, exit, method, now) returns outcome {
    ends_on_day_of(outcome, exit) == (coming.deadlines[row].if_sent_now is :in_time)
  }

  claim if send(contract, exit, method, sent) returns outcome
      and exit.window.opens is some(opens)
      and outcome.received.is_before(opens) {
    outcome.too_early_for == exit
  }

  prove contract.offers(exit) and coming.deadlines[row].is_for(contract, method, exit, now)
  only_safe_times_achieve_the_exit(contract, exit, method, sent)
  early_notice_is_flagged(contract, exit, method, sent)
  if coming.deadlines[row].times is some(times) {
    a_minute_later_misses(contract, exit, method, times)
  }
}

// In every row of what's due, the last safe time achieves the exit, and a minute later doesn't. The
// deadline is one of those times.
pub proof fn due_times_hold(
  contract: Contract,
  now: Moment,
  within: horizons.Within,
  item: DueExit,
  row: Size,
) {
  require agendas.agenda(contract, now, within) returns agenda and agenda.due.has(item)
  require row < contract.methods.size

  spec exit = item.coming.exit
  spec method = contract.methods[row]
  spec rows = item.coming.deadlines

  claim rows.size == contract.methods.size and rows[row].method == method.name
  claim any each in rows { each.times?.last == item.deadline }
  claim if rows[row].times is some(times) {
    (if send(contract, exit, method, times.last) returns outcome { ends_on_day_of(outcome, exit) })
      and (if send(contract, exit, method, times.last + 1m) returns outcome {
        not ends_on_day_of(outcome, exit)
      })
  }

  prove contract.offers(exit) and rows[row].is_for(contract, method, exit, now)
  if rows[row].times is some(times) { a_minute_later_misses(contract, exit, method, times) }
}

// If a notice that names no exit, sent at one of an exit's safe times, would take an earlier exit
// with a fee, there's a warning to name it. This covers a listing, what's due and a notice's second
// chances, which all have true times. That a notice sent from now on is received today or later is
// only tested.
pub proof fn costly_notice_is_warned_of(
  contract: Contract,
  now: Moment,
  coming: ComingExit,
  row: Size,
  sent: Moment,
) {
  require coming.has_true_times(contract, now) and row < contract.methods.size
  require coming.deadlines[row].times is some(times) and times.includes(sent)

  claim if notices.assess_alone(contract, Notice {
    method: contract.methods[row],
    sent,
  }) returns outcome
      and not outcome.received.is_before(contract.date_at(now))
      and outcome.ending is :achieved(taken)
      and taken.fee > 0
      and taken.last_day.is_before(coming.exit.last_day) {
    coming.may_count_for is some(named) and not taken.last_day.is_before(named.last_day)
  }
}

// An exit that counts toward a list's length is a real way out, and one that doesn't is none.
pub proof fn reach_is_real(
  contract: Contract,
  now: Moment,
  count: listings.Count,
  coming: ComingExit,
  row: Size,
  sent: Moment,
) {
  require listings.coming_exits(contract, now, count) returns listing and listing.exits.has(coming)
  require row < contract.methods.size

  spec exit = coming.exit

  claim if coming.is_in_reach(now) {
    any method in contract.methods { notices.has_time_left(contract, method, exit, now) }
  }

  claim if send(contract, exit, contract.methods[row], sent) returns outcome
      and ends_on_day_of(outcome, exit)
      and now <= sent {
    coming.is_in_reach(now)
  }

  listed_times_hold(contract, now, count, coming, row, sent)
}

// Letting a window close on business days takes no safe time away, so the last is never earlier.
pub proof fn moving_loses_no_time(
  recipient: Recipient,
  method: Method,
  clause: Clause,
  last_day: Date,
) {
  spec fixed = Clause { ..clause, closes_on_business_days: false }

  claim if fixed.window(last_day, recipient.calendar) returns stated
      and clause.window(last_day, recipient.calendar) returns moved
      and sending.safe_times(recipient, method, stated) returns before
      and sending.safe_times(recipient, method, moved) returns after
      and before is some(was) {
    after is some(times) and times.last >= was.last and times.first == was.first
  }

  // The opening stays where it is, and the closing can only move later.
  if fixed.window(last_day, recipient.calendar) returns stated
      and clause.window(last_day, recipient.calendar) returns moved {
    sending.later_closing_keeps_times(recipient, method, stated, moved)
  }
}

// If every term is whole months, each renewal is on the day of the month that the contract started
// on, or on the last of a shorter month. For the 31st, that's the last day of every month.
pub proof fn renewals_never_drift(
  entry: Entry,
  day: Int,
  contract: Contract,
  from: Date,
  exit: Exit,
) {
  require terms.is_monthly_from(entry, day)
  require Contract.new(entry) returns made and identical(made, contract)
  require contract.exit_from(from) returns found and found == exit and exit.kind is :term_end

  spec renewal = dates.day_after(exit.last_day)

  claim cycles.falls_on(renewal, day)
  claim if day == 31 {
    Date.of(renewal.year, renewal.month, renewal.day + 1) is none
  }

  contracts.renewals_keep_their_day(contract, entry, day, exit.last_day)
}
