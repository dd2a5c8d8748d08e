// The exits that have a deadline between now and a horizon.

pub module

import ./contracts { Contract, Exit }
import ./listings { ComingExit }
import ./records { SettledEnd }
import ./sending

// How many days after today the horizon is.
pub type Within = Int where 0 <= it <= 3650

// The first moment that's beyond the horizon, which is the end of a day on the contract's clock.
pub fn horizon(contract: Contract, now: Moment, within: Within) -> Moment {
  sending.start_of(contract.recipient.end_of(contract.date_at(now).day_number() + within, none))
}

// The earliest last safe time from this minute to the horizon. The exit is due if it has one.
pub fn deadline(coming: ComingExit, now: Moment, horizon: Moment) -> Moment? {
  coming.deadlines
    .filter_map(each => each.times?.last)
    .filter(last => now < last + 1m and last < horizon)
    .min()
}

// The exits before any settled end that aren't missed, in order.
internal data Survey {
  // Those whose window is closed to some method by the horizon. All that are due are among them.
  near: List<ComingExit>,
  // The others. Each stands for the later terms of its clause, whose windows close no sooner.
  later: List<Exit>,
}

internal fn survey(
  contract: Contract,
  settled: SettledEnd?,
  now: Moment,
  horizon: Moment,
) -> Survey {
  if_sent_now = contract.receipt_days(now)
  if_sent_later = contract.receipt_days(horizon)
  var near = List<ComingExit>(), later = List<Exit>()
  var next = contract.exit_from(contract.date_at(now))
  while next is some(exit) and not records.ends_by(settled, exit.last_day) {
    // A later clause may ask for much more notice, so one exit that can wait doesn't end the
    // search.
    if if_sent_later.all(day => day <= exit.window.closes.day_number()) {
      later.push(exit)
      next = contract.exit_after_alike(exit)
      continue
    }

    if not exit.is_missed(if_sent_now) { near.push(listings.with_deadlines(contract, exit, now)) }
    next = contract.exit_after(exit)
  }

  Survey { near, later }
}
