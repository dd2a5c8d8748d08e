// What it costs to leave by an exit, and what it costs to miss that one.

pub module

import time { Date }
import ./contracts { Contract, Exit }
import ./fees { Money }
import ./listings
import ./notices { Ending }
import ./records { SettledEnd }
import ./sending

// A day on which the contract can end, and the fees from today until then, with any exit fee.
pub data WayOut { last_day: Date, fees: Money }

pub data IfMissed {
  cheapest: WayOut?,  // This is none if the search gave up and had found nothing.
  searched_to: Date,  // The day of the last exit that was looked at.
}

internal fn fees_from(contract: Contract, ending: Ending, today: Date) -> Money {
  fees.total(notices.committed(contract, ending, today))
}

// The first moment at which every method is too late for this exit.
fn missed_from(contract: Contract, exit: Exit) -> Moment {
  contract.methods
      .map(method => sending.too_late_from(contract.recipient, method, exit.window))
      .max()
    else panic("a contract has a method")
}

// Finds the cheapest way out that's left once this exit is missed, and the soonest of any that tie.
internal fn if_missed(
  contract: Contract,
  settled: SettledEnd?,
  missed: Exit,
  today: Date,
) -> IfMissed {
  then = missed_from(contract, missed)
  received = contract.receipt_days(then)
  var cheapest: WayOut? = none, searched_to = missed.last_day, repeats_tried = 0
  var next = contract.exit_from(contract.date_at(then))
  while next is some(exit) and not records.ends_by(settled, exit.last_day) {
    searched_to = exit.last_day
    if exit.is_missed(received) {
      // This is much quicker to tell than whether it's in reach.
    } else if listings.with_deadlines(contract, exit, then).is_in_reach(then) {
      cheapest = cheaper(cheapest, exit.last_day, fees_from(contract, :achieved(exit), today))

      // The regular fees only grow with time, so nothing after a free exit costs less.
      if exit.fee == 0 { return IfMissed { cheapest, searched_to } }
    } else if settled is none and contract.only_repeats_from(exit) {
      repeats_tried += 1
      if repeats_tried == listings.max_repeats_tried { return IfMissed { cheapest, searched_to } }
    }

    next = contract.exit_after(exit)
  }

  if settled is some(end) {
    cheapest = cheaper(cheapest, end.exit.last_day, fees_from(contract, :settled(end), today))
  } else if contract.expires is some(last_day) {
    cheapest = cheaper(cheapest, last_day, fees_from(contract, :expires(last_day), today))
  }

  IfMissed { cheapest, searched_to }
}

fn cheaper(sooner: WayOut?, last_day: Date, fees: Money) -> WayOut {
  if sooner is some(way) and way.fees <= fees { way } else { WayOut { last_day, fees } }
}
