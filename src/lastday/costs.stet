// What it costs to miss an exit, which is the cheapest way out that's left.

pub module

import time { Date }
import ./bills
import ./contracts { Contract }
import ./exits { Exit }
import ./fees { Money }
import ./horizons
import ./listings
import ./notices { Ending }
import ./records { SettledEnd }
import ./searches { Search }
import ./sending

// A day on which the contract can end, and the fees from today until then, with any exit fee.
pub data WayOut { last_day: Date, fees: Money }

pub data IfMissed {
  cheapest: WayOut?,      // This is none if the search gave up and had found nothing.
  searched_to: Date,      // The day of the last exit that was looked at.
  gave_up: Bool = false,  // Whether it stopped at its limit, so that a later exit could be cheaper.
}

// The first moment at which every method is too late for this exit.
internal fn missed_from(contract: Contract, exit: Exit) -> Moment {
  claim if succeeds {
    every method in contract.methods {
      if sending.timing(contract.recipient, method, exit.window, result) returns verdict {
        verdict is :too_late
      }
    }
  }

  claim if succeeds {
    any method in contract.methods {
      every sent: Moment {
        if sending.timing(contract.recipient, method, exit.window, sent) returns verdict {
          (verdict is :too_late) == (sent >= result)
        }
      }
    }
  }

  contract.methods
      .map(method => sending.too_late_from(contract.recipient, method, exit.window))
      .max()
    else panic("a contract has a method")
}

// Whether the contract can still be ended in this way at that moment.
internal spec fn is_left(
  contract: Contract,
  ending: Ending,
  settled: SettledEnd?,
  then: Moment,
) -> Bool {
  match ending {
    :achieved(exit) => horizons.is_ahead(contract, exit, settled, then)
      and any method in contract.methods { notices.has_time_left(contract, method, exit, then) }
    :settled(end) => settled == end
    :expires(last_day) => settled is none and contract.expires == last_day
    :must_resend(_) | :no_way_out(_) => false
  }
}

internal spec fn day_of(ending: Ending) -> Date {
  match ending {
    :achieved(exit) | :must_resend(exit) => exit.last_day
    :settled(end) => end.exit.last_day
    :expires(day) | :no_way_out(day) => day
  }
}

// Whether there's a way that costs less than this ending, or as much and is no later.
internal spec fn beats(way: WayOut?, contract: Contract, ending: Ending, today: Date) -> Bool {
  if bills.fees_from(contract, ending, today) returns cost {
    way is some(own)
      and (own.fees < cost or (own.fees == cost and not day_of(ending).is_before(own.last_day)))
  }
}

internal spec fn WayOut.is_by(self, contract: Contract, ending: Ending, today: Date) -> Bool {
  @last_day == day_of(ending)
    and bills.fees_from(contract, ending, today) returns _
    and (bills.fees_from(contract, ending, today) returns cost and cost == @fees)
}

// Whether the way is a real one, and none that's left at `then` beats it, as far as the search
// went.
internal spec fn IfMissed.is_true(
  self,
  contract: Contract,
  settled: SettledEnd?,
  then: Moment,
  today: Date,
) -> Bool {
  (if @cheapest is some(way) {
    any ending: Ending {
      is_left(contract, ending, settled, then) and way.is_by(contract, ending, today)
    }
  })
    and (every ending: Ending {
      if is_left(contract, ending, settled, then) {
        beats(@cheapest, contract, ending, today)
          or (@gave_up and @searched_to.is_before(day_of(ending)))
      }
    })
    and if @gave_up { settled is none and contract.expires is none }
}

// Finds the cheapest way out that's left once this exit is missed, and the soonest of any that tie.
internal fn if_missed(
  contract: Contract,
  settled: SettledEnd?,
  missed: Exit,
  today: Date,
) -> IfMissed {
  claim if succeeds {
    missed_from(contract, missed) returns _
      and (missed_from(contract, missed) returns moment
        and result.is_true(contract, settled, moment, today))
  }

  then = missed_from(contract, missed)
  received = contract.receipt_days(then)
  var cheapest: WayOut? = none, searched_to = missed.last_day
  var search = Search { purpose: :way_out, has_end: settled is not none }
  var next = contract.exit_from(contract.looks_from(then))
  while next is some(exit) and not records.is_settled_by(settled, exit.last_day) {
    invariant if next is some(ahead) {
      contract.offers(ahead)
        and not ahead.last_day.is_before(contract.looks_from(then))
        and if cheapest is some(way) { way.last_day.is_before(ahead.last_day) }
    }

    invariant if cheapest is some(way) {
      any taken: Exit {
        is_left(contract, :achieved(taken), settled, then)
          and way.is_by(contract, :achieved(taken), today)
      }
    }

    invariant every other: Exit {
      if is_left(contract, :achieved(other), settled, then) {
        beats(cheapest, contract, :achieved(other), today)
          or (next is some(ahead) and not other.last_day.is_before(ahead.last_day))
      }
    }

    searched_to = exit.last_day
    is_missed = exit.is_missed(received)  // This is much quicker to tell, so it's asked first.
    is_in_reach = not is_missed and listings.is_in_reach(contract, exit, then)
    if is_in_reach {
      cheapest = cheaper(cheapest, exit.last_day, bills.fees_from(contract, :achieved(exit), today))

      // The regular fees only grow with time, so nothing after a free exit costs less. That's
      // unless it holds over a bill, which a later end may take as paid.
      if exit.fee == 0 and bills.unpaid_from(contract, exit, today) == today {
        proof contracts.exits_come_before_expiry(contract, exit)
        prove every ending: Ending {
          if not day_of(ending).is_before(exit.last_day) {
            beats(cheapest, contract, ending, today)
          }
        } by {
          if not day_of(ending).is_before(exit.last_day) {
            free_exit_is_cheapest(contract, exit, ending, today)
          }
        }

        return IfMissed { cheapest, searched_to }
      }
    }

    prove every other: Exit {
      if is_left(contract, :achieved(other), settled, then) {
        beats(cheapest, contract, :achieved(other), today)
          or exit.last_day.is_before(other.last_day)
      }
    }

    if search.gives_up_at(contract, exit, is_in_reach, is_missed) {
      return IfMissed { cheapest, searched_to, gave_up: true }
    }

    next = contract.exit_after(exit)
  }

  prove every other: Exit {
    if is_left(contract, :achieved(other), settled, then) {
      beats(cheapest, contract, :achieved(other), today)
    }
  }

  if settled is some(end) {
    cheapest = cheaper(cheapest, end.exit.last_day, bills.fees_from(contract, :settled(end), today))
  } else if contract.expires is some(last_day) {
    cheapest = cheaper(cheapest, last_day, bills.fees_from(contract, :expires(last_day), today))
  }

  prove every ending: Ending {
    if is_left(contract, ending, settled, then) { beats(cheapest, contract, ending, today) }
  }

  IfMissed { cheapest, searched_to }
}

fn cheaper(sooner: WayOut?, last_day: Date, fees: Money) -> WayOut {
  if sooner is some(way) and way.fees <= fees { way } else { WayOut { last_day, fees } }
}

proof fn free_exit_is_cheapest(contract: Contract, free: Exit, later: Ending, today: Date) {
  require free.fee == 0 and not day_of(later).is_before(free.last_day)
  require not bills.holds_bill_over(contract, free, today)

  claim if bills.fees_from(contract, :achieved(free), today) returns cost
      and bills.fees_from(contract, later, today) returns later_cost {
    cost <= later_cost
  }

  if bills.committed(contract, :achieved(free), today) returns payments
      and bills.committed(contract, later, today) returns all {
    last_day = day_of(later)
    from = if later is :achieved(exit) | :must_resend(exit) | :settled(SettledEnd { exit, .. })
        and bills.holds_bill_over(contract, exit, today) {
      last_day
    } else {
      today
    }

    regular = if bills.has_payments(contract, all, from, last_day) {
      all[..]
    } else {
      all[..all.size - 1]
    }

    bills.fees_only_grow(contract, today, from, free.last_day, last_day, payments, regular)
  }
}
