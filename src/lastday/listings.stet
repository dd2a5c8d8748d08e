// The coming exits, with the safe sending times for each method.

pub module

import time { Date }
import ./contracts { Contract }
import ./delivery { Method }
import ./exits { Exit }
import ./records { SettledEnd }
import ./searches { Search }
import ./sending { SafeTimes }
import ./windows { Timing }

pub type Count = Int where it >= 1

pub data Listing {
  now: Moment,
  exits: List<ComingExit>,
  // If it stopped short of the count because no window could be hit, the last day that was tried.
  searched_to: Date? = none,
  settled: SettledEnd?,  // Only the exits before this are listed.
}

pub data ComingExit {
  exit: Exit,
  deadlines: List<Deadline>,
  is_missed: Bool,  // Whether every method is too late.
  // The soonest earlier exit with a fee that a notice may count for, unless it names this one.
  may_count_for: Exit?,
}

pub data Deadline { method: Text, times: SafeTimes?, if_sent_now: Timing }

// Whether some method still has a safe time. One that can never hit the window has none, though it
// may not be too late yet.
pub fn ComingExit.is_in_reach(self, now: Moment) -> Bool {
  @deadlines.any(deadline => is_still_ahead(deadline.times, now))
}

// The same, for a search that has no use for the rest of a ComingExit.
internal fn is_in_reach(contract: Contract, exit: Exit, now: Moment) -> Bool {
  contract.methods
    .map(method => sending.safe_times(contract.recipient, method, exit.window))
    .any(safe => is_still_ahead(safe, now))
}

fn is_still_ahead(safe: SafeTimes?, now: Moment) -> Bool {
  safe is some(times) and now < times.last + 1m
}

// Whether it has each of the contract's methods in turn, with that method's times for its window,
// and the exit that a notice may count for instead.
internal spec fn ComingExit.has_true_times(self, contract: Contract, now: Moment) -> Bool {
  @deadlines.size == contract.methods.size
    and (every at in 0..@deadlines.size {
      @deadlines[at].is_for(contract, contract.methods[at], @exit, now)
    })
    and @is_missed == @is_too_late_by_all()
    and contract.date_at(now) returns _
    and (contract.date_at(now) returns today
      and @may_count_for == contract.costly_overlap(@exit, today))
}

spec fn ComingExit.is_too_late_by_all(self) -> Bool {
  every deadline in @deadlines { deadline.if_sent_now is :too_late }
}

internal spec fn Deadline.is_for(
  self,
  contract: Contract,
  method: Method,
  exit: Exit,
  now: Moment,
) -> Bool {
  @method == method.name
    and sending.safe_times(contract.recipient, method, exit.window) returns _
    and (sending.safe_times(contract.recipient, method, exit.window) returns safe
      and safe == @times)
    and sending.timing(contract.recipient, method, exit.window, now) returns _
    and sending.timing(contract.recipient, method, exit.window, now) == @if_sent_now
}

// Lists the exits that still matter, until `count` are in reach, there are no more before any
// settled end, or it gives up.
pub fn coming_exits(contract: Contract, now: Moment, count: Count) -> Listing {
  claim if succeeds { result.settled == records.settled_end(contract, now) }

  // Each is a real exit that still matters, comes before any settled end, and has its true times.
  claim if succeeds {
    every coming in result.exits {
      contract.has_exit_on(coming.exit.last_day)
        and contract.offers(coming.exit)
        and not coming.exit.last_day.is_before(contract.looks_from(now))
        and not records.is_settled_by(result.settled, coming.exit.last_day)
        and coming.has_true_times(contract, now)
    }
  }

  // They're in order, and none is there twice.
  claim if succeeds { are_in_order(result.exits) }

  // One that still matters is only left off if it comes after `count` that are in reach, or after
  // the day that the search is said to have gone to, or if a recorded notice ends the contract by
  // then.
  claim if succeeds {
    every day: Date {
      if contract.has_exit_on(day) and not day.is_before(contract.looks_from(now)) {
        lists(result.exits, day)
          or (result.exits.count(coming => coming.is_in_reach(now)) == count
            and all_before(result.exits, day))
          or (result.searched_to is some(last) and last.is_before(day))
          or records.is_settled_by(result.settled, day)
      }
    }
  }

  // It only gives up on a contract that renews forever, after 200 in a row that nobody can hit.
  claim if succeeds and result.searched_to is some(last) {
    contract.expires is none
      and result.exits.count(coming => coming.is_in_reach(now)) < count
      and ends_in_vain(result.exits, 200, now)
      and result.exits.last()?.exit.last_day == last
  }

  var listing = List<ComingExit>(), in_reach = 0
  from = contract.looks_from(now)
  settled = records.settled_end(contract, now)
  var search = Search { purpose: :listing, has_end: settled is not none }
  var next = contract.exit_from(from)
  while next is some(exit) and not records.is_settled_by(settled, exit.last_day) {
    invariant in_reach == listing.count(coming => coming.is_in_reach(now)) and are_in_order(listing)
    invariant in_reach < count and ends_in_vain(listing, search.tries, now)
    invariant every coming in listing {
      contract.has_exit_on(coming.exit.last_day)
        and contract.offers(coming.exit)
        and not coming.exit.last_day.is_before(from)
        and not records.is_settled_by(settled, coming.exit.last_day)
        and coming.has_true_times(contract, now)
    }

    invariant if next is some(ahead) {
      contract.has_exit_on(ahead.last_day)
        and contract.offers(ahead)
        and not ahead.last_day.is_before(from)
        and all_before(listing, ahead.last_day)
    }

    invariant every day: Date {
      if contract.has_exit_on(day) and not day.is_before(from) {
        lists(listing, day) or (next is some(ahead) and not day.is_before(ahead.last_day))
      }
    }

    coming = with_deadlines(contract, exit, now)
    is_in_reach = coming.is_in_reach(now)
    if is_in_reach { in_reach += 1 }
    listing.push(coming)
    if in_reach == count { break }
    if search.gives_up_at(contract, exit, is_in_reach, coming.is_missed) {
      return Listing { now, exits: listing, searched_to: exit.last_day, settled }
    }

    next = contract.exit_after(exit)
  }

  Listing { now, exits: listing, settled }
}

// Whether none of the last `count` is missed, and none is in reach.
spec fn ends_in_vain(listing: [ComingExit], count: Int, now: Moment) -> Bool {
  0 <= count <= listing.size and every at in listing.size - count..listing.size {
    not listing[at].is_too_late_by_all() and not listing[at].is_in_reach(now)
  }
}

spec fn lists(listing: [ComingExit], day: Date) -> Bool {
  any coming in listing { coming.exit.last_day == day }
}

internal spec fn all_before(listing: [ComingExit], day: Date) -> Bool {
  every coming in listing { coming.exit.last_day.is_before(day) }
}

internal spec fn are_in_order(listing: [ComingExit]) -> Bool {
  every at in 1..listing.size {
    listing[at - 1].exit.last_day.is_before(listing[at].exit.last_day)
  }
}

pub fn with_deadlines(contract: Contract, exit: Exit, now: Moment) -> ComingExit {
  claim if succeeds { result.exit == exit and result.has_true_times(contract, now) }

  received = contract.receipt_days(now)
  var deadlines = List<Deadline>()
  for at, method in contract.methods {
    invariant deadlines.size == at
    invariant every done in 0..at {
      deadlines[done].is_for(contract, contract.methods[done], exit, now)
    }

    deadlines.push(Deadline {
      method: method.name,
      times: sending.safe_times(contract.recipient, method, exit.window),
      if_sent_now: exit.window.timing(received[at]),
    })
  }

  ComingExit {
    exit,
    deadlines,
    is_missed: exit.is_missed(received),
    may_count_for: contract.costly_overlap(exit, contract.date_at(now)),
  }
}
