// The second chances: the exits that a new notice can still reach, once one has been judged.

pub module

import time { Date }
import ./contracts { Contract }
import ./exits { Exit }
import ./listings { ComingExit }
import ./notices { Ending, Notice, Outcome }
import ./searches { Search }

// All of this goes by the time when the first notice was sent.
pub data SecondChances {
  offered: List<ComingExit> = [],
  // Those that would have been offered, but that no method can hit, though they aren't missed.
  out_of_reach: List<ComingExit> = [],
  searched_to: List<Date> = [],  // How far each search went, if it had to pass over an exit.
}

// Offers the exits that the notice missed, but that another could still reach: by a quicker method,
// or by waiting for the window. If the one to wait for has a fee, the soonest that has none comes
// after it.
pub fn second_chances(contract: Contract, notice: Notice, outcome: Outcome) -> SecondChances {
  claim if succeeds {
    every coming in result.offered { coming.has_true_times(contract, notice.sent) }
  }

  // Most recorded notices miss nothing, and this spares them the work below.
  if outcome.too_late_for.is_empty() and outcome.too_early_for is none { return SecondChances {} }

  now = notice.sent
  wait = exits_to_wait_for(contract, outcome, now)
  received = contract.receipt_days(now)
  var offered = List<ComingExit>(), out_of_reach = List<ComingExit>()
  for exit in in_order_shown(outcome, wait) {
    if exit.is_missed(received) { continue }
    coming = listings.with_deadlines(contract, exit, now)
    if coming.is_in_reach(now) { offered.push(coming) } else { out_of_reach.push(coming) }
  }

  SecondChances { offered, out_of_reach, searched_to: wait.searched_to }
}

// Each exit is shown once, and those that the notice was too late for come first. But the free one
// has to follow the soonest, so it's only among those if the soonest is too.
fn in_order_shown(outcome: Outcome, wait: Wait) -> List<Exit> {
  late = outcome.too_late_for
  var shown = late.filter(exit => exit != wait.free or late.any(other => other == wait.soonest))
  for later in [outcome.too_early_for, wait.soonest, wait.free] {
    if later is some(exit) { shown.push_unique(exit) }
  }

  shown
}

// What a notice that was too early can wait for. Both come before the end that the contract would
// have anyway.
data Wait {
  soonest: Exit? = none,  // The first exit in reach, from the one that it was too early for on.
  free: Exit? = none,     // If that has a fee, the first in reach after it that has none.
  searched_to: List<Date> = [],
}

fn exits_to_wait_for(contract: Contract, outcome: Outcome, now: Moment) -> Wait {
  early = outcome.too_early_for else return Wait {}
  end = outcome.ending.exit_taken()
  finding: Finding = match outcome.ending {
    // These two endings are what `next_chance` found.
    :must_resend(exit) => :found(exit)
    :no_way_out(last_day) => :none_up_to(last_day)
    :achieved(_) | :settled(_) | :expires(_) => first_in_reach(contract, early, end, now)
  }

  soonest = match finding {
    :found(exit) => exit
    :none_up_to(last_day) => return Wait { searched_to: [last_day] }
  }

  var wait = Wait { soonest }
  if soonest != early { wait.searched_to.push(soonest.last_day) }
  if soonest.fee > 0 {
    (free, passed_over) = free_exit_after(contract, soonest, end, now)
    wait.free = free
    if passed_over is some(last_day) { wait.searched_to.push(last_day) }
  }

  wait
}

// How a contract that renews forever ends, if a notice is too early for `first` and achieves no
// other exit.
internal fn next_chance(contract: Contract, first: Exit, now: Moment) -> Ending {
  proved require contract.offers(first) and contract.expires is none

  claim if succeeds {
    result is :must_resend(_) | :no_way_out(_) and notices.is_true_ending(result, contract, now)
  }

  match first_in_reach(contract, first, none, now) {
    :found(exit) => :must_resend(exit)
    :none_up_to(last_day) => :no_way_out(last_day)
  }
}

type Finding = found(Exit) | none_up_to(Date)

// The first exit, from `first` on and before any `end`, that a notice can reach at `now` or later.
fn first_in_reach(contract: Contract, first: Exit, end: Exit?, now: Moment) -> Finding {
  var search = Search { purpose: :new_notice, has_end: end is not none }, exit = first
  while is_before(exit, end) {
    invariant if contract.offers(first) { contract.offers(exit) }

    if listings.is_in_reach(contract, exit, now) { return :found(exit) }
    if search.gives_up_at(contract, exit, is_in_reach: false) { break }
    exit = contract.exit_after(exit) else break
  }

  :none_up_to(exit.last_day)
}

// The first exit in reach, after `paid` and before any `end`, that has no fee. It also returns the
// day of the last such exit that it passed over for being out of reach.
fn free_exit_after(contract: Contract, paid: Exit, end: Exit?, now: Moment) -> (Exit?, Date?) {
  received = contract.receipt_days(now)
  var search = Search { purpose: :free_exit, has_end: end is not none }
  var next = contract.exit_after(paid), passed_over: Date? = none
  while next is some(exit) and is_before(exit, end) {
    if exit.fee == 0 {
      if listings.is_in_reach(contract, exit, now) { return (exit, passed_over) }
      passed_over = exit.last_day
      is_missed = exit.is_missed(received)
      if search.gives_up_at(contract, exit, is_in_reach: false, is_missed) { break }
    }

    next = contract.exit_after(exit)
  }

  (none, passed_over)
}

fn is_before(exit: Exit, end: Exit?) -> Bool {
  not (end is some(taken) and exit.last_day >= taken.last_day)
}
