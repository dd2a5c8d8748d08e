// What a notice that's been sent really does: which exits it misses, and when the contract ends.

pub module

import time { Date }
import ./chances
import ./contracts { Contract }
import ./dates
import ./delivery { Method }
import ./exits { Exit }
import ./records { SettledEnd }
import ./sending

pub data Notice {
  method: Method,
  sent: Moment,
  // The last day that it asks for. Without one, it asks for the earliest that's possible.
  wanted: Date? = none,
}

pub type Ending =
  | achieved(Exit)
  | expires(Date)  // The notice has no effect, but the contract runs out.
  // The notice has no effect, and a new one can reach this exit. It's the first such, from the one
  // that the notice was too early for on.
  | must_resend(Exit)
  // The notice has no effect, and nor would a new one in any later window up to this day's.
  | no_way_out(searched_to: Date)
  | settled(SettledEnd)  // A recorded notice ends the contract sooner than this one could.

// The exit that the contract ends by, with no more notice.
internal fn Ending.exit_taken(self) -> Exit? {
  match self {
    :achieved(exit) => exit
    :settled(end) => end.exit
    :expires(_) | :must_resend(_) | :no_way_out(_) => none
  }
}

pub data Outcome {
  received: Date,
  ending: Ending,
  too_late_for: List<Exit>,
  too_early_for: Exit?,  // The first exit that it misses by being early.
  weighed: List<Exit>,   // Every exit whose window the day of receipt was compared with.
}

pub data NoSuchExit { last_day: Date, next: Date? }

pub NoSuchExit is Shown {
  fn text(self) -> Text {
    hint = if @next is some(next) { "; the next is on {next}" } else { "" }
    "there's no exit on {@last_day}{hint}"
  }
}

// What a notice does, given the recorded notices that had been sent by then.
pub fn assess(contract: Contract, notice: Notice) -> Outcome {
  claim if succeeds {
    assess_alone(contract, notice) returns _
      and records.settled_end(contract, notice.sent) returns _
  }

  // It's answered as if it were alone, unless a recorded notice ends the contract sooner.
  claim if succeeds
      and assess_alone(contract, notice) returns own
      and records.settled_end(contract, notice.sent) returns settled {
    if settled is some(end) and not achieves_exit_by(own.ending, end.exit) {
      result.ending == :settled(end)
    } else {
      result == own
    }
  }

  // No exit is flagged that comes too late to matter.
  claim if succeeds and result.ending is :settled(end) {
    (every exit in result.too_late_for { exit.last_day.is_before(end.exit.last_day) })
      and if result.too_early_for is some(exit) { exit.last_day.is_before(end.exit.last_day) }
  }

  alone = assess_alone(contract, notice)
  end = records.settled_end(contract, notice.sent) else return alone
  if alone.ending is :achieved(exit) and exit.last_day <= end.exit.last_day { return alone }

  last_day = end.exit.last_day
  Outcome {
    received: alone.received,
    ending: :settled(end),
    too_late_for: alone.too_late_for.filter(exit => exit.last_day < last_day),
    too_early_for: if alone.too_early_for is some(exit) and exit.last_day < last_day {
      exit
    } else {
      none
    },
    weighed: alone.weighed.filter(exit => exit.last_day <= last_day),
  }
}

// A notice achieves the first exit, from the one it asks for on, whose window it's received in.
pub fn assess_alone(contract: Contract, notice: Notice) -> Outcome {
  // Nobody is told that they're out by a notice that missed the window.
  claim if succeeds and result.ending is :achieved(exit) {
    not exit.window.closes.is_before(result.received)
      and not (exit.window.opens is some(opens) and result.received.is_before(opens))
  }

  // The end that's given is one of the contract's own, and a new notice can still reach its exit.
  claim if succeeds { is_true_ending(result.ending, contract, notice.sent) }

  // It doesn't end before the day that was asked for.
  claim if succeeds and result.ending is :achieved(exit) {
    not exit.last_day.is_before(notice.wanted else contract.looks_from(notice.sent))
  }

  // Nobody is told that they're in for longer than they are.
  claim every other: Exit {
    if succeeds
        and contract.offers(other)
        and not other.last_day.is_before(notice.wanted else contract.looks_from(notice.sent))
        and other.window.timing(result.received.day_number()) is :in_time {
      achieves_exit_by(result.ending, other)
    }
  }

  received = contract.recipient.receipt_day(notice.method, delivery.minute_of(notice.sent))
  try_exits(contract, first_candidate(contract, notice), notice.sent, dates.numbered(received))
}

internal spec fn is_true_ending(ending: Ending, contract: Contract, sent: Moment) -> Bool {
  match ending {
    :achieved(exit) => contract.offers(exit)
    :expires(last_day) => contract.expires == last_day
    :must_resend(exit) => contract.expires is none
      and contract.offers(exit)
      and any method in contract.methods { has_time_left(contract, method, exit, sent) }
    :no_way_out(_) => contract.expires is none
    :settled(_) => false  // This is for a notice that's judged alone.
  }
}

// Whether the method has a safe time for this exit, at `now` or later.
internal spec fn has_time_left(
  contract: Contract,
  method: Method,
  exit: Exit,
  now: Moment,
) -> Bool {
  sending.safe_times(contract.recipient, method, exit.window) returns _
    and sending.safe_times(contract.recipient, method, exit.window) returns safe
    and safe is some(times)
    and (times.includes(now) or now < times.last)
}

// Whether the notice itself achieves this exit or an earlier one.
spec fn achieves_exit_by(ending: Ending, latest: Exit) -> Bool {
  ending is :achieved(exit) and not latest.last_day.is_before(exit.last_day)
}

fn first_candidate(contract: Contract, notice: Notice) -> Exit? {
  wanted = notice.wanted else return contract.exit_from(contract.looks_from(notice.sent))
  exit = contract.exit_from(wanted)
  if exit?.last_day != wanted and contract.expires != wanted {
    fail NoSuchExit { last_day: wanted, next: exit?.last_day }
  }

  exit
}

fn try_exits(contract: Contract, first: Exit?, sent: Moment, received: Date) -> Outcome {
  proved require if first is some(exit) { contract.offers(exit) }

  spec day = received.day_number()

  claim if succeeds { is_true_ending(result.ending, contract, sent) }
  claim every other: Exit {
    if succeeds
        and contract.offers(other)
        and is_no_later(first, other)
        and other.window.timing(day) is :in_time {
      achieves_exit_by(result.ending, other)
    }
  }

  claim if succeeds { result.received == received }
  claim if succeeds and result.ending is :achieved(exit) {
    exit.window.timing(day) is :in_time and is_or_follows(exit, first)
  }

  claim if succeeds and first is some(exit) {
    match exit.window.timing(day) {
      :in_time => result.ending == :achieved(exit)
      :too_early => result.too_early_for == exit
      :too_late => result.too_late_for.has(exit)
    }
  }

  var next = first, too_late_for = List<Exit>(), too_early_for: Exit? = none
  var weighed = List<Exit>()
  while next is some(exit) {
    invariant if next is some(ahead) { contract.offers(ahead) }
    invariant if too_early_for is some(early) { contract.offers(early) }
    invariant every other: Exit {
      if contract.offers(other)
          and is_no_later(first, other)
          and other.window.timing(day) is :in_time {
        is_no_later(next, other)
      }
    }

    invariant if first is some(asked) {
      (next == first and too_early_for is none) or match asked.window.timing(day) {
        :in_time => false
        :too_early => too_early_for == asked
        :too_late => too_late_for.has(asked)
      }
    }

    weighed.push(exit)
    match exit.window.timing(received.day_number()) {
      :in_time => return Outcome {
        received,
        ending: :achieved(exit),
        too_late_for,
        too_early_for,
        weighed,
      }
      :too_late => too_late_for.push(exit)
      :too_early => {
        chance = too_early_for else exit
        too_early_for = chance

        // From here on each window opens later than the last, so the notice is too early for all.
        if contract.only_repeats_from(exit) {
          prove every later: Exit {
            if contract.offers(later) and not later.last_day.is_before(exit.last_day) {
              later.window.timing(day) is :too_early
            }
          } by {
            contracts.too_early_for_the_rest(contract, exit, later, day)
          }

          ending = chances.next_chance(contract, chance, sent)
          return Outcome { received, ending, too_late_for, too_early_for, weighed }
        }
      }
    }

    next = contract.exit_after(exit)
  }

  last_day = contract.expires else panic("a contract that renews forever always has another exit")
  Outcome { received, ending: :expires(last_day), too_late_for, too_early_for, weighed }
}

// Whether there's an exit, and it comes no later than the other.
spec fn is_no_later(exit: Exit?, other: Exit) -> Bool {
  exit is some(own) and not other.last_day.is_before(own.last_day)
}

spec fn is_or_follows(exit: Exit, first: Exit?) -> Bool {
  first is some(asked) and (exit == asked or asked.last_day.is_before(exit.last_day))
}
