// The notices that are on record for a contract, and the end that they settle.

pub module

import time { Date }
import ./bills
import ./chances
import ./contracts { Contract }
import ./entries { Mistake, SentNotice }
import ./exits { Exit }
import ./notices { Notice }
import ./times

// The earliest exit that a recorded notice achieves, and the notice that it's credited to.
pub data SettledEnd { exit: Exit, notice: Notice }

// The recorded notices that have been sent by `now`, in the order that they're listed.
pub fn counted(contract: Contract, now: Moment) -> List<Notice> {
  contract.notices_sent.filter(notice => notice.sent <= now)
}

// If several notices achieve it, it's credited to the first sent, and then to the first listed.
pub fn settled_end(contract: Contract, now: Moment) -> SettledEnd? {
  // Nobody is told that they're out, unless a notice that has been sent really achieves that exit.
  claim if succeeds and result is some(end) { end.is_real(contract, now) }

  // No notice that has been sent achieves an earlier exit, or that one from an earlier moment.
  claim every notice in contract.notices_sent {
    if succeeds and notice.sent <= now { is_no_better(contract, notice, result) }
  }

  var settled: SettledEnd? = none
  already_sent = counted(contract, now)
  for at, notice in already_sent {
    invariant if settled is some(end) { end.is_real(contract, now) }
    invariant every earlier in already_sent[..at] { is_no_better(contract, earlier, settled) }

    :achieved(exit) = notices.assess_alone(contract, notice).ending else continue
    end = SettledEnd { exit, notice }
    if not (settled is some(best) and not end.outranks(best)) { settled = end }
  }

  settled
}

internal spec fn SettledEnd.is_real(self, contract: Contract, now: Moment) -> Bool {
  contract.notices_sent.has(@notice)
    and @notice.sent <= now
    and contract.offers(@exit)
    and notices.assess_alone(contract, @notice) returns _
    and (notices.assess_alone(contract, @notice) returns outcome
      and outcome.ending == :achieved(@exit))
}

spec fn is_no_better(contract: Contract, notice: Notice, settled: SettledEnd?) -> Bool {
  if notices.assess_alone(contract, notice) returns outcome and outcome.ending is :achieved(exit) {
    settled is some(end)
      and not exit.last_day.is_before(end.exit.last_day)
      and (exit.last_day != end.exit.last_day or end.notice.sent <= notice.sent)
  }
}

fn SettledEnd.outranks(self, other: SettledEnd) -> Bool {
  if @exit.last_day == other.exit.last_day { return @notice.sent < other.notice.sent }
  @exit.last_day.is_before(other.exit.last_day)
}

// Whether there's a settled end on or before this day, so that an exit on it no longer matters.
internal fn is_settled_by(settled: SettledEnd?, day: Date) -> Bool {
  settled is some(end) and not day.is_before(end.exit.last_day)
}

// Reads an entry's recorded notices, and fails for the first that's a mistake.
internal fn read(contract: Contract, entered: [SentNotice]) -> List<Notice> {
  var recorded = List<Notice>()
  for at, each in entered {
    notice = read_one(contract, each) catch e { fail Mistake.bad_notice(at, "{e}") }
    check_answerable(contract, notice) catch e { fail Mistake.bad_notice(at, "{e}") }
    recorded.push(notice)
  }

  recorded
}

fn read_one(contract: Contract, entered: SentNotice) -> Notice {
  Notice {
    method: contract.method(entered.by),
    sent: times.read(entered.sent, contract.recipient.zone),
    wanted: entered.wanted,
  }
}

// Fails if the `notice` command would refuse it, as for an exit that doesn't exist, a date beyond
// the calendar or fees that are too large. Only working out the answer shows that, so the answer
// itself isn't used. Without this check, such a mistake would stay hidden until the notice counted.
fn check_answerable(contract: Contract, notice: Notice) {
  outcome = notices.assess_alone(contract, notice)
  _ = chances.second_chances(contract, notice, outcome)
  if outcome.ending is not :no_way_out(_) {
    _ = bills.fees_from(contract, outcome.ending, contract.date_at(notice.sent))
  }
}
