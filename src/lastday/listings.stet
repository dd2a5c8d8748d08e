// The coming exits, with the safe sending times for each method.

pub module

import ./contracts { Contract, Exit }
import ./sending { SafeTimes }
import ./windows { Timing }

pub type Count = Int where it >= 1

pub data ComingExit { exit: Exit, deadlines: List<Deadline> }

pub data Deadline { method: Text, times: SafeTimes?, if_sent_now: Timing }

pub fn ComingExit.is_missed(self) -> Bool {
  @deadlines.all(deadline => deadline.if_sent_now is :too_late)
}

// Whether some method still has a safe time. One that can never hit the window has none, though it
// may not be too late yet.
pub fn ComingExit.is_in_reach(self) -> Bool {
  @deadlines.any(deadline => deadline.times is not none and deadline.if_sent_now is not :too_late)
}

// Lists the exits from today on, until there are `count` that it isn't too late for.
pub fn coming_exits(contract: Contract, now: Moment, count: Count) -> List<ComingExit> {
  var listing = List<ComingExit>(), chances = 0
  var next = contract.exit_from(contract.date_at(now))
  while next is some(exit) {
    coming = with_deadlines(contract, exit, now)
    if not coming.is_missed() { chances += 1 }
    listing.push(coming)
    if chances == count { break }
    next = contract.exit_after(exit)
  }

  listing
}

pub fn with_deadlines(contract: Contract, exit: Exit, now: Moment) -> ComingExit {
  deadlines = contract.methods.map(method => Deadline {
    method: method.name,
    times: sending.safe_times(contract.recipient, method, exit.window),
    if_sent_now: sending.timing(contract.recipient, method, exit.window, now),
  })

  ComingExit { exit, deadlines }
}
