// What's due for each contract, and one list of it across all of them.

pub module

import time { Date }
import zone { Zone }
import ./bills
import ./contracts { Contract }
import ./costs { IfMissed }
import ./exits { Exit }
import ./fees { Money }
import ./holidays
import ./horizons { Within }
import ./listings { ComingExit }
import ./notices { Notice }
import ./records { SettledEnd }

// One contract's part of the list.
pub data Agenda {
  name: Text,
  zone: Zone,
  due: List<DueExit>,    // These are in the order of their days.
  settled: SettledEnd?,  // Only the exits before this can be due.
  // If there's no settled end, the recorded notices that count, none of which ends the contract.
  without_effect: List<Notice>,
  lacking_holidays: List<Int>,  // The years in which a missing holiday could change any of this.
}

pub data DueExit {
  deadline: Moment,
  coming: ComingExit,
  fees: Money,  // Those from today up to the exit, with its own.
  if_missed: IfMissed,
  // How much more of what was paid in advance before today the way out uses up. It's 0 if that's no
  // more, or none was found.
  prepaid_used_up: Money,
}

internal spec fn DueExit.is_true(
  self,
  contract: Contract,
  settled: SettledEnd?,
  now: Moment,
  horizon: Moment,
) -> Bool {
  horizons.is_ahead(contract, @coming.exit, settled, now)
    and @coming.has_true_times(contract, now)
    and horizons.is_inside(@deadline, now, horizon)
    and (any row in @coming.deadlines { row.times?.last == @deadline })
    and every row in @coming.deadlines {
      if row.times is some(times) and horizons.is_inside(times.last, now, horizon) {
        @deadline <= times.last
      }
    }
}

spec fn DueExit.has_true_costs(
  self,
  contract: Contract,
  settled: SettledEnd?,
  today: Date,
) -> Bool {
  bills.fees_from(contract, :achieved(@coming.exit), today) returns _
    and (bills.fees_from(contract, :achieved(@coming.exit), today) returns cost and cost == @fees)
    and costs.missed_from(contract, @coming.exit) returns _
    and (costs.missed_from(contract, @coming.exit) returns then
      and @if_missed.is_true(contract, settled, then, today))
}

pub fn agenda(contract: Contract, now: Moment, within: Within) -> Agenda {
  // No exit that's due is left off, however far off it is.
  claim if succeeds
      and horizons.horizon(contract, now, within) returns limit
      and records.settled_end(contract, now) returns end {
    every exit: Exit {
      if horizons.is_due(contract, exit, end, now, limit) {
        any item in result.due { item.coming.exit == exit }
      }
    }
  }

  // The settled end, which is all that can keep an exit off, is always given.
  claim if succeeds and records.settled_end(contract, now) returns end { result.settled == end }

  // Each that's listed is a real exit before any settled end, with its true times and deadline.
  claim if succeeds
      and horizons.horizon(contract, now, within) returns limit
      and records.settled_end(contract, now) returns end {
    every item in result.due { item.is_true(contract, end, now, limit) }
  }

  // Its fees are those up to its exit, and no way out that's left is cheaper than the one it gives.
  claim if succeeds
      and records.settled_end(contract, now) returns end
      and contract.date_at(now) returns day {
    every item in result.due { item.has_true_costs(contract, end, day) }
  }

  claim if succeeds {
    horizons.horizon(contract, now, within) returns _
      and records.settled_end(contract, now) returns _
  }

  today = contract.date_at(now)
  horizon = horizons.horizon(contract, now, within)
  settled = records.settled_end(contract, now)
  survey = horizons.survey(contract, settled, now, horizon)
  var due = List<DueExit>()
  for at, coming in survey.near {
    invariant every item in due { item.is_true(contract, settled, now, horizon) }
    invariant every earlier in survey.near[..at] {
      if horizons.is_due(contract, earlier.exit, settled, now, horizon) {
        any item in due { item.coming.exit == earlier.exit }
      }
    }

    deadline = horizons.deadline(coming, now, horizon) else continue
    if_missed = costs.if_missed(contract, settled, coming.exit, today)
    due.push(DueExit {
      deadline,
      coming,
      fees: bills.fees_from(contract, :achieved(coming.exit), today),
      if_missed,
      prepaid_used_up: if if_missed.cheapest is some(way) {
        bills.prepaid_used_up(contract, coming.exit, way.last_day, today)
      } else {
        0
      },
    })
  }

  lacking_holidays = holidays.lacking_for_due(contract, settled, now, horizon, survey, due)
  Agenda {
    name: contract.name,
    zone: contract.recipient.zone,
    due,
    settled,
    without_effect: if settled is none { records.counted(contract, now) } else { [] },
    lacking_holidays,
  }
}

// Every due exit, with the position of its agenda. Ties go by that, and then by the exit's day.
pub fn by_deadline(agendas: [Agenda]) -> List<(Int, DueExit)> {
  claim every at in 1..result.size { result[at - 1].1.deadline <= result[at].1.deadline }
  claim result.size == agendas.sum(each => each.due.size)
  claim every at in 0..agendas.size {
    every exit in agendas[at].due { result.has((at, exit)) }
  }

  var all = List<(Int, DueExit)>()
  for at, each in agendas {
    for exit in each.due { all.push((at, exit)) }
  }

  all.sort_by(((_, exit)) => exit.deadline)
  all
}
