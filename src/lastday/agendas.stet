// What's due for each contract, and one list of it across all of them.

pub module

import zone { Zone }
import ./contracts { Contract }
import ./costs { IfMissed }
import ./fees { Money }
import ./holidays
import ./horizons { Within }
import ./listings { ComingExit }
import ./notices { Notice }
import ./records { SettledEnd }

// One contract's part of the list.
pub data Agenda {
  name: Text,
  zone: Zone,
  due: List<DueExit>,    // These are in the order of their days.
  settled: SettledEnd?,  // This is none once its day has passed.
  // If there's no settled end, the recorded notices that count, none of which ends the contract.
  without_effect: List<Notice>,
  lacking_holidays: List<Int>,  // The years in which a missing holiday could change any of this.
}

pub data DueExit {
  deadline: Moment,
  coming: ComingExit,
  fees: Money,  // Those from today up to the exit, with its own.
  if_missed: IfMissed,
}

pub fn agenda(contract: Contract, now: Moment, within: Within) -> Agenda {
  today = contract.date_at(now)
  horizon = horizons.horizon(contract, now, within)
  settled = records.settled_end(contract, now)
  survey = horizons.survey(contract, settled, now, horizon)
  var due = List<DueExit>()
  for coming in survey.near {
    deadline = horizons.deadline(coming, now, horizon) else continue
    due.push(DueExit {
      deadline,
      coming,
      fees: costs.fees_from(contract, :achieved(coming.exit), today),
      if_missed: costs.if_missed(contract, settled, coming.exit, today),
    })
  }

  lacking_holidays = holidays.lacking_for_due(contract, now, horizon, survey, due)
  Agenda {
    name: contract.name,
    zone: contract.recipient.zone,
    due,
    settled: if settled is some(end) and end.exit.last_day >= today { end } else { none },
    without_effect: if settled is none { records.counted(contract, now) } else { [] },
    lacking_holidays,
  }
}

// Every due exit, with the position of its agenda. Ties go by that, and then by the exit's day.
pub fn by_deadline(agendas: [Agenda]) -> List<(Int, DueExit)> {
  var all = List<(Int, DueExit)>()
  for at, each in agendas {
    for exit in each.due { all.push((at, exit)) }
  }

  all.sort_by(((_, exit)) => exit.deadline)
  all
}
