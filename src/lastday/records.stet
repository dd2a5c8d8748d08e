// The notices that are on record for a contract.

pub module

import ./contracts { Contract }
import ./entries { Mistake, SentNotice }
import ./fees
import ./notices { Notice }
import ./times

// Fails for one that couldn't be answered if it were asked about, whenever it was sent.
internal fn read(contract: Contract, entered: [SentNotice]) -> List<Notice> {
  var recorded = List<Notice>()
  for at, each in entered {
    recorded.push(read_one(contract, each) catch e { fail Mistake.bad_notice(at, "{e}") })
  }

  recorded
}

fn read_one(contract: Contract, entered: SentNotice) -> Notice {
  notice = Notice {
    method: contract.method(entered.by),
    sent: times.read(entered.sent, contract.recipient.zone),
    wanted: entered.wanted,
  }

  outcome = notices.assess(contract, notice)
  _ = notices.second_chances(contract, notice, outcome)
  if outcome.ending is not :no_way_out(_) {
    _ = fees.total(notices.committed(contract, outcome.ending, contract.date_at(notice.sent)))
  }

  notice
}
