// The command that drives the library in lastday/.
import cli
import io
import system
import time { Date }
import zone { Zone }
import ./lastday/agendas { Agenda }
import ./lastday/contracts { Contract }
import ./lastday/horizons
import ./lastday/listings
import ./lastday/notices { Notice }
import ./lastday/times
import ./reports { BadContract }

// Works out when self-renewing contracts can end, and the last moment to send notice.
type Command =
  | exits(files: Files, ExitsOptions)  // list the coming exits, with the safe sending times
  | notice(file: cli.File, NoticeOptions)  // give the true end date and fees for a sent notice
  | due(files: Files, DueOptions)  // list the coming deadlines of all the contracts, with costs

type Files = List<cli.File> where it.size > 0

data ExitsOptions {
  now: Text?,                 // look ahead from this time, such as 2027-01-06T09:00
  count: listings.Count = 3,  // how many exits to list that are still in reach
}

data NoticeOptions {
  method: Text,      // the name of one of the contract's methods
  sent: Text,        // when it was sent, such as 2027-10-01T16:59
  wanted: Date?,     // the last day that it asks for, if not the earliest possible
  fees_from: Date?,  // count the fees due from this day on, if not the day it was sent
}

data DueOptions {
  now: Text?,                    // look ahead from this time, such as 2027-01-06T09:00
  within: horizons.Within = 60,  // look as far as the end of this many days after today
}

Command is cli.Cli
DueOptions is cli.Cli { now as "--now TIME", within as "--within DAYS" }
ExitsOptions is cli.Cli { now as "--now TIME", count as "-n --count" }

NoticeOptions is cli.Cli {
  method as "--by METHOD",
  sent as "--sent TIME",
  wanted as "--for DATE",
  fees_from as "--fees-from DATE"
}

data Answer { report: Text, exit_code: u8 = 0 }

fn load(file: cli.File) -> Contract {
  source = io.read(file.path())
  Contract.from_json(source) catch e { fail BadContract { file: "{file}", reason: "{e}" } }
}

fn read_now(typed: Text?, clock: Zone) -> Moment {
  if typed is some(text) { times.read(text, clock) } else { Clock.now() }
}

fn list_exits(file: cli.File, options: ExitsOptions) -> Text {
  contract = load(file)
  now = read_now(options.now, contract.recipient.zone)
  reports.listing(contract, listings.coming_exits(contract, now, options.count))
}

fn judge_notice(file: cli.File, options: NoticeOptions) -> Text {
  contract = load(file)
  notice = Notice {
    method: contract.method(options.method),
    sent: times.read(options.sent, contract.recipient.zone),
    wanted: options.wanted,
  }

  reports.verdict(contract, notice, options.fees_from else contract.date_at(notice.sent))
}

fn read_agenda(file: cli.File, options: DueOptions) -> Agenda {
  contract = Contract.from_json(io.read(file.path()))
  agendas.agenda(contract, read_now(options.now, contract.recipient.zone), options.within)
}

fn list_due(files: Files, options: DueOptions) -> Answer {
  // If it isn't a time on any clock, that's no fault of the files.
  _ = read_now(options.now, Zone.new_utc())

  var checked = List<Agenda>(), unchecked = List<BadContract>()
  for file in files {
    checked.push(read_agenda(file, options) catch e {
      reason = if e is io.Error(error) { "{error.reason}" } else { "{e}" }
      unchecked.push(BadContract { file: "{file}", reason })
      continue
    })
  }

  Answer {
    report: reports.due(unchecked, checked),
    exit_code: if unchecked.is_empty() { 0 } else { 2 },
  }
}

fn run(command: Command) -> Answer {
  match command {
    :exits(files, options) => Answer {
      report: files.map(file => list_exits(file, options)).join("\n"),
    }
    :notice(file, options) => Answer { report: judge_notice(file, options) }
    :due(files, options) => list_due(files, options)
  }
}

fn main() -> u8 {
  command = cli.read<Command>("lastday") catch e { return cli.report(e) }
  answer = run(command) catch e {
    return io.report(2, "lastday: {system.unquoted_line("{e}")}")
  }

  Console.print(answer.report.trim_end())
  answer.exit_code
}
