// The command that drives the library in lastday/.
import cli
import io
import system
import time { Date }
import ./lastday/contracts { Contract }
import ./lastday/listings
import ./lastday/notices { Notice }
import ./lastday/times
import ./reports

// Works out when self-renewing contracts can end, and the last moment to send notice.
type Command =
  | exits(files: Files, ExitsOptions)      // list the coming exits, with the safe sending times
  | notice(file: cli.File, NoticeOptions)  // give the true end date and fees for a sent notice

type Files = List<cli.File> where it.size > 0

data ExitsOptions {
  now: Text?,                 // look ahead from this time, such as 2027-01-06T09:00
  count: listings.Count = 3,  // how many exits to list that are still in reach
}

data NoticeOptions {
  method: Text,      // the name of one of the contract's methods
  sent: Text,        // when it was sent, such as 2027-10-01T16:59
  wanted: Date?,     // the last day that it asks for, if not the earliest possible
  fees_from: Date?,  // count the fees due from this day on, if not the day it was sent
}

Command is cli.Cli
ExitsOptions is cli.Cli { now as "--now TIME", count as "-n --count" }

NoticeOptions is cli.Cli {
  method as "--by METHOD",
  sent as "--sent TIME",
  wanted as "--for DATE",
  fees_from as "--fees-from DATE"
}

data BadContract { file: Text, reason: Text }

BadContract is Shown {
  fn text(self) -> Text { "{@file}: {@reason}" }
}

fn load(file: cli.File) -> Contract {
  source = io.read(file.path())
  Contract.from_json(source) catch e { fail BadContract { file: "{file}", reason: "{e}" } }
}

fn list_exits(file: cli.File, options: ExitsOptions) -> Text {
  contract = load(file)
  now = if options.now is some(text) {
    times.read(text, contract.recipient.zone)
  } else {
    Clock.now()
  }

  reports.listing(contract, listings.coming_exits(contract, now, options.count))
}

fn judge_notice(file: cli.File, options: NoticeOptions) -> Text {
  contract = load(file)
  notice = Notice {
    method: contract.method(options.method),
    sent: times.read(options.sent, contract.recipient.zone),
    wanted: options.wanted,
  }

  reports.verdict(contract, notice, options.fees_from else contract.date_at(notice.sent))
}

fn run(command: Command) -> Text {
  match command {
    :exits(files, options) => files.map(file => list_exits(file, options)).join("\n")
    :notice(file, options) => judge_notice(file, options)
  }
}

fn main() -> u8 {
  command = cli.read<Command>("lastday") catch e { return cli.report(e) }
  report = run(command) catch e {
    return io.report(2, "lastday: {system.unquoted_line("{e}")}")
  }

  Console.print(report.trim_end())
  0
}
