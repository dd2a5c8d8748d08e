// The command that drives the library in lastday/.
import cli
import io
import system
import ./lastday/contracts { Contract }
import ./lastday/listings
import ./reports
import ./times

// Works out when self-renewing contracts can end, and the last moment to send notice.
type Command =
  | exits(files: Files, ExitsOptions)  // list the coming exits, with the safe sending times

type Files = List<cli.File> where it.size > 0

data ExitsOptions {
  now: Text?,                 // look ahead from this time, such as 2027-01-06T09:00
  count: listings.Count = 3,  // how many exits to list, apart from missed ones
}

Command is cli.Cli
ExitsOptions is cli.Cli { now as "--now TIME", count as "-n --count" }

data BadContract { file: Text, reason: Text }

BadContract is Shown {
  fn text(self) -> Text { "{@file}: {@reason}" }
}

fn load(file: cli.File) -> Contract {
  source = io.read(file.path())
  Contract.from_json(source) catch e { fail BadContract { file: "{file}", reason: "{e}" } }
}

fn list_exits(file: cli.File, options: ExitsOptions) -> Text {
  contract = load(file)
  now = if options.now is some(text) {
    times.read(text, contract.recipient.zone)
  } else {
    Clock.now()
  }

  reports.listing(contract, listings.coming_exits(contract, now, options.count))
}

fn run(command: Command) -> Text {
  match command {
    :exits(files, options) => files.map(file => list_exits(file, options)).join("\n")
  }
}

fn main() -> u8 {
  command = cli.read<Command>("lastday") catch e { return cli.report(e) }
  report = run(command) catch e {
    return io.report(2, "lastday: {system.unquoted_line("{e}")}")
  }

  Console.print(report.trim_end())
  0
}
