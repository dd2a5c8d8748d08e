// The text that the command prints.
import printf
import time { Date }
import unicode
import zone { Zone }
import ./lastday/contracts { Contract, Exit }
import ./lastday/fees { Money }
import ./lastday/listings { ComingExit, Deadline }
import ./lastday/windows { Timing, Window }
import ./times

pub fn listing(contract: Contract, exits: [ComingExit]) -> Text {
  var text = heading(contract)
  for coming in exits { text += "\n" + coming_exit(coming, contract.recipient.zone) }
  if contract.expires is some(last_day) {
    text += "\nWith no notice, its last day is {day(last_day)}.\n"
  }

  text
}

fn heading(contract: Contract) -> Text {
  zone_name = contract.recipient.zone.name() else panic("a contract's zone is loaded by name")
  "{printf.replace_control_chars(contract.name)} (times in {zone_name})\n"
}

fn coming_exit(coming: ComingExit, clock: Zone) -> Text {
  exit = coming.exit
  var text =
    "{day(exit.last_day)}: {kind(exit)}{if coming.is_missed() { " (missed)" } else { "" }}\n"
  text += "  Notice must be received {window_days(exit.window)}.\n"

  var rows: List<List<Text>> = [["Method", "First safe time", "Last safe time", "If sent now"]]
  for deadline in coming.deadlines { rows.push(deadline_row(deadline, clock)) }
  for line in unicode.format_table(rows, []).lines() { text += "  {line}\n" }
  text
}

fn deadline_row(deadline: Deadline, clock: Zone) -> List<Text> {
  status = timing_words(deadline.if_sent_now)
  safe = deadline.times else return [deadline.method, "never", "never", status]
  first = safe.first.map(moment => times.show(moment, clock)) else "any time"
  [deadline.method, first, times.show(safe.last, clock), status]
}

table timing_words(timing: Timing) -> Str {
  :too_early => "too early"
  :in_time   => "in time"
  :too_late  => "too late"
}

fn kind(exit: Exit) -> Text {
  match exit.kind {
    :term_end => "end of term"
    :early if exit.fee > 0 => "early exit, for a fee of {money(exit.fee)}"
    :early => "early exit"
  }
}

fn window_days(window: Window) -> Text {
  opens = window.opens else return "by {day(window.closes)}"
  "from {day(opens)} to {day(window.closes)}"
}

fn day(date: Date) -> Text { zone.format("%a %F", date.start_of_day()) }
fn money(amount: Money) -> Text { amount.text().with_commas() }
