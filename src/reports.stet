// The text that the command prints.
import printf
import time { Date }
import unicode
import zone { Zone }
import ./lastday/agendas { Agenda, DueExit }
import ./lastday/bills
import ./lastday/chances
import ./lastday/contracts { Contract }
import ./lastday/exits { Exit }
import ./lastday/fees { Money }
import ./lastday/holidays
import ./lastday/listings { ComingExit, Deadline, Listing }
import ./lastday/notices { Notice, Outcome }
import ./lastday/records { SettledEnd }
import ./lastday/times
import ./lastday/windows { Timing, Window }

pub data BadContract { file: Text, reason: Text }

pub BadContract is Shown {
  fn text(self) -> Text { "{@file}: {@reason}" }
}

pub fn listing(contract: Contract, listed: Listing) -> Text {
  var text = heading(contract)
  for coming in listed.exits { text += "\n" + coming_exit(coming, contract.recipient.zone) }
  if listed.searched_to is some(last_day) { text += "\n" + none_in_reach(last_day) }
  if listed.settled is some(end) {
    text += "\n{settled_line(end, contract.recipient.zone)}\n"
  } else if contract.expires is some(last_day) {
    text += "\nWith no notice, its last day is {day(last_day)}.\n"
  }

  text + holiday_warning(holidays.lacking_for_listing(contract, listed))
}

pub fn verdict(contract: Contract, notice: Notice, fees_from: Date) -> Text {
  clock = contract.recipient.zone
  outcome = notices.assess(contract, notice)
  method = printf.replace_control_chars(notice.method.name)
  var text = heading(contract)
  text += "\nSent by {method} on {times.show(notice.sent, clock)}.\n"
  text += "It counts as received on {day(outcome.received)}.\n"
  for exit in outcome.too_late_for { text += miss("TOO LATE", exit) }
  if outcome.too_early_for is some(exit) { text += miss("TOO EARLY", exit) }

  text += "\n" + end_and_fees(contract, outcome, fees_from)
  second = chances.second_chances(contract, notice, outcome)
  for chance in second.offered {
    text += "\nTo end it on {day(chance.exit.last_day)}, send notice again within these times:\n"
    text += deadline_table(chance, clock, shows_now: false)
  }

  text + holiday_warning(holidays.lacking_for_notice(contract, notice, outcome, second))
}

pub fn due(unchecked: [BadContract], checked: [Agenda]) -> Text {
  var text = ""
  for bad in unchecked {
    text += printf.replace_control_chars("{bad.file}: NOT CHECKED: {bad.reason}") + "\n"
  }

  exits = agendas.by_deadline(checked)
  text += "Exits due: {exits.size}.\n"
  for (at, exit) in exits { text += "\n" + due_exit(checked[at], exit) }

  all_notes = checked.flat_map(notes)
  if all_notes.is_empty() { text } else { "{text}\n{all_notes.join("\n")}\n" }
}

fn due_exit(agenda: Agenda, item: DueExit) -> Text {
  exit = item.coming.exit
  name = printf.replace_control_chars(agenda.name)
  if_missed = item.if_missed.cheapest.map(way => "{money(way.fees)}, up to {day(way.last_day)}")
    else "no way out was found"

  "{times.show(item.deadline, agenda.zone)}  {name}: {day(exit.last_day)} ({kind(exit)})\n"
    + window_and_table(item.coming, agenda.zone)
    + "  Fees from today: {money(item.fees)}. If missed: {if_missed}.\n"
    + used_up_line(item.prepaid_used_up)
}

fn used_up_line(amount: Money) -> Text {
  if amount == 0 {
    ""
  } else {
    "  Missing it also uses up {money(amount)} paid in advance.\n"
  }
}

fn notes(agenda: Agenda) -> List<Text> {
  var lines = List<Text>()
  if agenda.settled is some(end) { lines.push(settled_line(end, agenda.zone)) }
  for notice in agenda.without_effect {
    lines.push("{recorded(notice, agenda.zone)} DOES NOT END it.")
  }

  if not agenda.lacking_holidays.is_empty() { lines.push(warning_line(agenda.lacking_holidays)) }
  lines.map(line => "{printf.replace_control_chars(agenda.name)}: {line}")
}

fn settled_line(end: SettledEnd, clock: Zone) -> Text {
  "{recorded(end.notice, clock)} ends it on {day(end.exit.last_day)} ({kind(end.exit)})."
}

fn recorded(notice: Notice, clock: Zone) -> Text {
  method = printf.replace_control_chars(notice.method.name)
  "Notice sent by {method} on {times.show(notice.sent, clock)}"
}

fn holiday_warning(lacking: [Int]) -> Text {
  if lacking.is_empty() { "" } else { "\n{warning_line(lacking)}\n" }
}

fn warning_line(lacking: [Int]) -> Text {
  listed = lacking.map(year => "{year}").join(", ")
  "Warning: holidays may be missing for {listed}, and one could move these dates."
}

fn none_in_reach(searched_to: Date) -> Text {
  "No method can hit a later window, for any exit up to {day(searched_to)}.\n"
}

fn miss(flag: Str, exit: Exit) -> Text {
  "{flag} for {day(exit.last_day)}, which needs it {window_days(exit.window)}.\n"
}

fn end_and_fees(contract: Contract, outcome: Outcome, from: Date) -> Text {
  goes_on = "The notice DOES NOT END the contract, which goes on renewing."
  words = match outcome.ending {
    :achieved(exit) => "The last day is {day(exit.last_day)} ({kind(exit)})."
    :expires(last_day) => "The notice has no effect, but the contract runs out on {day(last_day)}."
    :must_resend(exit) => {
      window = if outcome.too_early_for == exit { "window" } else { "window that a method can hit" }
      "{goes_on}\nWith a new notice in the next {window}, it ends on {day(exit.last_day)} ({kind(exit)})."
    }
    :settled(end) => settled_line(end, contract.recipient.zone)
    :no_way_out(last_day) => return "{goes_on}\n{none_in_reach(last_day)}"
  }

  payments = bills.committed(contract, outcome.ending, from)
  owed = "{money(fees.total(payments))} in {payments.size.with_noun("payment", "payments")}"
  "{words}\nFees due from {day(from)} until then: {owed}.\n"
}

fn heading(contract: Contract) -> Text {
  zone_name = contract.recipient.zone.name() else panic("a contract's zone is loaded by name")
  "{printf.replace_control_chars(contract.name)} (times in {zone_name})\n"
}

fn coming_exit(coming: ComingExit, clock: Zone) -> Text {
  exit = coming.exit
  "{day(exit.last_day)}: {kind(exit)}{if coming.is_missed { " (missed)" } else { "" }}\n"
    + window_and_table(coming, clock)
}

fn window_and_table(coming: ComingExit, clock: Zone) -> Text {
  "  Notice must be received {window_days(coming.exit.window)}.\n"
    + deadline_table(coming, clock, shows_now: true)
}

// Any warning to name the exit is part of this, so that the times are never shown without it.
fn deadline_table(coming: ComingExit, clock: Zone, shows_now: Bool) -> Text {
  var rows: List<List<Text>> = [["Method", "First safe time", "Last safe time", "If sent now"]]
  for deadline in coming.deadlines { rows.push(deadline_row(deadline, clock)) }
  if not shows_now {
    for edit row in rows { _ = row.pop() }
  }

  var lines = unicode.format_table(rows, []).lines().map(line => "{line}")
  if coming.may_count_for is some(costly) {
    other = "{day(costly.last_day)} ({kind(costly)})"
    lines.push("Name this exit in the notice, or it may count for {other}.")
  }

  lines.map(line => "  {line}\n").join("")
}

fn deadline_row(deadline: Deadline, clock: Zone) -> List<Text> {
  status = timing_words(deadline.if_sent_now)
  safe = deadline.times else return [deadline.method, "never", "never", status]
  first = safe.first.map(moment => times.show(moment, clock)) else "any time"
  [deadline.method, first, times.show(safe.last, clock), status]
}

table timing_words(timing: Timing) -> Str {
  :too_early => "too early"
  :in_time   => "in time"
  :too_late  => "too late"
}

fn kind(exit: Exit) -> Text {
  match exit.kind {
    :term_end => "end of term"
    :early if exit.fee > 0 => "early exit, for a fee of {money(exit.fee)}"
    :early => "early exit"
  }
}

fn window_days(window: Window) -> Text {
  opens = window.opens else return "by {day(window.closes)}"
  "from {day(opens)} to {day(window.closes)}"
}

fn day(date: Date) -> Text { zone.format("%a %F", date.start_of_day()) }
fn money(amount: Money) -> Text { amount.text().with_commas() }
