// Lemmas about a contract's exits.

part of contracts

// A notice that names an exit by its date is judged by that exit's window, and no other.
internal proof fn date_names_the_exit(contract: Contract, exit: Exit) {
  require contract.offers(exit)

  claim if contract.exit_from(exit.last_day) returns found { found == exit }
}

internal proof fn exits_come_before_expiry(contract: Contract, exit: Exit) {
  require contract.offers(exit)

  claim if contract.expires is some(end) { exit.last_day.is_before(end) }

  terms.runs_keep_order(contract.runs)
}

proof fn windows_close_in_time(contract: Contract, exit: Exit) {
  require contract.offers(exit)

  claim exit.closes_in_time(contract.recipient.calendar)

  calendar = contract.recipient.calendar
  if contract.runs.find_where(run => exit.ends_term_of(run, calendar)) is some(at) {
    windows.closes_by_its_exit(contract.runs[at].notice, calendar, exit.last_day)
  }
}

// Once only one term repeats, a notice that's too early for an exit is too early for all later
// ones.
internal proof fn too_early_for_the_rest(
  contract: Contract,
  exit: Exit,
  later: Exit,
  received: Int,
) {
  require contract.offers(exit) and contract.only_repeats_from(exit)
  require contract.offers(later) and not later.last_day.is_before(exit.last_day)
  require exit.window.timing(received) is :too_early

  claim later.window.timing(received) is :too_early

  last = contract.runs[contract.runs.size - 1]
  calendar = contract.recipient.calendar
  terms.runs_keep_order(contract.runs)
  prove exit.ends_term_of(last, calendar) and later.ends_term_of(last, calendar)
  windows.openings_keep_order(last.notice, calendar, exit.last_day, later.last_day)
}

proof fn closes_sooner_in_a_later_run(contract: Contract, exit: Exit, other: Exit) {
  require contract.offers_at_term_end(exit) and contract.offers_at_term_end(other)
  require not other.last_day.is_before(exit.last_day)
  require other.window.closes.is_before(exit.window.closes)

  claim any run in contract.runs {
    exit.last_day.is_before(run.cycle.start.date)
      and not other.last_day.is_before(run.cycle.start.date)
  }

  calendar = contract.recipient.calendar
  terms.runs_keep_order(contract.runs)
  if contract.runs.find_where(run => exit.ends_term_of(run, calendar)) is some(at) {
    windows.closings_keep_order(contract.runs[at].notice, calendar, exit.last_day, other.last_day)
  }
}

internal proof fn renewals_keep_their_day(contract: Contract, entry: Entry, day: Int, end: Date) {
  require contract.is_made_from(entry) and terms.is_monthly_from(entry, day)
  require contract.renews_after(end)

  claim cycles.falls_on(dates.day_after(end), day)

  if contract.runs.find_where(run => run.ends_term_on(end)) is some(at) {
    terms.anchor_survives(contract.runs, entry, day, at)
  }
}
