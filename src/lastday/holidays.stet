// The years whose holidays may be missing, and in which one could change an answer.
//
// A holiday can only make a notice arrive later, a window that's counted back come earlier, and one
// that closes on business days close later. So it matters from the day a notice leaves to the day
// it arrives, on the days that a window is counted back over, and on the day that it closes.

pub module

import time { Date }
import ./agendas { DueExit }
import ./chances { SecondChances }
import ./contracts { Contract }
import ./dates
import ./entries { Entry }
import ./exits { Exit }
import ./horizons { Survey }
import ./listings { ComingExit, Deadline, Listing }
import ./notices { Notice, Outcome }
import ./records { SettledEnd }
import ./sending
import ./windows { Window }

// The years that a list has a date in, apart from one that it stops before December of. Many lists
// end with next New Year's Day. It's none if no clause depends on holidays.
internal fn years_entered(entry: Entry) -> Set<Int>? {
  if not entry.depends_on_holidays() { return none }
  latest = entry.holidays.max_by(holiday => holiday) else return Set<Int>()
  last_year = if latest.month == 12 { Int(latest.year) } else { latest.year - 1 }
  Set.of(entry.holidays.map(holiday => Int(holiday.year)).filter(year => year <= last_year))
}

// Whether business days matter but this year's holidays may be missing. A deadline in it may then
// really be earlier or later than the one that's worked out.
pub fn may_be_missing(contract: Contract, year: Int) -> Bool {
  contract.holiday_years is some(years) and not years.has(year)
}

// Each of these covers the recorded notices that count too, and returns the years in order.
pub fn lacking_for_listing(contract: Contract, listing: Listing) -> List<Int> {
  // Any earlier exit that a notice may count for is listed too, unless it seems to be over.
  var years = listing.exits.flat_map(coming => years_behind(contract, coming))
  years += years_holding_open(contract, listing.settled, contract.date_at(listing.now).day_number())
  lacking(contract, years + years_of_records(contract, listing.now))
}

pub fn lacking_for_notice(
  contract: Contract,
  notice: Notice,
  outcome: Outcome,
  second: SecondChances,
) -> List<Int> {
  years = years_of_notice(contract, notice, outcome, second)
  lacking(contract, years + years_of_records(contract, notice.sent))
}

internal fn lacking_for_due(
  contract: Contract,
  settled: SettledEnd?,
  now: Moment,
  horizon: Moment,
  survey: Survey,
  due: [DueExit],
) -> List<Int> {
  // One that no method can hit counts too, since a holiday could delay a notice into its window.
  var years = survey.near.flat_map(coming => years_behind(contract, coming))
  for exit in due {
    years += years_of_naming(contract, exit.coming, contract.date_at(now))
    years += years_searched(contract, contract.date_at(exit.deadline), exit.if_missed.searched_to)
  }

  // An exit that seems to be missed may really be due, or be a way out that's left.
  quickest = contract.receipt_days(now).min() else panic("a contract has a method")
  years += years_holding_open(contract, settled, quickest)
  years += years_keeping_beyond(contract, survey.later, horizon)
  lacking(contract, years + years_of_records(contract, now))
}

// These exits' deadlines stay beyond the horizon so long as a notice that's sent then takes no
// longer, and their windows don't close before it's received.
fn years_keeping_beyond(contract: Contract, later: [Exit], horizon: Moment) -> List<Int> {
  if later.is_empty() { return [] }

  received = contract.receipt_days(horizon).map(dates.numbered)
  var years = List<Int>()
  for at, method in contract.methods {
    if method.counts_business_days() {
      years += years_between(contract.date_at(horizon), received[at])
    }
  }

  slowest = received.max() else panic("a contract has a method")
  for exit in later {
    if may_close_before(contract, exit, slowest) { years += years_counted_back(exit) }
  }

  years
}

// Whether it's counted back over more business days than the entered years have from `day` on.
fn may_close_before(contract: Contract, exit: Exit, day: Date) -> Bool {
  if not exit.counts_business_days { return false }

  calendar = contract.recipient.calendar
  needed =
    exit.window.closes.through(exit.last_day).count(each => calendar.is_open(each.day_number()))
  certain = day.through(exit.last_day).count(each => {
    not may_be_missing(contract, each.year) and calendar.is_open(each.day_number())
  })

  certain < needed
}

// A window that closes on business days, and seems to close before `day`, is only open then if
// every business day in between is a missing holiday. If that could be, this names the last one's
// year.
fn years_holding_open(contract: Contract, settled: SettledEnd?, day: Int) -> List<Int> {
  if not contract.has_moving_window() { return [] }

  last = dates.numbered_or_first(contract.recipient.calendar.count_back(day, 1))
  sure = last_sure_business_day(contract, day) else dates.first_day
  if sure == last { return [] }

  var next = contract.exit_from(sure)
  while next is some(exit) and not records.is_settled_by(settled, exit.last_day) {
    if not exit.closes_on_business_days or exit.window.closes > last {
      next = contract.exit_after_alike(exit)
    } else if exit.window.closes > sure {
      return [last.year]
    } else {
      next = contract.exit_after(exit)
    }
  }

  []
}

// The last business day before `day` that's in an entered year, and so can't be a missing holiday.
fn last_sure_business_day(contract: Contract, day: Int) -> Date? {
  years = try contract.holiday_years
  found = dates.numbered_or_first(contract.recipient.calendar.count_back(day, 1))
  if years.has(found.year) { return found }
  earlier = try years.keys().filter(year => year < found.year).max()
  last_sure_business_day(contract, (try Date.of(earlier + 1, 1, 1)).day_number())
}

// A holiday could close the window that a notice may count for before this exit's is open, or hold
// another open until it is. One that could open it sooner is in a year that's behind this exit.
fn years_of_naming(contract: Contract, coming: ComingExit, today: Date) -> List<Int> {
  var years = coming.may_count_for.map(years_counted_back) else []
  first = max(coming.exit.window.opens else today, today)
  if has_costly_moving_closing(contract, coming.exit, first) {
    years += years_holding_open(contract, none, first.day_number())
  }

  years
}

// Whether an exit before this one has a fee, and a window that moves but has closed before `day`.
fn has_costly_moving_closing(contract: Contract, exit: Exit, day: Date) -> Bool {
  contract.early_exits.any(early => {
    early.is_paid_before(exit) and early.closes_on_business_days and early.window.closes < day
  })
}

fn years_of_records(contract: Contract, now: Moment) -> List<Int> {
  records.counted(contract, now).flat_map(notice => {
    outcome = notices.assess_alone(contract, notice)
    years_of_notice(contract, notice, outcome, chances.second_chances(contract, notice, outcome))
  })
}

fn years_of_notice(
  contract: Contract,
  notice: Notice,
  outcome: Outcome,
  second: SecondChances,
) -> List<Int> {
  sent = contract.date_at(notice.sent)
  var years = years_between(sent, outcome.received) + outcome.weighed.flat_map(years_counted_back)

  // A holiday could put off a closing that the notice came after, even that of an exit that's over.
  years += outcome.weighed
    .filter(exit => exit.closes_on_business_days and exit.window.closes < outcome.received)
    .map(exit => Int(exit.window.closes.year))
  if notice.wanted is none {
    years += years_holding_open(contract, none, sent.day_number())
  }

  // One that's out of reach counts too, since a holiday could delay a notice into its window.
  for coming in second.offered + second.out_of_reach {
    years += years_behind(contract, coming) + years_of_naming(contract, coming, sent)
  }

  // So do those that a search passed over.
  for last_day in second.searched_to { years += years_searched(contract, sent, last_day) }

  if outcome.ending is :achieved(exit) { years.push(exit.window.closes.year) }
  years
}

// From `first` to the last exit that a search looked at, or to any later closing of their windows.
fn years_searched(contract: Contract, first: Date, last_day: Date) -> List<Int> {
  overrunning = contract.overrunning_exit(last_day.day_number() + 1)
  years_between(first, overrunning?.window.closes else last_day)
}

fn lacking(contract: Contract, years: [Int]) -> List<Int> {
  Set.of(years).keys().filter(year => may_be_missing(contract, year)).sorted()
}

// From the first notice that an exit's times depend on, to its last day or a later closing.
fn years_behind(contract: Contract, coming: ComingExit) -> List<Int> {
  last = max(coming.exit.last_day, coming.exit.window.closes)
  coming.deadlines.flat_map(deadline => {
    sent = first_deciding_moment(contract, coming.exit.window, deadline)
    years_between(contract.date_at(sent), last)
  })
}

// The last minute that's too early, which a holiday could make safe, or else the last safe one.
fn first_deciding_moment(contract: Contract, window: Window, deadline: Deadline) -> Moment {
  if deadline.times is some(times) { return times.first.map(first => first - 1m) else times.last }

  always_open = Window { ..window, opens: none }
  times = sending.safe_times(contract.recipient, contract.method(deadline.method), always_open)
  times?.last else panic("any method can hit a window that has always been open")
}

fn years_counted_back(exit: Exit) -> List<Int> {
  if not exit.counts_business_days { return [] }
  closes = exit.window.closes
  years_between(closes, exit.last_day) + years_between(exit.window.opens else closes, closes)
}

fn years_between(first: Date, last: Date) -> List<Int> {
  List.filled_by(max(last.year - first.year + 1, 0), later => first.year + later)
}
