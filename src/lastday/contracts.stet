// A contract whose entry has been checked, and the days on which it can end.

pub module

import json
import time { Date }
import tzdata
import ./calendars { Calendar }
import ./cycles
import ./dates
import ./delivery { Recipient }
import ./entries { Entry, Methods, Mistake }
import ./exits { Exit }
import ./holidays
import ./notices { Notice }
import ./records
import ./terms { Run }
import ./windows { Clause }

pub type Contract {
  pub readonly name: Text,
  pub readonly recipient: Recipient,
  pub readonly methods: Methods,
  // The day on which it ends with no notice, if it only renews so many times.
  pub readonly expires: Date?,
  pub readonly notices_sent: List<Notice>,
  internal readonly holiday_years: Set<Int>?,  // This is none if no clause depends on holidays.
  internal readonly runs: List<Run>,
  internal readonly early_exits: List<Exit>,
}
  claim terms.are_end_to_end(@runs) and @expires == @runs[@runs.size - 1].last_day
  claim every exit in @early_exits { exit.kind is :early and not @renews_after(exit.last_day) }
  claim every run in @runs { run.has_timely_notice() }
  claim every exit in @early_exits { exit.closes_in_time(@recipient.calendar) }
  claim if @expires is some(end) {
    every exit in @early_exits { exit.last_day.is_before(end) }
  }
  claim every later in 0..@early_exits.size {
    every earlier in 0..later {
      @early_exits[earlier].last_day.is_before(@early_exits[later].last_day)
    }
  }

// Whether a term ends on this day, and the contract would renew.
internal spec fn Contract.renews_after(self, day: Date) -> Bool {
  @expires != day and any run in @runs { run.ends_term_on(day) }
}

// Whether the contract can be ended by notice with this as its last day.
internal spec fn Contract.has_exit_on(self, day: Date) -> Bool {
  @renews_after(day) or any exit in @early_exits { exit.last_day == day }
}

// Whether this is one of the contract's exits, with its own window and fee.
internal spec fn Contract.offers(self, exit: Exit) -> Bool {
  @early_exits.has(exit) or @offers_at_term_end(exit)
}

spec fn Contract.offers_at_term_end(self, exit: Exit) -> Bool {
  @expires != exit.last_day and any run in @runs { exit.ends_term_of(run, @recipient.calendar) }
}

// Whether its terms are those of this entry, and it has an early exit for each of the entry's and
// no more.
internal spec fn Contract.is_made_from(self, entry: Entry) -> Bool {
  terms.are_laid_out(@runs, entry)
    and (every early in entry.early_exits {
      any exit in @early_exits { exit.is_made_from(early) }
    })
    and (every exit in @early_exits {
      any early in entry.early_exits { exit.is_made_from(early) }
    })
}

pub data UnknownMethod { name: Text, known: List<Text> }

pub UnknownMethod is Shown {
  fn text(self) -> Text {
    "the contract has no method \"{@name}\", only {@known.join(", ")}"
  }
}

pub fn Contract.new(entry: Entry) -> Contract {
  claim if succeeds { result.is_made_from(entry) }

  // People write these for New York, Denver and London, and would be an hour out all summer.
  if entry.zone is "EST" | "MST" | "GMT" { fail Mistake.no_summer_time(entry.zone) }
  zone = tzdata.load(entry.zone) else fail Mistake.unknown_zone(entry.zone)
  var names = Set<Text>()
  for method in entry.methods {
    if names.has(method.name) { fail Mistake.repeated_method(method.name) }
    names.add(method.name)
  }

  runs = terms.lay_out(entry)
  proof terms.laid_out_end_to_end(runs, entry)  // A Contract's runs may have no gaps.
  calendar = Calendar(entry.weekend, entry.holidays)
  proof terms.runs_keep_order(runs)
  for at, run in runs {
    invariant every earlier in runs[..at] { earlier.has_timely_notice() }

    check_window(run.notice, run.term_end(run.cycle.start.date), calendar)
  }

  var contract = Contract {
    name: entry.name,
    recipient: Recipient { zone, calendar },
    methods: entry.methods,
    expires: runs[runs.size - 1].last_day,
    notices_sent: [],
    holiday_years: holidays.years_entered(entry),
    runs,
    early_exits: [],
  }

  in_order = entry.early_exits.sorted_by(each => each.last_day.day_number())
  for done, early in in_order {
    invariant terms.are_laid_out(contract.runs, entry) and contract.early_exits.size == done
    invariant every at in 0..done { contract.early_exits[at].is_made_from(in_order[at]) }

    if early.last_day < entry.starts { fail Mistake.exit_outside_contract(early.last_day) }
    contract.add_early_exit(early)
  }

  contract.notices_sent = records.read(contract, entry.notices_sent)
  contract
}

// A notice names its exit by the date, so no two exits may share one.
fn Contract.add_early_exit(edit self, early: entries.EarlyExit) {
  proved require every exit in @early_exits { not early.last_day.is_before(exit.last_day) }

  last_day = early.last_day
  if @expires is some(end) and last_day >= end { fail Mistake.exit_outside_contract(last_day) }
  if @exit_from(last_day)?.last_day == last_day { fail Mistake.repeated_exit(last_day) }

  check_window(early.notice, last_day, @recipient.calendar)
  proof windows.closes_by_its_exit(early.notice, @recipient.calendar, last_day)
  @early_exits.push(Exit {
    last_day,
    kind: :early,
    window: early.notice.window(last_day, @recipient.calendar),
    counts_business_days: early.notice.counts_business_days(),
    closes_on_business_days: early.notice.closes_on_business_days,
    fee: early.fee,
  })
}

// Reads an Entry. An unknown field is refused, since a misspelled "opens" would hide a window.
pub fn Contract.from_json(source: [u8]) -> Contract { Contract(json.decode_strict<Entry>(source)) }

// A move to a business day neither mends a window nor spoils one.
fn check_window(notice: Clause, last_day: Date, calendar: Calendar) {
  claim if succeeds { notice.closes_by(last_day) }

  proof windows.closes_by_its_exit(notice, calendar, last_day)
  window = notice.stated_window(last_day, calendar)
  if window.closes > last_day { fail Mistake.closes_after_exit(last_day) }
  if window.opens is some(opens) and opens > window.closes {
    fail Mistake.opens_after_closing(last_day)
  }
}

pub fn Contract.method(self, name: Str) -> delivery.Method {
  @methods.first_where(method => method.name == name)
    else fail UnknownMethod { name, known: @methods.map(method => method.name) }
}

// The date in the contract's own zone.
pub fn Contract.date_at(self, moment: Moment) -> Date {
  wall_seconds = moment.seconds() + @recipient.zone.offset_at(moment).seconds
  dates.numbered(wall_seconds.floor_div(86_400))
}

// The day from which exits still matter: today, unless an earlier one's window is still open.
pub fn Contract.looks_from(self, now: Moment) -> Date {
  claim if succeeds { @date_at(now) returns _ }

  // No exit is passed over while its window is open.
  claim every exit: Exit {
    if succeeds and @offers(exit) and not exit.is_over(@date_at(now)) {
      not exit.last_day.is_before(result)
    }
  }

  // It only looks back to one that isn't over, and never does unless a window moves.
  claim if succeeds and result != @date_at(now) {
    @has_moving_window() and any exit: Exit {
      @offers(exit) and exit.last_day == result and not exit.is_over(@date_at(now))
    }
  }

  claim if succeeds { not @date_at(now).is_before(result) }

  today = @date_at(now)
  @overrunning_exit(today.day_number())?.last_day else today
}

internal fn Contract.has_moving_window(self) -> Bool {
  @runs.any(run => run.notice.closes_on_business_days)
    or @early_exits.any(exit => exit.closes_on_business_days)
}

// The first exit that comes before the day with this number, but whose window hasn't closed by it.
internal fn Contract.overrunning_exit(self, day: Int) -> Exit? {
  claim if succeeds and result is some(exit) { @offers(exit) and exit.overruns(day) }
  claim every other: Exit {
    if succeeds and @offers(other) and other.overruns(day) {
      result is some(exit) and not other.last_day.is_before(exit.last_day)
    }
  }

  prove every other: Exit {
    if @offers(other) { other.closes_in_time(@recipient.calendar) }
  } by {
    if @offers(other) { windows_close_in_time(self, other) }
  }

  if not @has_moving_window() { return none }

  // A window never moves past a business day.
  var next = @exit_from(dates.numbered_or_first(@recipient.calendar.count_back(day, 1)))
  while next is some(exit) and exit.last_day.day_number() < day {
    invariant if next is some(ahead) { @offers(ahead) }
    invariant every other: Exit {
      if @offers(other) and other.overruns(day) {
        next is some(ahead) and not other.last_day.is_before(ahead.last_day)
      }
    }

    prove every other: Exit {
      if @offers(other) and other.last_day == exit.last_day { other == exit }
    } by {
      one_exit_a_day(self, other, exit)
    }

    if exit.window.closes.day_number() >= day { return exit }
    next = @exit_after(exit)
  }

  none
}

// For each method, the number of the day on which a notice that's sent then counts as received.
internal fn Contract.receipt_days(self, sent: Moment) -> List<Int> {
  @methods.map(method => @recipient.receipt_day(method, delivery.minute_of(sent)))
}

// The first exit on or after `day`, whether or not its window has closed.
pub fn Contract.exit_from(self, day: Date) -> Exit? {
  claim if succeeds and result is some(exit) { not exit.last_day.is_before(day) }
  claim if succeeds and result is some(exit) { @has_exit_on(exit.last_day) and @offers(exit) }

  // It passes over none.
  claim every other: Date {
    if succeeds and @has_exit_on(other) and not other.is_before(day) {
      result is some(exit) and not other.is_before(exit.last_day)
    }
  }

  term_end = @term_end_from(day)
  early = @early_exits.first_where(each => not each.last_day.is_before(day)) else return term_end
  if term_end is some(first) and first.last_day < early.last_day { first } else { early }
}

fn Contract.term_end_from(self, day: Date) -> Exit? {
  claim if succeeds and result is some(exit) {
    @offers_at_term_end(exit) and not exit.last_day.is_before(day)
  }

  claim every other: Date {
    if succeeds and @renews_after(other) and not other.is_before(day) {
      result is some(exit) and not other.is_before(exit.last_day)
    }
  }

  proof terms.runs_keep_order(@runs)
  run = try @runs.get(@runs.partition_point(each => each.last_day is some(last) and last < day))
  exit = @term_exit(run, day)
  if exit.last_day == @expires { none } else { exit }
}

pub fn Contract.exit_after(self, exit: Exit) -> Exit? {
  @exit_from(dates.plus_days(exit.last_day, 1))
}

// The next exit whose window may close before this one's. It passes over the later terms of the
// same run, since under one clause, a later term's window closes no sooner.
internal fn Contract.exit_after_alike(self, exit: Exit) -> Exit? {
  proved require @offers(exit)

  claim if succeeds and result is some(next) {
    @offers(next) and exit.last_day.is_before(next.last_day)
  }

  claim every other: Exit {
    if succeeds
        and @offers(other)
        and not other.last_day.is_before(exit.last_day)
        and other.window.closes.is_before(exit.window.closes) {
      result is some(next) and not other.last_day.is_before(next.last_day)
    }
  }

  prove every other: Exit {
    if @offers(other) and other.last_day == exit.last_day { other == exit }
  } by {
    one_exit_a_day(self, other, exit)
  }

  if exit.kind is :early { return @exit_after(exit) }

  proof terms.runs_keep_order(@runs)
  prove every other: Exit {
    if @offers_at_term_end(other)
        and not other.last_day.is_before(exit.last_day)
        and other.window.closes.is_before(exit.window.closes) {
      any run in @runs {
        exit.last_day.is_before(run.cycle.start.date)
          and not other.last_day.is_before(run.cycle.start.date)
      }
    }
  } by {
    closes_sooner_in_a_later_run(self, exit, other)
  }

  day = exit.last_day
  early = @early_exits.first_where(each => day.is_before(each.last_day))
  run = @runs.first_where(each => day.is_before(each.cycle.start.date)) else return early
  if early is some(first) and first.last_day < run.cycle.start.date { return early }
  @exit_from(run.cycle.start.date)
}

// The soonest exit before this one that has a fee, and whose window shares a day with this one's
// from `today` on. A notice that names neither takes the earlier.
internal fn Contract.costly_overlap(self, exit: Exit, today: Date) -> Exit? {
  claim if result is some(early) { @is_costly_overlap(early, exit, today) }
  claim every other: Exit {
    if @is_costly_overlap(other, exit, today) {
      result is some(early) and not other.last_day.is_before(early.last_day)
    }
  }

  @early_exits.first_where(early => {
    early.is_paid_before(exit) and early.window.shares_a_day(exit.window, today)
  })
}

internal spec fn Contract.is_costly_overlap(self, other: Exit, exit: Exit, today: Date) -> Bool {
  @offers(other)
    and other.fee > 0
    and other.last_day.is_before(exit.last_day)
    and other.window.is_open_with(exit.window, today)
}

// Whether this exit and all that follow it are ends of the term that repeats forever.
internal fn Contract.only_repeats_from(self, exit: Exit) -> Bool {
  @expires is none
    and exit.last_day >= @runs[@runs.size - 1].cycle.start.date
    and not (@early_exits.last() is some(early) and early.last_day >= exit.last_day)
}

fn Contract.term_exit(self, run: Run, day: Date) -> Exit {
  last_day = run.term_end(day)
  Exit {
    last_day,
    kind: :term_end,
    window: run.notice.window(last_day, @recipient.calendar),
    counts_business_days: run.notice.counts_business_days(),
    closes_on_business_days: run.notice.closes_on_business_days,
  }
}

// A notice that names an exit by its date is judged by that exit's window, and no other.
internal proof fn date_names_the_exit(contract: Contract, exit: Exit) {
  require contract.offers(exit)

  claim if contract.exit_from(exit.last_day) returns found { found == exit }

  if contract.exit_from(exit.last_day) returns found and found is some(other) {
    one_exit_a_day(contract, exit, other)
  }
}

internal proof fn exits_come_before_expiry(contract: Contract, exit: Exit) {
  require contract.offers(exit)

  claim if contract.expires is some(end) { exit.last_day.is_before(end) }

  terms.runs_keep_order(contract.runs)
}

proof fn windows_close_in_time(contract: Contract, exit: Exit) {
  require contract.offers(exit)

  claim exit.closes_in_time(contract.recipient.calendar)

  calendar = contract.recipient.calendar
  if contract.runs.find_where(run => exit.ends_term_of(run, calendar)) is some(at) {
    windows.closes_by_its_exit(contract.runs[at].notice, calendar, exit.last_day)
  }
}

internal proof fn one_exit_a_day(contract: Contract, one: Exit, other: Exit) {
  require contract.offers(one) and contract.offers(other) and one.last_day == other.last_day

  claim one == other

  terms.runs_keep_order(contract.runs)
}

// Once only one term repeats, a notice that's too early for an exit is too early for all later
// ones.
internal proof fn too_early_for_the_rest(
  contract: Contract,
  exit: Exit,
  later: Exit,
  received: Int,
) {
  require contract.offers(exit) and contract.only_repeats_from(exit)
  require contract.offers(later) and not later.last_day.is_before(exit.last_day)
  require exit.window.timing(received) is :too_early

  claim later.window.timing(received) is :too_early

  last = contract.runs[contract.runs.size - 1]
  calendar = contract.recipient.calendar
  terms.runs_keep_order(contract.runs)
  prove exit.ends_term_of(last, calendar) and later.ends_term_of(last, calendar)
  windows.openings_keep_order(last.notice, calendar, exit.last_day, later.last_day)
}

proof fn closes_sooner_in_a_later_run(contract: Contract, exit: Exit, other: Exit) {
  require contract.offers_at_term_end(exit) and contract.offers_at_term_end(other)
  require not other.last_day.is_before(exit.last_day)
  require other.window.closes.is_before(exit.window.closes)

  claim any run in contract.runs {
    exit.last_day.is_before(run.cycle.start.date)
      and not other.last_day.is_before(run.cycle.start.date)
  }

  calendar = contract.recipient.calendar
  terms.runs_keep_order(contract.runs)
  if contract.runs.find_where(run => exit.ends_term_of(run, calendar)) is some(at) {
    windows.closings_keep_order(contract.runs[at].notice, calendar, exit.last_day, other.last_day)
  }
}

internal proof fn renewals_keep_their_day(contract: Contract, entry: Entry, day: Int, end: Date) {
  require contract.is_made_from(entry) and terms.is_monthly_from(entry, day)
  require contract.renews_after(end)

  claim cycles.falls_on(dates.day_after(end), day)

  if contract.runs.find_where(run => run.ends_term_on(end)) is some(at) {
    terms.anchor_survives(contract.runs, entry, day, at)
  }
}
