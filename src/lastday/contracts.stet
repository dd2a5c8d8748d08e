// A contract whose entry has been checked, and the days on which it can end.

pub module

import json
import time { Date }
import tzdata
import ./calendars { Calendar }
import ./dates
import ./delivery { Recipient }
import ./entries { Entry, Methods, Mistake }
import ./fees { Payment }
import ./terms { Run }
import ./windows { Window }

pub type Contract {
  pub readonly name: Text,
  pub readonly recipient: Recipient,
  pub readonly methods: Methods,
  // The day on which it ends with no notice, if it only renews so many times.
  pub readonly expires: Date?,
  holiday_years: Set<Int>?,  // This is none if no clause depends on holidays.
  runs: List<Run>,
  early_exits: List<Exit>,  // These are in order.
}

// A chance to end the contract by notice. `last_day` is the last on which it's still in force.
pub data Exit {
  last_day: Date,
  kind: ExitKind,
  window: Window,
  counts_business_days: Bool,  // Whether a holiday could move the window.
  fee: fees.Price = 0,
}

pub type ExitKind = term_end | early

pub data UnknownMethod { name: Text, known: List<Text> }

pub UnknownMethod is Shown {
  fn text(self) -> Text {
    "the contract has no method \"{@name}\", only {@known.join(", ")}"
  }
}

pub fn Contract.new(entry: Entry) -> Contract {
  zone = tzdata.load(entry.zone) else fail Mistake.unknown_zone(entry.zone)
  var names = Set<Text>()
  for method in entry.methods {
    if names.has(method.name) { fail Mistake.repeated_method(method.name) }
    names.add(method.name)
  }

  runs = terms.lay_out(entry)
  holiday_years = Set.of(entry.holidays.map(holiday => Int(holiday.year)))
  var contract = Contract {
    name: entry.name,
    recipient: Recipient { zone, calendar: Calendar(entry.weekend, entry.holidays) },
    methods: entry.methods,
    expires: runs[runs.size - 1].last_day,
    holiday_years: if entry.counts_business_days() { holiday_years } else { none },
    runs,
    early_exits: [],
  }

  for run in contract.runs { check_window(contract.term_exit(run, run.cycle.start.date)) }
  for early in entry.early_exits.sorted_by(each => each.last_day) {
    if early.last_day < entry.starts { fail Mistake.exit_outside_contract(early.last_day) }
    contract.add_early_exit(early)
  }

  contract
}

// A notice names its exit by the date, so no two exits may share one.
fn Contract.add_early_exit(edit self, early: entries.EarlyExit) {
  last_day = early.last_day
  if @expires is some(end) and last_day >= end { fail Mistake.exit_outside_contract(last_day) }
  if @exit_from(last_day)?.last_day == last_day { fail Mistake.repeated_exit(last_day) }

  window = early.notice.window(last_day, @recipient.calendar)
  counts_business_days = early.notice.counts_business_days()
  exit = Exit { last_day, kind: :early, window, counts_business_days, fee: early.fee }
  check_window(exit)
  @early_exits.push(exit)
}

// Reads an Entry. An unknown field is refused, since a misspelled "opens" would hide a window.
pub fn Contract.from_json(source: [u8]) -> Contract { Contract(json.decode_strict<Entry>(source)) }

fn check_window(exit: Exit) {
  if exit.window.closes > exit.last_day { fail Mistake.closes_after_exit(exit.last_day) }
  if exit.window.opens is some(opens) and opens > exit.window.closes {
    fail Mistake.opens_after_closing(exit.last_day)
  }
}

pub fn Contract.method(self, name: Str) -> delivery.Method {
  @methods.first_where(method => method.name == name)
    else fail UnknownMethod { name, known: @methods.map(method => method.name) }
}

// Whether business days matter but no holidays were entered for this year. A deadline in it may
// then really be earlier than the one that's worked out.
pub fn Contract.lacks_holidays(self, year: Int) -> Bool {
  @holiday_years is some(years) and not years.has(year)
}

// The date in the contract's own zone.
pub fn Contract.date_at(self, moment: Moment) -> Date {
  wall_seconds = moment.seconds() + @recipient.zone.offset_at(moment).seconds
  dates.numbered(wall_seconds.floor_div(86_400))
}

// The first exit on or after `day`, whether or not its window has closed.
pub fn Contract.exit_from(self, day: Date) -> Exit? {
  claim if succeeds and result is some(exit) { not exit.last_day.is_before(day) }

  term_end = @term_end_from(day)
  early = @early_exits.first_where(each => not each.last_day.is_before(day)) else return term_end
  if term_end is some(first) and first.last_day < early.last_day { first } else { early }
}

fn Contract.term_end_from(self, day: Date) -> Exit? {
  run = try @runs.get(@runs.partition_point(each => each.last_day is some(last) and last < day))
  exit = @term_exit(run, day)
  if exit.last_day == @expires { none } else { exit }
}

pub fn Contract.exit_after(self, exit: Exit) -> Exit? {
  @exit_from(dates.plus_days(exit.last_day, 1))
}

// Whether this exit and all that follow it are ends of the term that repeats forever.
internal fn Contract.only_repeats_from(self, exit: Exit) -> Bool {
  @expires is none
    and exit.last_day >= @runs[@runs.size - 1].cycle.start.date
    and not (@early_exits.last() is some(early) and early.last_day >= exit.last_day)
}

fn Contract.term_exit(self, run: Run, day: Date) -> Exit {
  last_day = run.term_end(day)
  Exit {
    last_day,
    kind: :term_end,
    window: run.notice.window(last_day, @recipient.calendar),
    counts_business_days: run.notice.counts_business_days(),
  }
}

// The regular payments that fall due on or after `from`, in order, if it ends on `last_day`.
pub fn Contract.payments(self, from: Date, last_day: Date) -> List<Payment> {
  var payments = List<Payment>()
  for at, run in @runs {
    fee = run.new_fee else continue
    var until = last_day
    if @runs[at + 1..].first_where(later => later.new_fee is not none) is some(next) {
      replaced = next.cycle.start.date
      if replaced <= last_day { until = dates.plus_days(replaced, -1) }
    }

    payments.append(fee.payments(run.cycle.start, until, from))
  }

  payments
}
