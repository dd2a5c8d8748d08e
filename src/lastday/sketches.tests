// Generated contracts. A Sketch has small numbers, so that its dates often meet, and always makes
// an Entry that has to be accepted.
import time { Date, TimeOfDay }
import zone
import ./calendars { Weekend }
import ./delivery { Method }
import ./entries { EarlyExit, Entry, Renewal, SentNotice }
import ./fees { Fee, Money }
import ./helpers { date, days_after }
import ./model
import ./spans { Span }
import ./windows { Bound, Clause }

pub type Days = Int where 0 <= it <= 200
type Few = Int where 1 <= it <= 6
type Width = Int where 0 <= it <= 6
type Times = Int where 1 <= it <= 3
type Hour = Int where 4 <= it <= 23  // delivery.tests has the cutoffs that clock changes touch.
type TermUnit = months | days | weeks
type LeadUnit = days | business_days | months | dates | last_days
type DelayUnit = hours | days | business_days

table Place | zone: Str {
  new_york  | "America/New_York"
  kathmandu | "Asia/Kathmandu"
  auckland  | "Pacific/Auckland"
}

table Start    | day: Str {
  first        | "2027-01-01"
  thirtieth    | "2026-11-30"
  thirty_first | "2027-08-31"
  leap_day     | "2028-02-29"
  february_end | "2027-02-28"
}

type Week = usual | friday_saturday | never_closed | open_midweek

table weekend(week: Week) -> Weekend {
  :usual           => [:saturday, :sunday]
  :friday_saturday => [:friday, :saturday]
  :never_closed    => []
  :open_midweek    => [:monday, :friday, :saturday, :sunday]
}

data Term { count: Few, unit: TermUnit }
data Lead { unit: LeadUnit, closes: Few, open_for: Width?, before: windows.Reference, moves: Bool }
pub data Billing { cents: u16, per: Term, paid: fees.Paid, prorated: Bool }
data Renewing { term: Term, times: Times, lead: Lead?, billing: Billing? }
data Break { day: Days, lead: Lead, cents: u16 }
data Post { delay: (Few, DelayUnit), cutoff: Hour?, rolls: (Bool, Bool) }
type Renewings = List<Renewing> where it.size <= 3

pub data Sketch {
  place: Place,
  start: Start,
  first_term: Term,
  by_last_day: Bool,
  at_month_end: Bool,
  lead: Lead,
  billing: Billing?,
  renewals: Renewings,
  forever: Renewing?,
  breaks: [Break?; 2],
  post: Post,
  other_post: Post?,
  week: Week,
  holidays: List<Days>,
}

fn Term.span(self) -> Span {
  match @unit {
    :months => Span { count: @count, unit: :months }
    :days => Span { count: @count * 10, unit: :days }
    :weeks => Span { count: @count * 7, unit: :days }
  }
}

// A dated window needs the day that it's for, and is given in days without one.
fn Lead.bound(self, count: Int, last_day: Date?) -> Bound {
  if @unit is :dates and last_day is some(day) { return :on(days_after(day, -count * 9)) }
  :before(match @unit {
    :days | :dates => Span { count: count * 9, unit: :days }
    :business_days => Span { count, unit: :business_days }
    :months => Span { count, unit: :months }
    // This closes as late as it may, so that a move often takes it past its exit.
    :last_days => Span { count: if @before is :end { count - 1 } else { count }, unit: :days }
  })
}

fn Lead.clause(self, last_day: Date? = none) -> Clause {
  Clause {
    opens: @open_for.map(more => @bound(@closes + more, last_day)),
    closes: @bound(@closes, last_day),
    before: @before,
    closes_on_business_days: @moves,
  }
}

pub fn Billing.fee(self) -> Fee {
  Fee { amount: Money.units(@cents), per: @per.span(), paid: @paid, prorated: @prorated }
}

fn Renewing.renewal(self) -> Renewal {
  Renewal {
    length: @term.span(),
    times: @times,
    notice: @lead.map(lead => lead.clause()),
    fee: @billing.map(billing => billing.fee()),
  }
}

fn Post.method(self, name: Str) -> Method {
  Method {
    name,
    received_after: match @delay.1 {
      :hours => Span { count: @delay.0 * 7, unit: :hours }
      :days => Span { count: @delay.0 - 1, unit: :days }
      :business_days => Span { count: @delay.0 - 1, unit: :business_days }
    },
    cutoff: if @cutoff is some(hour) { TimeOfDay.of(hour, 0, 0) } else { none },
    sent_on_business_days: @rolls.0,
    received_on_business_days: @rolls.1,
  }
}

pub fn Sketch.day(self, days: Int) -> Date { days_after(date(@start.day), days) }

pub fn Sketch.entry(self) -> Entry {
  var entry = Entry {
    name: "Generated",
    zone: @place.zone,
    starts: @day(0),
    first_term: :lasts(@first_term.span()),
    notice: @lead.clause(),
    fee: @billing.map(billing => billing.fee()),
    renewals: @renewals.map(renewing => renewing.renewal()),
    renews_at_month_end: @at_month_end,
    methods: [@post.method("post")],
    weekend: weekend(@week),
    holidays: @holidays.map(days => @day(days)),
  }

  if @forever is some(last) {
    entry.renewals.push(Renewal { ..last.renewal(), times: none })
  }

  if @other_post is some(other) { entry.methods.push(other.method("other")) }
  if not can_renew_at_month_end(entry) { entry.renews_at_month_end = false }

  terms = model.terms(entry)
  if @by_last_day { entry.first_term = :ends(terms[0].last_day) }
  @date_windows(edit entry, terms)
  for each in @breaks {
    early = each else continue
    last_day = @day(early.day)
    is_taken = model.exits(entry).any(exit => exit.last_day == last_day)
    if is_taken or (model.expiry(entry) is some(end) and last_day >= end) { continue }
    notice = early.lead.clause(last_day)
    entry.early_exits.push(EarlyExit { last_day, notice, fee: Money.units(early.cents) })
  }

  entry
}

pub fn can_renew_at_month_end(entry: Entry) -> Bool {
  model.terms(entry).all(term => {
    term.clause == 0 or entry.renewals[term.clause - 1].length.unit is :days or term.anchor == 31
  })
}

// Gives dates to the windows that want them and serve one term. The next then needs its own.
fn Sketch.date_windows(self, edit entry: Entry, terms: [model.Term]) {
  for term in terms {
    if term.clause > @renewals.size { break }
    lead = if term.clause == 0 { @lead } else { @renewals[term.clause - 1].lead else continue }
    if lead.unit is not :dates or terms.count(other => other.clause == term.clause) > 1 { continue }

    dated = lead.clause(term.last_day)
    if term.clause == 0 {
      entry.notice = dated
    } else {
      entry.renewals[term.clause - 1].notice = dated
    }

    if edit entry.renewals.get(term.clause) is some(next) and next.notice is none {
      next.notice = lead.clause()
    }
  }
}

// A Sketch whose first window is often a single day, which a method may not be able to hit. That
// window may carry on to renewals.
pub data OftenNarrow { drawn: Sketch, has_short_window: Bool }

pub fn OftenNarrow.sketch(self) -> Sketch {
  if @has_short_window {
    Sketch { ..@drawn, lead: Lead { ..@drawn.lead, open_for: 0 } }
  } else {
    @drawn
  }
}

// Makes the first window close on its exit's last day, or on the next business day.
pub fn Sketch.with_last_day_window(self) -> Sketch {
  Sketch { ..self, lead: Lead { ..@lead, unit: :last_days, closes: 1, moves: true } }
}

// A window that may be years before its exit.
pub data LongNotice { closes: Days, open_for: Days?, in_business_days: Bool, moves: Bool }

// With `long`, the terms are three years and then one, and have that window.
pub fn Sketch.entry_with(self, long: LongNotice?) -> Entry {
  lead = long else return @entry()
  unit: spans.Unit = if lead.in_business_days { :business_days } else { :days }
  Entry {
    ..@entry(),
    first_term: :lasts(Span { count: 36, unit: :months }),
    notice: Clause {
      opens: lead.open_for.map(more => Bound.before(Span { count: lead.closes * 4 + more, unit })),
      closes: :before(Span { count: lead.closes * 4, unit }),
      closes_on_business_days: lead.moves,
    },
    renewals: [Renewal { length: Span { count: 12, unit: :months } }],
    renews_at_month_end: false,
    early_exits: [],
  }
}

// A recorded notice. It's sent some days before the window for one of the first exits closes, so
// that it's often in time, and may name that exit.
pub data Letter { exit: Width, days_before: Lateness, hour: Hour, by_other: Bool, names_it: Bool }
type Lateness = Int where -3 <= it <= 40
pub type Letters = List<Letter> where it.size <= 3

pub fn with_letters(take entry: Entry, letters: [Letter]) -> Entry {
  exits = model.exits(entry)
  if exits.is_empty() { return entry }
  notices_sent = letters.map(letter => {
    exit = exits[letter.exit % exits.size]
    day = days_after(model.closing(entry, exit), -letter.days_before)
    SentNotice {
      by: entry.methods[if letter.by_other { entry.methods.size - 1 } else { 0 }].name,
      sent: zone.format("%FT%H:%MZ", day.start_of_day() + 1h * letter.hour),
      wanted: if letter.names_it { exit.last_day } else { none },
    }
  })

  Entry { ..entry, notices_sent }
}

// The last day that a notice asks for, which is that of one of the first exits, or none.
pub fn wanted_day(exits: [model.Exit], asks_for: u8?) -> Date? {
  exits.get(Int(try asks_for) % 6)?.last_day
}
