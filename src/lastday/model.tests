// A slow model of a contract, written from README.md and NOTES.md. It reads an Entry, goes through
// the calendar a day at a time, and calls nothing of the library's.
import time { Date }
import zone { Zone }
import ./delivery { Method }
import ./entries { Entry, SentNotice }
import ./fees { Fee, Money, Payment }
import ./helpers { days_after, moment }
import ./spans { Span }
import ./windows { Bound, Clause, Timing }

pub data Term {
  begins: Date,
  anchor: Int,  // The day of the month that `begins` stands for.
  last_day: Date,
  clause: Int,  // This is 0 for the first term, and 1 for those of the first renewal clause.
  notice: Clause,
  new_fee: Fee?,
}

pub data Exit { last_day: Date, notice: Clause, is_early: Bool = false, fee: Money = 0 }

pub fn is_month_end(day: Date) -> Bool { days_after(day, 1).day == 1 }

fn is_anniversary(day: Date, anchor: Int) -> Bool {
  day.day == anchor or (day.day < anchor and is_month_end(day))
}

pub fn period_end(begins: Date, anchor: Int, length: Span) -> Date {
  var day = begins, elapsed = 0
  while elapsed < length.count {
    day = days_after(day, 1)
    if length.unit is :days or is_anniversary(day, anchor) { elapsed += 1 }
  }

  days_after(day, -1)
}

// The terms in order. One that repeats forever is followed for three years.
pub fn terms(entry: Entry) -> List<Term> {
  var begins = entry.starts, anchor = Int(begins.day), notice = entry.notice
  if entry.renews_at_month_end and is_month_end(begins) { anchor = 31 }
  (first_end, in_months) = match entry.first_term {
    :lasts(length) => (period_end(begins, anchor, length), length.unit is :months)
    :ends(day) => (day, is_anniversary(days_after(day, 1), anchor))
  }

  var all: List<Term> = [
    Term { begins, anchor, last_day: first_end, clause: 0, notice, new_fee: entry.fee },
  ]
  begins = days_after(first_end, 1)
  if not in_months { anchor = begins.day }
  for at, renewal in entry.renewals {
    if entry.renews_at_month_end and is_month_end(begins) { anchor = 31 }
    if renewal.notice is some(own) { notice = own }
    horizon = days_after(begins, 3 * 365)
    var done = 0
    while if renewal.times is some(times) { done < times } else { begins < horizon } {
      last_day = period_end(begins, anchor, renewal.length)
      new_fee = if done == 0 { renewal.fee } else { none }
      all.push(Term { begins, anchor, last_day, clause: at + 1, notice, new_fee })
      begins = days_after(last_day, 1)
      if renewal.length.unit is :days { anchor = begins.day }
      done += 1
    }
  }

  all
}

pub fn expiry(entry: Entry) -> Date? {
  if entry.renewals.any(renewal => renewal.times is none) { return none }
  terms(entry).last()?.last_day
}

pub fn exits(entry: Entry) -> List<Exit> {
  var all = terms(entry).map(term => Exit { last_day: term.last_day, notice: term.notice })
  if expiry(entry) is not none { _ = all.pop() }
  for early in entry.early_exits {
    all.push(Exit {
      last_day: early.last_day,
      notice: early.notice,
      is_early: true,
      fee: early.fee,
    })
  }

  all.sorted_by(exit => exit.last_day)
}

pub fn is_closed(entry: Entry, day: Date) -> Bool {
  entry.weekend.any(closed => Int(closed) + 1 == day.weekday()) or entry.holidays.has(day)
}

pub fn next_open(entry: Entry, from: Date, step: Int) -> Date {
  day = days_after(from, step)
  if is_closed(entry, day) { next_open(entry, day, step) } else { day }
}

pub fn day_of(entry: Entry, exit: Exit, bound: Bound) -> Date {
  lead = match bound {
    :on(fixed) => return fixed
    :before(span) => span
  }

  from = days_after(exit.last_day, if exit.notice.before is :renewal { 1 } else { 0 })
  if lead.unit is :days { return days_after(from, -lead.count) }
  var day = from
  for _ in 0..lead.count {
    day = if lead.unit is :months { days_after(day, -day.day) } else { next_open(entry, day, -1) }
  }

  if lead.unit is :months and not is_month_end(from) {
    while day.day > from.day { day = days_after(day, -1) }
  }

  day
}

pub fn closing(entry: Entry, exit: Exit) -> Date {
  day = day_of(entry, exit, exit.notice.closes)
  if exit.notice.closes_on_business_days and is_closed(entry, day) {
    return next_open(entry, day, 1)
  }

  day
}

// Today, or the day of the first exit before it whose window hasn't closed.
pub fn looks_from(entry: Entry, today: Date) -> Date {
  exits(entry)
      .first_where(exit => exit.last_day < today and closing(entry, exit) >= today)?.last_day
    else today
}

pub fn timing(entry: Entry, exit: Exit, received: Date) -> Timing {
  if exit.notice.opens is some(opens) and received < day_of(entry, exit, opens) {
    return :too_early
  }

  if received > closing(entry, exit) { :too_late } else { :in_time }
}

// The soonest earlier exit with a fee that has a day, from today on, that's in time for both.
pub fn may_count_for(entry: Entry, exit: Exit, today: Date) -> Exit? {
  exits(entry).first_where(other => {
    other.last_day < exit.last_day
      and other.fee > 0
      and today.through(closing(entry, other)).any(day => {
        timing(entry, other, day) is :in_time and timing(entry, exit, day) is :in_time
      })
  })
}

pub fn received(entry: Entry, clock: Zone, method: Method, sent: Moment) -> Date {
  delay = method.received_after
  var wall = clock.to_local(sent)
  if delay.unit is :hours {
    waits = method.sent_on_business_days and is_closed(entry, wall.date)
    leaves = if waits { clock.start_of_day(next_open(entry, wall.date, 1)) } else { sent }
    wall = clock.to_local(leaves + 1h * delay.count)
  }

  var day = wall.date
  if method.cutoff is some(cutoff) and wall.time.ms_since_midnight() >= cutoff.ms_since_midnight() {
    day = days_after(day, 1)
  }

  if delay.unit is not :hours and method.sent_on_business_days and is_closed(entry, day) {
    day = next_open(entry, day, 1)
  }

  for _ in 0..delay.count {
    if delay.unit is :days { day = days_after(day, 1) }
    if delay.unit is :business_days { day = next_open(entry, day, 1) }
  }

  needs_open_day = method.received_on_business_days or delay.unit is :business_days
  if needs_open_day and is_closed(entry, day) { return next_open(entry, day, 1) }
  day
}

// Whether a notice that's sent by this method, at `from` or later, can be received in the window.
pub fn can_reach(entry: Entry, clock: Zone, method: Method, exit: Exit, from: Moment) -> Bool {
  // No generated method takes half a year.
  first = day_of(entry, exit, exit.notice.opens else exit.notice.closes)
  var sent = from
  if sent < first.start_of_day() - 24h * 180 { sent = first.start_of_day() - 24h * 180 }
  while received(entry, clock, method, sent + 24h) < first { sent += 24h }

  // Between a cutoff and a closed day, as little as an hour may lead to one day of receipt.
  closes = closing(entry, exit)
  loop {
    day = received(entry, clock, method, sent)
    if day > closes { return false }
    if timing(entry, exit, day) is :in_time { return true }
    sent += 1h
  }
}

pub fn is_in_reach(entry: Entry, clock: Zone, exit: Exit, from: Moment) -> Bool {
  entry.methods.any(method => can_reach(entry, clock, method, exit, from))
}

// Every regular payment of a contract that ends on `end`.
pub fn payments(entry: Entry, end: Date) -> List<Payment> {
  changes = terms(entry).filter(term => term.new_fee is not none)
  var owed = List<Payment>()
  for at, term in changes {
    fee = term.new_fee else continue
    replaced = changes.get(at + 1)?.begins
    var begins = term.begins, is_over = begins > end
    while not is_over {
      period = begins.through(period_end(begins, term.anchor, fee.per))
      used = period.filter(day => day <= end and not (replaced is some(next) and day >= next))
      last_used = used.last() else break
      charged = if fee.prorated { used.size } else { period.size }
      cents = (2 * Money(fee.amount).units * charged + period.size) / (2 * period.size)
      due = if fee.paid is :in_advance { begins } else { last_used }
      owed.push(Payment { due, amount: Money.units(cents) })
      is_over = used.size < period.size
      begins = days_after(last_used, 1)
    }
  }

  owed
}

// The regular payments that are still to pay on `from`, if it ends by an exit. While that exit's
// window is open, one is only paid if it would have been due by then had the contract gone on.
pub fn still_to_pay(entry: Entry, last_day: Date, closes: Date, from: Date) -> List<Payment> {
  owed = payments(entry, last_day)
  if from > closes { return owed.filter(payment => payment.due >= from) }

  // The same bills come first here, in the same order.
  carried_on = payments(entry, expiry(entry) else max(last_day, from))
  var unpaid = List<Payment>()
  for at, payment in owed {
    if carried_on[at].due >= from { unpaid.push(payment) }
  }

  unpaid
}

// All the fees in advance that fell due before today, for a contract that ends on `end`.
pub fn paid_in_advance(entry: Entry, end: Date, today: Date) -> Money {
  changes = terms(entry).filter(term => term.new_fee is not none)
  payments(entry, end)
    .filter(payment => {
      fee = changes.last_where(term => term.begins <= payment.due)?.new_fee
      payment.due < today and fee?.paid == :in_advance
    })
    .sum(payment => payment.amount)
}

// The first moment at which a notice by this method is received after the window closes. Generated
// cutoffs and delays are whole hours.
pub fn closed_from(entry: Entry, clock: Zone, method: Method, exit: Exit) -> Moment {
  closes = closing(entry, exit)
  var sent = clock.start_of_day(days_after(closes, 1))
  while received(entry, clock, method, sent - 1h) > closes { sent -= 1h }

  sent
}

// The last safe time of each method that has one.
pub fn last_safe_times(entry: Entry, clock: Zone, exit: Exit) -> List<Moment> {
  entry.methods.filter_map(method => {
    last = closed_from(entry, clock, method, exit) - 1m
    if timing(entry, exit, received(entry, clock, method, last)) is :in_time { last } else { none }
  })
}

// The exit that a notice achieves by itself. Its time has to have an offset.
pub fn achieved(entry: Entry, clock: Zone, notice: SentNotice) -> Exit? {
  method = entry.methods.first_where(each => each.name == notice.by) else panic("no such method")
  sent = moment(notice.sent)
  day = received(entry, clock, method, sent)
  exits(entry).first_where(exit => {
    not (notice.wanted is some(wanted) and exit.last_day < wanted)
      and timing(entry, exit, day) is :in_time
  })
}

// The settled end, and the notice that it's credited to.
pub fn settled(entry: Entry, clock: Zone, now: Moment) -> (Exit, SentNotice)? {
  entry.notices_sent
    .filter(notice => moment(notice.sent) <= now)
    .filter_map(notice => achieved(entry, clock, notice).map(exit => (exit, notice)))
    .sorted_by(((exit, notice)) => (exit.last_day, moment(notice.sent)))
    .first()
}
