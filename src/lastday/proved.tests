// Generated contracts, compared with a model that goes through the calendar a day at a time.
import time { Date, TimeOfDay }
import zone { Zone }
import ./entries { EarlyExit, Entry, Renewal }
import ./fees { Fee, Payment }
import ./helpers { date, days_after }
import ./listings
import ./spans { Span }
import ./windows { Clause }

type Few = Int where 1 <= it <= 6
type Days = Int where 0 <= it <= 200
type Hour = Int where 4 <= it <= 23  // delivery.tests has the cutoffs that clock changes touch.
type LeadUnit = days | business_days | months
type DelayUnit = hours | days | business_days

table Place | zone: Str {
  new_york  | "America/New_York"
  kathmandu | "Asia/Kathmandu"
  auckland  | "Pacific/Auckland"
}

table Start    | day: Str {
  first        | "2027-01-01"
  thirtieth    | "2026-11-30"
  thirty_first | "2027-08-31"
  leap_day     | "2028-02-29"
}

data Term { count: Few, in_months: Bool }
data Lead { unit: LeadUnit, closes: Few, open_for: Few?, before: windows.Reference }

data Sketch {
  place: Place,
  start: Start,
  terms: [Term; 3],
  lead: Lead,
  early_exit: (Days, Lead)?,
  delay: (Few, DelayUnit),
  cutoff: Hour?,
  rolls: (Bool, Bool),
  holidays: List<Days>,
  billing: (Term, fees.Paid),
}

fn Term.span(self) -> Span {
  if @in_months {
    Span { count: @count, unit: :months }
  } else {
    Span { count: @count * 10, unit: :days }
  }
}

fn Lead.bound(self, count: Int) -> windows.Bound {
  :before(match @unit {
    :days => Span { count: count * 9, unit: :days }
    :business_days => Span { count, unit: :business_days }
    :months => Span { count, unit: :months }
  })
}

fn Lead.clause(self) -> Clause {
  Clause {
    opens: @open_for.map(more => @bound(@closes + more)),
    closes: @bound(@closes),
    before: @before,
  }
}

fn Sketch.day(self, days: Int) -> Date { days_after(date(@start.day), days) }

fn Sketch.contract(self) -> Contract {
  received_after = match @delay.1 {
    :hours => Span { count: @delay.0 * 7, unit: :hours }
    :days => Span { count: @delay.0 - 1, unit: :days }
    :business_days => Span { count: @delay.0 - 1, unit: :business_days }
  }

  method = Method {
    name: "post",
    received_after,
    cutoff: if @cutoff is some(hour) { TimeOfDay.of(hour, 0, 0) } else { none },
    sent_on_business_days: @rolls.0,
    received_on_business_days: @rolls.1,
  }

  Contract(Entry {
    name: "Generated",
    zone: @place.zone,
    starts: @day(0),
    first_term: :lasts(@terms[0].span()),
    notice: @lead.clause(),
    fee: Fee { amount: 100, per: @billing.0.span(), paid: @billing.1 },
    renewals: [
      Renewal { length: @terms[1].span(), times: 2 },
      Renewal { length: @terms[2].span() },
    ],
    early_exits: @exits()
      .filter(exit => exit.is_early)
      .map(exit => EarlyExit { last_day: exit.day, notice: exit.lead.clause() }),
    methods: [method],
    holidays: @holidays.map(days => @day(days)),
  })
}

// The model starts here, and calls nothing of the library's.

data ModelExit { day: Date, lead: Lead, is_early: Bool = false }

// The last days of the periods that end in the first four years.
fn period_ends(start: Date, nth: fn(Int) -> Term) -> List<Date> {
  var ends = List<Date>(), anchor = start.day, elapsed = 0
  for days in 1..1460 {
    day = days_after(start, days)
    term = nth(ends.size)
    is_anniversary = day.day == anchor or (day.day < anchor and days_after(day, 1).day == 1)
    if is_anniversary or not term.in_months { elapsed += 1 }
    if elapsed == term.span().count {
      ends.push(days_after(day, -1))
      elapsed = 0
      if not term.in_months { anchor = day.day }
    }
  }

  ends
}

fn Sketch.exits(self) -> List<ModelExit> {
  ends = period_ends(@day(0), done => @terms[min((done + 1) / 2, 2)])
  var exits = ends.map(day => ModelExit { day, lead: @lead })
  if @early_exit is some((days, lead)) and not ends.has(@day(days)) {
    exits.push(ModelExit { day: @day(days), lead, is_early: true })
  }

  exits.sorted_by(exit => exit.day)
}

fn Sketch.is_closed(self, day: Date) -> Bool {
  day.weekday() > 5 or @holidays.any(days => @day(days) == day)
}

fn Sketch.next_open(self, from: Date, step: Int) -> Date {
  day = days_after(from, step)
  if @is_closed(day) { @next_open(day, step) } else { day }
}

fn Sketch.count_back(self, exit: ModelExit, count: Int) -> Date {
  from = days_after(exit.day, if exit.lead.before is :renewal { 1 } else { 0 })
  var day = from
  for _ in 0..count {
    day = match exit.lead.unit {
      :days => days_after(day, -9)
      :business_days => @next_open(day, -1)
      :months => days_after(day, -day.day)
    }
  }

  if exit.lead.unit is :months and days_after(from, 1).day != 1 {
    while day.day > from.day { day = days_after(day, -1) }
  }

  day
}

fn Sketch.received(self, clock: Zone, sent: Moment) -> Date {
  wall = clock.to_local(if @delay.1 is :hours { sent + 7h * @delay.0 } else { sent })
  var day = wall.date
  if @cutoff is some(hour) and wall.time.hour >= hour { day = days_after(day, 1) }
  if @rolls.0 and @is_closed(day) { day = @next_open(day, 1) }
  for _ in 1..@delay.0 {
    if @delay.1 is :days { day = days_after(day, 1) }
    if @delay.1 is :business_days { day = @next_open(day, 1) }
  }

  if @rolls.1 and @is_closed(day) { @next_open(day, 1) } else { day }
}

fn Sketch.accepts(self, exit: ModelExit, received: Date) -> Bool {
  lead = exit.lead
  received <= @count_back(exit, lead.closes)
    and not (lead.open_for is some(more) and received < @count_back(exit, lead.closes + more))
}

test "the listing has the model's exits, and its times are exact to the minute" (sketch: Sketch) {
  contract = sketch.contract()
  clock = contract.recipient.zone
  expected = sketch.exits()
  listing = listings.coming_exits(contract, clock.start_of_day(sketch.day(0)), 3)
  expect listing.size >= 3
  for at, coming in listing {
    expect coming.exit.last_day == expected[at].day
    times = coming.deadlines[0].times else continue
    var tries: List<(Moment, Bool)> = [(times.last, true), (times.last + 1m, false)]
    if times.first is some(first) { tries += [(first, true), (first - 1m, false)] }
    for (sent, is_safe) in tries {
      expect sketch.accepts(expected[at], sketch.received(clock, sent)) == is_safe
      ending = send(contract, coming.exit, contract.methods[0], sent).ending
      expect (ending == :achieved(coming.exit)) == is_safe
    }
  }
}

test "a sent notice has the model's receipt, end and fees" (
  sketch: Sketch,
  days: Days,
  minutes: u16,
) {
  contract = sketch.contract()
  from = sketch.day(days)
  sent = from.start_of_day() + 1m * minutes
  outcome = notices.assess(contract, Notice { method: contract.methods[0], sent })
  received = sketch.received(contract.recipient.zone, sent)
  expect outcome.received == received

  end = sketch.exits().first_where(exit => sketch.accepts(exit, received))?.day else {
    expect outcome.ending is :must_resend(_)
    return
  }

  expect outcome.ending is :achieved(taken) and taken.last_day == end

  var owed = List<Payment>(), begins = sketch.day(0)
  for last in period_ends(begins, _ => sketch.billing.0) {
    due = if sketch.billing.1 is :in_advance { begins } else if last < end { last } else { end }
    if begins <= end and due >= from { owed.push(Payment { due, amount: 100 }) }
    begins = days_after(last, 1)
  }

  expect notices.committed(contract, outcome.ending, from) == owed
}
