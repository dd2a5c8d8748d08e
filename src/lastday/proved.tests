// Generated contracts, compared with a model that goes through the calendar a day at a time.
import time { Date }
import zone { Zone }
import ./entries { Entry }
import ./fees { Payment }
import ./model
import ./sketches { Days, Sketch }
import ./windows { Window }

// The exit as the library should give it.
fn as_exit(entry: Entry, exit: model.Exit) -> Exit {
  Exit {
    last_day: exit.last_day,
    kind: if exit.is_early { :early } else { :term_end },
    window: Window {
      opens: exit.notice.opens.map(bound => model.day_of(entry, exit, bound)),
      closes: model.day_of(entry, exit, exit.notice.closes),
    },
    counts_business_days: exit.notice.closes is :before(lead) and lead.unit is :business_days,
    fee: exit.fee,
  }
}

test "a contract has the model's exits, windows and expiry" (sketch: Sketch) {
  entry = sketch.entry()
  contract = Contract(entry)
  expect contract.expires == model.expiry(entry)

  var next = contract.exit_from(sketch.day(-40))
  for exit in model.exits(entry) {
    expect next == as_exit(entry, exit)
    next = contract.exit_after(as_exit(entry, exit))
  }

  expect (next is none) == (contract.expires is not none)
}

test "the listing has the model's exits, and its times are exact to the minute" (
  sketch: Sketch,
  days: Days,
) {
  entry = sketch.entry()
  contract = Contract(entry)
  clock = contract.recipient.zone
  now = clock.start_of_day(sketch.day(days))
  listing = listings.coming_exits(contract, now, 3).exits
  var listed = 0, chances = 0
  for exit in model.exits(entry).filter(each => each.last_day >= sketch.day(days)) {
    if chances == 3 { break }
    coming = listing[listed]
    listed += 1
    expect coming.exit == as_exit(entry, exit)
    expect coming.deadlines.map(each => each.method) == entry.methods.map(each => each.name)
    for at, method in entry.methods {
      deadline = coming.deadlines[at]
      expect deadline.if_sent_now
        == model.timing(entry, exit, model.received(entry, clock, method, now))
      times = deadline.times else {
        expect not model.can_reach(entry, clock, method, exit, Moment.epoch())
        continue
      }

      expect (times.first is none) == (exit.notice.opens is none)
      var tries: List<(Moment, Bool)> = [(times.last, true), (times.last + 1m, false)]
      if times.first is some(first) { tries += [(first, true), (first - 1m, false)] }
      for (sent, is_safe) in tries {
        received = model.received(entry, clock, method, sent)
        expect (model.timing(entry, exit, received) is :in_time) == is_safe
        ending = send(contract, coming.exit, method, sent).ending
        expect (ending == :achieved(coming.exit)) == is_safe
      }
    }

    if is_in_reach(entry, clock, exit, now) { chances += 1 }
  }

  // It goes beyond the years that the model follows only if those have too few in reach.
  expect (listing.size == listed) == (chances == 3 or model.expiry(entry) is not none)
}

test "a sent notice has the model's receipt, end and fees" (
  sketch: Sketch,
  days: Days,
  minutes: u16,
  asks_for: u8?,
  by: u8,
) {
  entry = sketch.entry()
  contract = Contract(entry)
  clock = contract.recipient.zone
  method = entry.methods[Int(by) % entry.methods.size]
  from = sketch.day(days)
  sent = from.start_of_day() + 1m * minutes
  exits = model.exits(entry)
  wanted = if asks_for is some(at) { exits.get(Int(at) % 6)?.last_day } else { none }
  notice = Notice { method, sent, wanted }
  outcome = notices.assess(contract, notice)
  received = model.received(entry, clock, method, sent)
  expect outcome.received == received

  earliest = wanted else clock.to_local(sent).date
  var late = List<model.Exit>(), early = List<model.Exit>(), taken: Exit? = none
  for exit in exits.filter(each => each.last_day >= earliest) {
    match model.timing(entry, exit, received) {
      :too_late => late.push(exit)
      :too_early => early.push(exit)
      :in_time => {
        taken = as_exit(entry, exit)
        break
      }
    }
  }

  expect outcome.too_late_for == late.map(exit => as_exit(entry, exit))
  expect outcome.too_early_for == early.first().map(exit => as_exit(entry, exit))

  var chances = (late + early.first_items(1)).filter(exit => is_in_reach(entry, clock, exit, sent))
  next_chance = exits.first_where(exit => {
    early.first() is some(first)
      and exit.last_day >= first.last_day
      and not (taken is some(own) and exit.last_day >= own.last_day)
      and is_in_reach(entry, clock, exit, sent)
  })

  if next_chance is some(shown) {
    chances.push_unique(shown)
    free = exits.first_where(exit => {
      shown.fee > 0
        and exit.fee == 0
        and exit.last_day > shown.last_day
        and not (taken is some(own) and exit.last_day >= own.last_day)
        and is_in_reach(entry, clock, exit, sent)
    })

    if free is some(exit) and not chances[(chances.find(shown) else 0)..].has(exit) {
      chances = chances.filter(each => each != exit) + [exit]
    }
  }

  owed = notices.committed(contract, outcome.ending, from) catch notices.NoEndInSight {} { [] }
  if taken is some(exit) {
    expect outcome.ending == :achieved(exit)
    expect owed == owed_from(entry, from, exit.last_day, exit.fee)
  } else if model.expiry(entry) is some(end) {
    expect outcome.ending == :expires(end)
    expect owed == owed_from(entry, from, end, 0)
  } else if next_chance is some(exit) {
    expect outcome.ending == :must_resend(as_exit(entry, exit))
    expect owed == owed_from(entry, from, exit.last_day, exit.fee)
  } else {
    // Any end lies beyond the years that the model follows.
    followed = exits[exits.size - 1].last_day
    expect (outcome.ending is :no_way_out(day) and day > followed)
      or (outcome.ending is :must_resend(far) and far.last_day > followed)
    return
  }

  expect notices.second_chances(contract, notice, outcome).map(chance => chance.exit)
    == chances.map(exit => as_exit(entry, exit))
}

test "a notice that can't leave on a closed day gains nothing by being sent on one" (
  sketch: Sketch,
  days: Days,
  minutes: u16,
) {
  entry = sketch.entry()
  contract = Contract(entry)
  clock = contract.recipient.zone
  method = Method { ..entry.methods[0], sent_on_business_days: true }
  for later in 0..7 {
    sent = sketch.day(days + later).start_of_day() + 1m * minutes
    day = clock.to_local(sent).date
    if not model.is_closed(entry, day) { continue }
    reopens = clock.start_of_day(model.next_open(entry, day, 1))
    expect notices.assess(contract, Notice { method, sent }).received
      == notices.assess(contract, Notice { method, sent: reopens }).received
  }
}

fn is_in_reach(entry: Entry, clock: Zone, exit: model.Exit, from: Moment) -> Bool {
  entry.methods.any(method => model.can_reach(entry, clock, method, exit, from))
}

fn owed_from(entry: Entry, from: Date, end: Date, exit_fee: fees.Money) -> List<Payment> {
  var owed = model.payments(entry, end)
  if exit_fee > 0 { owed.push(Payment { due: end, amount: exit_fee }) }
  owed.filter(payment => payment.due >= from)
}

test "the payments between any two days are the model's" (sketch: Sketch, from: Days, end: Days) {
  entry = sketch.entry()
  (first, last) = (sketch.day(from * 2 - 20), sketch.day(end * 5))
  expect Contract(entry).payments(first, last) == owed_from(entry, first, last, 0)
}
