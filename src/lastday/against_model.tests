// Generated contracts, compared with a model that goes through the calendar a day at a time.
import time { Date }
import ./agendas
import ./bills
import ./chances
import ./contracts { Contract }
import ./costs { WayOut }
import ./delivery { Method }
import ./entries { Entry, SentNotice }
import ./exits { Exit }
import ./fees { Fee, Payment }
import ./helpers { days_after, moment }
import ./listings
import ./model
import ./notices { Notice }
import ./records
import ./sketches { Billing, Days, Letters, OftenNarrow, Sketch, wanted_day, with_letters }
import ./windows { Window }

// The exit as the library should give it.
fn as_exit(entry: Entry, exit: model.Exit) -> Exit {
  Exit {
    last_day: exit.last_day,
    kind: if exit.is_early { :early } else { :term_end },
    window: Window {
      opens: exit.notice.opens.map(bound => model.day_of(entry, exit, bound)),
      closes: model.closing(entry, exit),
    },
    counts_business_days: exit.notice.closes is :before(lead) and lead.unit is :business_days,
    closes_on_business_days: exit.notice.closes_on_business_days,
    fee: exit.fee,
  }
}

test "a contract has the model's exits, windows and expiry" (sketch: Sketch) {
  entry = sketch.entry()
  contract = Contract(entry)
  expect contract.expires == model.expiry(entry)

  var next = contract.exit_from(sketch.day(-40))
  for exit in model.exits(entry) {
    expect next == as_exit(entry, exit)
    next = contract.exit_after(as_exit(entry, exit))
  }

  expect (next is none) == (contract.expires is not none)
}

test "the listing has the model's exits, and its times are exact to the minute" (
  sketch: Sketch,
  days: Days,
) {
  entry = sketch.entry()
  contract = Contract(entry)
  clock = contract.recipient.zone
  now = clock.start_of_day(sketch.day(days))
  listing = listings.coming_exits(contract, now, 3).exits
  var listed = 0, in_reach = 0
  from = model.looks_from(entry, sketch.day(days))
  for exit in model.exits(entry).filter(each => each.last_day >= from) {
    if in_reach == 3 { break }
    coming = listing[listed]
    listed += 1
    expect coming.exit == as_exit(entry, exit)
    expect coming.may_count_for
      == model.may_count_for(entry, exit, sketch.day(days)).map(other => as_exit(entry, other))
    expect coming.deadlines.map(each => each.method) == entry.methods.map(each => each.name)
    for at, method in entry.methods {
      deadline = coming.deadlines[at]
      expect deadline.if_sent_now
        == model.timing(entry, exit, model.received(entry, clock, method, now))
      times = deadline.times else {
        expect not model.can_reach(entry, clock, method, exit, Moment.epoch())
        continue
      }

      expect (times.first is none) == (exit.notice.opens is none)
      var tries: List<(Moment, Bool)> = [(times.last, true), (times.last + 1m, false)]
      if times.first is some(first) { tries += [(first, true), (first - 1m, false)] }
      for (sent, is_safe) in tries {
        received = model.received(entry, clock, method, sent)
        expect (model.timing(entry, exit, received) is :in_time) == is_safe
        notice = Notice { method, sent, wanted: coming.exit.last_day }
        ending = notices.assess_alone(contract, notice).ending
        expect (ending == :achieved(coming.exit)) == is_safe
      }
    }

    if model.is_in_reach(entry, clock, exit, now) { in_reach += 1 }
  }

  // It goes beyond the years that the model follows only if those have too few in reach.
  expect (listing.size == listed) == (in_reach == 3 or model.expiry(entry) is not none)
}

test "a sent notice has the model's receipt, end and fees" (
  sketch: Sketch,
  days: Days,
  minutes: u16,
  asks_for: u8?,
  by: u8,
) {
  entry = sketch.entry()
  contract = Contract(entry)
  clock = contract.recipient.zone
  method = entry.methods[Int(by) % entry.methods.size]
  from = sketch.day(days)
  sent = from.start_of_day() + 1m * minutes
  exits = model.exits(entry)
  wanted = wanted_day(exits, asks_for)
  notice = Notice { method, sent, wanted }
  outcome = notices.assess(contract, notice)
  received = model.received(entry, clock, method, sent)
  expect outcome.received == received

  earliest = wanted else model.looks_from(entry, clock.to_local(sent).date)
  var late = List<model.Exit>(), early = List<model.Exit>(), taken: Exit? = none
  for exit in exits.filter(each => each.last_day >= earliest) {
    match model.timing(entry, exit, received) {
      :too_late => late.push(exit)
      :too_early => early.push(exit)
      :in_time => {
        taken = as_exit(entry, exit)
        break
      }
    }
  }

  expect outcome.too_late_for == late.map(exit => as_exit(entry, exit))
  expect outcome.too_early_for == early.first().map(exit => as_exit(entry, exit))

  var offered =
    (late + early.first_items(1)).filter(exit => model.is_in_reach(entry, clock, exit, sent))
  next_chance = exits.first_where(exit => {
    early.first() is some(first)
      and exit.last_day >= first.last_day
      and not (taken is some(own) and exit.last_day >= own.last_day)
      and model.is_in_reach(entry, clock, exit, sent)
  })

  if next_chance is some(shown) {
    offered.push_unique(shown)
    free = exits.first_where(exit => {
      shown.fee > 0
        and exit.fee == 0
        and exit.last_day > shown.last_day
        and not (taken is some(own) and exit.last_day >= own.last_day)
        and model.is_in_reach(entry, clock, exit, sent)
    })

    if free is some(exit) and not offered[(offered.find(shown) else 0)..].has(exit) {
      offered = offered.filter(each => each != exit) + [exit]
    }
  }

  owed = bills.committed(contract, outcome.ending, from) catch bills.NoEndInSight {} { [] }
  if taken is some(exit) {
    expect outcome.ending == :achieved(exit)
    expect owed == owed_by(entry, from, exit)
  } else if model.expiry(entry) is some(end) {
    expect outcome.ending == :expires(end)
    expect owed == owed_from(entry, from, end)
  } else if next_chance is some(exit) {
    expect outcome.ending == :must_resend(as_exit(entry, exit))
    expect owed == owed_by(entry, from, as_exit(entry, exit))
  } else {
    // Any end lies beyond the years that the model follows.
    followed = exits[exits.size - 1].last_day
    expect (outcome.ending is :no_way_out(day) and day > followed)
      or (outcome.ending is :must_resend(far) and far.last_day > followed)
    return
  }

  expect chances.second_chances(contract, notice, outcome).offered.map(chance => chance.exit)
    == offered.map(exit => as_exit(entry, exit))
}

test "a notice that can't leave on a closed day gains nothing by being sent on one" (
  sketch: Sketch,
  days: Days,
  minutes: u16,
) {
  entry = sketch.entry()
  contract = Contract(entry)
  clock = contract.recipient.zone
  method = Method { ..entry.methods[0], sent_on_business_days: true }
  for later in 0..7 {
    sent = sketch.day(days + later).start_of_day() + 1m * minutes
    day = clock.to_local(sent).date
    if not model.is_closed(entry, day) { continue }
    reopens = clock.start_of_day(model.next_open(entry, day, 1))
    expect notices.assess(contract, Notice { method, sent }).received
      == notices.assess(contract, Notice { method, sent: reopens }).received
  }
}

fn owed_from(entry: Entry, from: Date, end: Date) -> List<Payment> {
  model.payments(entry, end).filter(payment => payment.due >= from)
}

fn owed_by(entry: Entry, from: Date, exit: Exit) -> List<Payment> {
  var owed = model.still_to_pay(entry, exit.last_day, exit.window.closes, from)
  if exit.fee > 0 and from <= max(exit.last_day, exit.window.closes) {
    owed.push(Payment { due: exit.last_day, amount: exit.fee })
  }

  owed
}

test "the payments between any two days are the model's" (sketch: Sketch, from: Days, end: Days) {
  entry = sketch.entry()
  (first, last) = (sketch.day(from * 2 - 20), sketch.day(end * 5))
  expect bills.regular_payments(Contract(entry), first, last) == owed_from(entry, first, last)
}

test "a listing and a notice both stop at the model's settled end" (
  drawn: OftenNarrow,
  letters: Letters,
  days: Days,
  asks_for: u8?,
) {
  sketch = drawn.sketch()
  bare = sketch.entry()
  entry = with_letters(bare, letters)
  (contract, unsettled) = (Contract(entry), Contract(bare))
  clock = contract.recipient.zone
  today = sketch.day(days * 2 - 100)
  now = clock.start_of_day(today)
  exits = model.exits(entry)
  wanted = wanted_day(exits, asks_for)
  notice = Notice { method: entry.methods[0], sent: now, wanted }
  (outcome, alone) = (notices.assess(contract, notice), notices.assess(unsettled, notice))
  listing = listings.coming_exits(contract, now, 3)
  (end, credited) = model.settled(entry, clock, now) else {
    expect outcome == alone and listing == listings.coming_exits(unsettled, now, 3)
    return
  }

  settled = records.SettledEnd {
    exit: as_exit(entry, end),
    notice: Notice {
      method: contract.method(credited.by),
      sent: moment(credited.sent),
      wanted: credited.wanted,
    },
  }

  expect listing.settled == settled
  expect listing.exits == listings.coming_exits(unsettled, now, 3).exits
    .filter(each => each.exit.last_day < end.last_day)

  offered = chances.second_chances(contract, notice, outcome).offered
  expect offered == chances.second_chances(unsettled, notice, alone).offered
    .filter(chance => chance.exit.last_day < end.last_day)

  own = model.achieved(entry, clock, SentNotice { by: notice.method.name, sent: "{now}", wanted })
  if own is some(exit) and exit.last_day <= end.last_day {
    expect outcome == alone
    return
  }

  expect outcome.ending == :settled(settled)
  expect bills.committed(contract, outcome.ending, today) == owed_by(entry, today, settled.exit)
  expect outcome.too_late_for == alone.too_late_for.filter(exit => exit.last_day < end.last_day)
  expect (outcome.too_early_for is some(exit) and exit == alone.too_early_for)
    == (alone.too_early_for is some(early) and early.last_day < end.last_day)
}

fn way_out(last_day: Date, owed: [Payment]) -> WayOut {
  WayOut { last_day, fees: owed.sum(each => each.amount) }
}

test "what's due has the model's deadlines and costs" (
  drawn: OftenNarrow,
  letters: Letters,
  days: Days,
  within: Days,
) {
  set_time_limit(120s)
  sketch = drawn.sketch()
  bare = sketch.entry()
  expect_models_due(with_letters(bare, letters), sketch.day(days * 2 - 200), days % 23, within)
}

fn expect_models_due(entry: Entry, today: Date, hour: Int, within: Days) {
  contract = Contract(entry)
  clock = contract.recipient.zone
  now = clock.start_of_day(today) + 1h * hour
  end = model.settled(entry, clock, now)?.0
  exits =
    model.exits(entry).filter(exit => not (end is some(own) and exit.last_day >= own.last_day))
  last_times = exits.map(exit => model.last_safe_times(entry, clock, exit))
  ways = exits.map(exit => way_out(exit.last_day, owed_by(entry, today, as_exit(entry, exit))))
  anyway = if end is some(own) {
    way_out(own.last_day, owed_by(entry, today, as_exit(entry, own)))
  } else {
    model.expiry(entry).map(last_day => way_out(last_day, owed_from(entry, today, last_day)))
  }

  due = agendas.agenda(contract, now, within).due
  var seen = 0
  for at, exit in exits {
    deadline = last_times[at]
        .filter(last => last >= now and clock.to_local(last).date <= days_after(today, within))
        .min()
      else continue
    found = due[seen]
    seen += 1
    expect found.coming == listings.with_deadlines(contract, as_exit(entry, exit), now)
    expect found.deadline == deadline and found.fees == ways[at].fees

    // Every exit is weighed here, and not just those up to the first that's free.
    closings = entry.methods.map(method => model.closed_from(entry, clock, method, exit))
    var left = List<WayOut>()
    for other, way in ways {
      if last_times[other].any(last => closings.all(closed => closed <= last)) { left.push(way) }
    }

    if anyway is some(way) { left.push(way) }
    cheapest = found.if_missed.cheapest
    if anyway is none and cheapest is some(far) and far.last_day > exits[exits.size - 1].last_day {
      left.push(far)  // It lies beyond the years that the model follows.
    }

    expect cheapest == left.min_by(way => (way.fees, way.last_day))
  }

  expect due.size == seen
}

test "on the day after an exit, its window is still gone by if it's open" (
  sketch: Sketch,
  letters: Letters,
  within: Days,
) {
  set_time_limit(120s)
  bare = sketch.with_last_day_window().entry()
  contract = Contract(bare)
  clock = contract.recipient.zone
  exits = model.exits(bare)
  overrunning =
    exits.first_items(6).first_where(exit => model.closing(bare, exit) > exit.last_day) else return
  today = days_after(overrunning.last_day, 1)
  now = clock.start_of_day(today)
  expect listings.coming_exits(contract, now, 1).exits[0].exit == as_exit(bare, overrunning)
  for method in bare.methods {
    ending = notices.assess(contract, Notice { method, sent: now }).ending
    expect (if ending is :achieved(exit) { some(exit) } else { none })
      == model.achieved(bare, clock, SentNotice { by: method.name, sent: "{now}" })
        .map(exit => as_exit(bare, exit))
  }

  expect_models_due(with_letters(bare, letters), today, 0, within % 10)
}

test "no bill is taken as paid before it could have been due, however an exit is come by" (
  sketch: Sketch,
  arrears: Billing,
) {
  var entry = sketch.with_last_day_window().entry()
  entry.fee = Fee { ..arrears.fee(), paid: :in_arrears }
  contract = Contract(entry)
  for exit in model.exits(entry).first_items(6).map(each => as_exit(entry, each)) {
    notice = Notice { method: entry.methods[0], sent: exit.last_day.start_of_day() }
    settled = records.SettledEnd { exit, notice }
    for from in exit.last_day.through(days_after(max(exit.last_day, exit.window.closes), 1)) {
      owed = owed_by(entry, from, exit)
      for ending in [notices.Ending.achieved(exit), :must_resend(exit), :settled(settled)] {
        expect bills.committed(contract, ending, from) == owed
      }
    }
  }
}
