// What the commands print, on generated contracts.
import ./lastday/delivery { Method }
import ./lastday/entries { Entry }
import ./lastday/helpers { date, days_after, moment, span }
import ./lastday/model
import ./lastday/sending
import ./lastday/sketches {
  Billing, Days, Letters, LongNotice, OftenNarrow, Sketch, wanted_day, with_letters,
}
import ./main { copier }

test "the times that are printed hold when they're typed back in" (sketch: Sketch, days: Days) {
  contract = Contract(sketch.entry())
  from = sketch.day(days)
  report = listing(contract, listings.coming_exits(contract, from.start_of_day(), 2))
  for block in report.split_text("\n\n").filter(each => each.contains("First safe time")) {
    lines = block.lines().filter(line => not line.starts_with("  Name this exit"))
    (heading, _) = lines[0].cut(':')
    expect lines.size == 3 + contract.methods.size
    for line in lines[3..] {
      cells = line.split_text("  ").map(cell => cell.trim()).filter(cell => not cell.is_empty())
      for (cell, outward) in [(cells[1], -1m), (cells[2], 1m)] {
        if cell is "never" | "any time" { continue }
        printed = times.read(cell[4..], contract.recipient.zone)
        for sent in [printed, printed + outward] {
          notice = Notice { method: contract.method(cells[0]), sent, wanted: date(heading[4..]) }
          judged = verdict(contract, notice, from)
          expect judged.contains("The last day is {heading}") == (sent == printed)
          expect judged.contains("TOO EARLY for {heading}") == (sent < printed)
          expect judged.contains("TOO LATE for {heading}") == (sent > printed)
        }
      }
    }
  }
}

test "a listing shows the soonest ways out, as many as were asked for" (
  drawn: OftenNarrow,
  days: Days,
) {
  sketch = drawn.sketch()
  entry = sketch.entry()
  contract = Contract(entry)
  clock = contract.recipient.zone
  now = clock.start_of_day(sketch.day(days * 2 - 200))
  ways_out = model.exits(entry).filter(exit => { model.is_in_reach(entry, clock, exit, now) })

  for count in 1..=4 {
    report = listing(contract, listings.coming_exits(contract, now, count))
    for at, exit in ways_out { expect report.contains("{exit.last_day}: ") == (at < count) }
  }
}

test "a verdict never hides the soonest way out" (drawn: OftenNarrow, days: Days, asks_for: u8?) {
  sketch = drawn.sketch()
  entry = sketch.entry()
  contract = Contract(entry)
  clock = contract.recipient.zone
  from = sketch.day(days * 2 - 200)
  sent = clock.start_of_day(from)
  exits = model.exits(entry)
  wanted = wanted_day(exits, asks_for)
  soonest = exits.first_where(exit => {
    not (wanted is some(day) and exit.last_day < day)
      and model.is_in_reach(entry, clock, exit, sent)
  }) else return

  judged = verdict(contract, Notice { method: entry.methods[0], sent, wanted }, from)
  expect judged.lines().any(line => {
    (line.starts_with("The last day is") or line.starts_with("To end it on"))
      and line.contains("{soonest.last_day}")
  })
}

test "a verdict of too early never hides the soonest way out that has no fee" (
  drawn: OftenNarrow,
  days: Days,
) {
  sketch = drawn.sketch()
  entry = sketch.entry()
  contract = Contract(entry)
  clock = contract.recipient.zone
  from = sketch.day(days - 200)
  sent = clock.start_of_day(from)
  exits = model.exits(entry)
  free = exits.filter(exit => {
    exit.fee == 0 and model.is_in_reach(entry, clock, exit, sent)
  })

  for wanted in exits.first_items(6).map(exit => exit.last_day) {
    soonest = free.first_where(exit => exit.last_day >= wanted) else continue
    judged = verdict(contract, Notice { method: entry.methods[0], sent, wanted }, from)
    if not names_day(judged, "TOO EARLY for", wanted) { continue }
    ends_by_then = exits.any(exit => {
      exit.last_day <= soonest.last_day and names_day(judged, "The last day is", exit.last_day)
    })

    expect names_day(judged, "To end it on", soonest.last_day) == not ends_by_then
  }
}

// Whether a line starts with these words, and then a weekday and this date.
fn names_day(report: Str, words: Str, day: Date) -> Bool {
  report.lines()
    .any(line => line.strip_prefix(words) is some(rest) and rest[5..].starts_with("{day}"))
}

// Each notice that names no exit and takes one with a fee, of those sent daily from `now` on.
fn costly_notices(contract: Contract, now: Moment, until: Date) -> List<(Notice, Date)> {
  var costly = List<(Notice, Date)>(), sent = now
  while contract.date_at(sent) <= until {
    for method in contract.methods {
      notice = Notice { method, sent }
      if notices.assess_alone(contract, notice).ending is :achieved(taken) and taken.fee > 0 {
        costly.push((notice, taken.last_day))
      }
    }

    sent += 24h
  }

  costly
}

test "no command shows a safe time that takes an earlier exit with a fee, without saying so" (
  sketch: Sketch,
  days: Days,
) {
  entry = sketch.entry()
  contract = Contract(entry)
  today = sketch.day(days - 100)
  now = contract.recipient.zone.start_of_day(today)
  costly =
    costly_notices(contract, now, entry.early_exits.map(each => each.last_day).max() else today)
  notice = Notice { method: entry.methods[0], sent: now }
  printed = [
    listing(contract, listings.coming_exits(contract, now, 4)),
    due([], [agendas.agenda(contract, now, 200)]),
    verdict(contract, notice, today),
  ]

  for block in printed.join("\n").split_text("\n\n").filter(each => each.contains("First safe")) {
    days_named =
      block.lines()[0].words().filter_map(word => Date.read(word.trim_chars(ends_a_date)))
    exit = contract.exit_from(days_named[days_named.size - 1]) else panic("it's an exit")
    is_costly = costly.any(((unnamed, taken)) => {
      taken < exit.last_day
        and sending.timing(contract.recipient, unnamed.method, exit.window, unnamed.sent)
          is :in_time
    })

    if is_costly { expect block.contains("\n  Name this exit in the notice") }
  }
}

const ends_a_date = ascii_set(":,")

type Nearby = Int where -20 <= it <= 0

test "due never hides money paid in advance that missing a deadline would use up" (
  sketch: Sketch,
  billing: Billing,
  has_last_day_window: Bool,
  letters: Letters,
  which: u8,
  from_closing: Nearby,
) {
  drawn = if has_last_day_window { sketch.with_last_day_window() } else { sketch }
  entry = with_letters(Entry { ..drawn.entry(), fee: billing.fee() }, letters)
  contract = Contract(entry)
  exit = model.exits(entry).get(Int(which) % 6) else return
  today = days_after(model.closing(entry, exit), from_closing)
  agenda = agendas.agenda(contract, contract.recipient.zone.start_of_day(today), 30)
  for item in agenda.due {
    used_up = item.if_missed.cheapest.map(way => {
      model.paid_in_advance(entry, way.last_day, today)
        - model.paid_in_advance(entry, item.coming.exit.last_day, today)
    }) else 0

    lines = due([], [Agenda { ..agenda, due: [item] }]).lines()
    expect lines.filter(line => line.contains("Missing it"))
      == if used_up > 0 {
        ["  Missing it also uses up {used_up.text().with_commas()} paid in advance."]
      } else {
        []
      }
  }
}

// What each command prints, if the first method is replaced by this one.
fn answers_with(entry: Entry, method: Method, today: Date) -> List<Text> {
  contract = Contract(Entry { ..entry, methods: [method] + entry.methods[1..] })
  now = today.start_of_day()
  [
    listing(contract, listings.coming_exits(contract, now, 2)),
    due([], [agendas.agenda(contract, now, 60)]),
    verdict(contract, Notice { method, sent: now }, today),
  ]
}

test "0 business days is answered as 0 days that's received on business days" (
  sketch: Sketch,
  days: Days,
) {
  entry = sketch.entry()
  method = entry.methods[0]
  same_day = Method { ..method, received_after: span("0 business days") }
  rolled = Method { ..method, received_after: span("0 days"), received_on_business_days: true }
  expect answers_with(entry, same_day, sketch.day(days))
    == answers_with(entry, rolled, sketch.day(days))
}

// Makes a holiday of every day that the list may have left out, in the years that the report
// doesn't warn of. Those are the years in which it has no date, and any that it stops before
// December of.
fn with_unwarned_years_closed(entry: Entry, report: Str) -> Contract {
  warning = report.cut_text("Warning").1 else ""
  var closed = copy entry
  for year in 2025..=2033 {
    is_entered = entry.holidays.any(day => day.year == year)
      and entry.holidays.any(day => day >= date("{year}-12-01"))
    if warning.contains("{year}") or is_entered { continue }
    closed.holidays += date("{year}-01-01").through(date("{year}-12-31"))
  }

  Contract(closed)
}

// A list that's been made longer may have fewer years to warn of.
fn without_warning(report: Str) -> Str { report.cut_text("\nWarning").0 }

test "no holiday in a year that isn't warned of could change a listing" (
  sketch: Sketch,
  long: LongNotice?,
  letters: Letters,
  days: Days,
) {
  entry = with_letters(sketch.entry_with(long), letters)
  now = sketch.day(days * 2).start_of_day()
  contract = Contract(entry)
  report = listing(contract, listings.coming_exits(contract, now, 1))
  closed = with_unwarned_years_closed(entry, report)
  expect without_warning(listing(closed, listings.coming_exits(closed, now, 1)))
    == without_warning(report)
}

test "no holiday in a year that isn't warned of could change a verdict" (
  sketch: Sketch,
  long: LongNotice?,
  letters: Letters,
  days: Days,
) {
  entry = with_letters(sketch.entry_with(long), letters)
  from = sketch.day(days * 2)
  notice = Notice { method: entry.methods[0], sent: from.start_of_day() }
  report = verdict(Contract(entry), notice, from)
  closed = with_unwarned_years_closed(entry, report)
  expect without_warning(verdict(closed, notice, from)) == without_warning(report)
}

// What `due` prints for one contract, but for the warning, which comes last.
fn due_without_warning(contract: Contract, now: Moment, within: Days) -> Text {
  due([], [Agenda { ..agendas.agenda(contract, now, within), lacking_holidays: [] }])
}

test "no holiday in a year that isn't warned of could change what's due" (
  drawn: OftenNarrow,
  long: LongNotice?,
  letters: Letters,
  days: Days,
  within: Days,
) {
  sketch = drawn.sketch()
  entry = with_letters(sketch.entry_with(long), letters)
  now = sketch.day(days * 3 - 100).start_of_day()
  contract = Contract(entry)
  closed = with_unwarned_years_closed(entry, due([], [agendas.agenda(contract, now, within)]))
  expect due_without_warning(closed, now, within) == due_without_warning(contract, now, within)
}

type FromNewYear = Int where -5 <= it <= 5

test "no holiday that isn't warned of could change an answer when a window moves into New Year" (
  sketch: Sketch,
  is_entered: [Bool; 4],
  first_ends: FromNewYear,
  asked: FromNewYear,
  within: Days,
) {
  new_year = date("2029-01-01")
  var entry = sketch.with_last_day_window().entry()
  entry.first_term = :ends(days_after(new_year, first_ends))
  entry.renews_at_month_end = false
  entry.renewals.retain(renewal => not (renewal.notice?.closes is some(:on(_))))
  for at, has_holidays in is_entered {
    if has_holidays { entry.holidays.push(date("{2027 + at}-12-25")) }
  }

  contract = Contract(entry)
  today = days_after(new_year, asked)
  now = contract.recipient.zone.start_of_day(today)
  listed = listing(contract, listings.coming_exits(contract, now, 1))
  var closed = with_unwarned_years_closed(entry, listed)
  expect without_warning(listing(closed, listings.coming_exits(closed, now, 1)))
    == without_warning(listed)

  notice = Notice { method: entry.methods[0], sent: now }
  judged = verdict(contract, notice, today)
  closed = with_unwarned_years_closed(entry, judged)
  expect without_warning(verdict(closed, notice, today)) == without_warning(judged)

  days = within % 10
  closed = with_unwarned_years_closed(entry, due([], [agendas.agenda(contract, now, days)]))
  expect due_without_warning(closed, now, days) == due_without_warning(contract, now, days)
}

test "a damaged contract is refused or answered, and never panics" (position: u16, digit: u8?) {
  var source = copy copier.bytes
  index = Int(position) % source.size
  if digit is some(number) { source[index] = '0' + number % 10 } else { _ = source.remove(index) }

  contract = Contract.from_json(source) catch _ { return }
  sent = moment("2027-09-28 12:00Z")
  _ = listing(contract, listings.coming_exits(contract, sent, 1))
  _ = due([], [agendas.agenda(contract, sent, 60)])
  _ = verdict(contract, Notice { method: contract.methods[1], sent }, contract.date_at(sent))
}
