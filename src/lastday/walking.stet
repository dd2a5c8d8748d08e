// Walks a contract's exits in order of their days. One that renews forever has no last exit, so
// each is worked out when it's asked for.

part of contracts

// The first exit on or after `day`, whether or not its window has closed.
pub fn Contract.exit_from(self, day: Date) -> Exit? {
  claim if succeeds and result is some(exit) { not exit.last_day.is_before(day) }
  claim if succeeds and result is some(exit) { @has_exit_on(exit.last_day) and @offers(exit) }

  // It passes over none.
  claim every other: Date {
    if succeeds and @has_exit_on(other) and not other.is_before(day) {
      result is some(exit) and not other.is_before(exit.last_day)
    }
  }

  term_end = @term_end_from(day)
  early = @early_exits.first_where(each => not each.last_day.is_before(day)) else return term_end
  if term_end is some(first) and first.last_day < early.last_day { first } else { early }
}

fn Contract.term_end_from(self, day: Date) -> Exit? {
  claim if succeeds and result is some(exit) {
    @offers_at_term_end(exit) and not exit.last_day.is_before(day)
  }

  claim every other: Date {
    if succeeds and @renews_after(other) and not other.is_before(day) {
      result is some(exit) and not other.is_before(exit.last_day)
    }
  }

  proof terms.runs_keep_order(@runs)
  run = try @runs.get(@runs.partition_point(each => each.last_day is some(last) and last < day))
  exit = @term_exit(run, day)
  if exit.last_day == @expires { none } else { exit }
}

fn Contract.term_exit(self, run: Run, day: Date) -> Exit {
  last_day = run.term_end(day)
  Exit {
    last_day,
    kind: :term_end,
    window: run.notice.window(last_day, @recipient.calendar),
    counts_business_days: run.notice.counts_business_days(),
    closes_on_business_days: run.notice.closes_on_business_days,
  }
}

pub fn Contract.exit_after(self, exit: Exit) -> Exit? {
  @exit_from(dates.plus_days(exit.last_day, 1))
}

// The next exit whose window may close before this one's. It passes over the later terms of the
// same run, since under one clause, a later term's window closes no sooner.
internal fn Contract.exit_after_alike(self, exit: Exit) -> Exit? {
  proved require @offers(exit)

  claim if succeeds and result is some(next) {
    @offers(next) and exit.last_day.is_before(next.last_day)
  }

  claim every other: Exit {
    if succeeds
        and @offers(other)
        and not other.last_day.is_before(exit.last_day)
        and other.window.closes.is_before(exit.window.closes) {
      result is some(next) and not other.last_day.is_before(next.last_day)
    }
  }

  if exit.kind is :early { return @exit_after(exit) }

  proof terms.runs_keep_order(@runs)
  prove every other: Exit {
    if @offers_at_term_end(other)
        and not other.last_day.is_before(exit.last_day)
        and other.window.closes.is_before(exit.window.closes) {
      any run in @runs {
        exit.last_day.is_before(run.cycle.start.date)
          and not other.last_day.is_before(run.cycle.start.date)
      }
    }
  } by {
    closes_sooner_in_a_later_run(self, exit, other)
  }

  day = exit.last_day
  early = @early_exits.first_where(each => day.is_before(each.last_day))
  run = @runs.first_where(each => day.is_before(each.cycle.start.date)) else return early
  if early is some(first) and first.last_day < run.cycle.start.date { return early }
  @exit_from(run.cycle.start.date)
}

// Whether this exit and all that follow it are ends of the term that repeats forever.
internal fn Contract.only_repeats_from(self, exit: Exit) -> Bool {
  @expires is none
    and exit.last_day >= @runs[@runs.size - 1].cycle.start.date
    and not (@early_exits.last() is some(early) and early.last_day >= exit.last_day)
}

// The day from which exits still matter: today, unless an earlier one's window is still open.
pub fn Contract.looks_from(self, now: Moment) -> Date {
  claim if succeeds { @date_at(now) returns _ }

  // No exit is passed over while its window is open.
  claim every exit: Exit {
    if succeeds and @offers(exit) and not exit.is_over(@date_at(now)) {
      not exit.last_day.is_before(result)
    }
  }

  // It only looks back to one that isn't over, and never does unless a window moves.
  claim if succeeds and result != @date_at(now) {
    @has_moving_window() and any exit: Exit {
      @offers(exit) and exit.last_day == result and not exit.is_over(@date_at(now))
    }
  }

  claim if succeeds { not @date_at(now).is_before(result) }

  today = @date_at(now)
  @overrunning_exit(today.day_number())?.last_day else today
}

// The first exit that comes before the day with this number, but whose window hasn't closed by it.
internal fn Contract.overrunning_exit(self, day: Int) -> Exit? {
  claim if succeeds and result is some(exit) { @offers(exit) and exit.overruns(day) }
  claim every other: Exit {
    if succeeds and @offers(other) and other.overruns(day) {
      result is some(exit) and not other.last_day.is_before(exit.last_day)
    }
  }

  prove every other: Exit {
    if @offers(other) { other.closes_in_time(@recipient.calendar) }
  } by {
    if @offers(other) { windows_close_in_time(self, other) }
  }

  if not @has_moving_window() { return none }

  // A window never moves past a business day.
  var next = @exit_from(dates.numbered_or_first(@recipient.calendar.count_back(day, 1)))
  while next is some(exit) and exit.last_day.day_number() < day {
    invariant if next is some(ahead) { @offers(ahead) }
    invariant every other: Exit {
      if @offers(other) and other.overruns(day) {
        next is some(ahead) and not other.last_day.is_before(ahead.last_day)
      }
    }

    if exit.window.closes.day_number() >= day { return exit }
    next = @exit_after(exit)
  }

  none
}

internal fn Contract.has_moving_window(self) -> Bool {
  @runs.any(run => run.notice.closes_on_business_days)
    or @early_exits.any(exit => exit.closes_on_business_days)
}

// The soonest exit before this one that has a fee, and whose window shares a day with this one's
// from `today` on. A notice that names neither takes the earlier.
internal fn Contract.costly_overlap(self, exit: Exit, today: Date) -> Exit? {
  claim if result is some(early) { @is_costly_overlap(early, exit, today) }
  claim every other: Exit {
    if @is_costly_overlap(other, exit, today) {
      result is some(early) and not other.last_day.is_before(early.last_day)
    }
  }

  @early_exits.first_where(early => {
    early.is_paid_before(exit) and early.window.shares_a_day(exit.window, today)
  })
}

internal spec fn Contract.is_costly_overlap(self, other: Exit, exit: Exit, today: Date) -> Bool {
  @offers(other)
    and other.fee > 0
    and other.last_day.is_before(exit.last_day)
    and other.window.is_open_with(exit.window, today)
}
