// Lays a contract's terms out on the calendar.

import time { Date }
import ./cycles { Anchor, Cycle, Length }
import ./dates
import ./entries { Entry, Mistake }
import ./fees { Fee }
import ./spans { Span }
import ./windows { Clause }

// Terms in a row that are all alike: the first term, or those of one renewal clause.
pub data Run {
  cycle: Cycle,
  last_day: Date?,  // This is none if the run goes on forever.
  notice: Clause,
  new_fee: Fee?,  // This is in force until a later run has one.
}

// Whether one of the run's terms ends on this day.
pub spec fn Run.ends_term_on(self, day: Date) -> Bool {
  not (@last_day is some(last) and last.is_before(day)) and @would_end_term_on(day)
}

// The same, if the run went on forever.
spec fn Run.would_end_term_on(self, day: Date) -> Bool {
  day.is_before(dates.day_after(day))
    and any period: Int { period >= 1 and @cycle.begins(period, dates.day_after(day)) }
}

// Whether no term's window would close after that term, if it didn't move.
pub spec fn Run.has_timely_notice(self) -> Bool {
  every day: Date {
    if @ends_term_on(day) { @notice.closes_by(day) }
  }
}

// The last day of the run's first term that ends on or after `day`.
pub fn Run.term_end(self, day: Date) -> Date {
  claim if succeeds { not result.is_before(day) and @would_end_term_on(result) }
  claim if succeeds {
    every other: Date {
      if @would_end_term_on(other) and not other.is_before(day) { not other.is_before(result) }
    }
  }

  term = max(@cycle.period_on(day), 0)
  dates.plus_days(@cycle.start_of(term + 1).date, -1)
}

// Each run stops at the end of a term, and the next starts on the day after.
pub spec fn are_end_to_end(runs: [Run]) -> Bool {
  runs.size > 0
    and (every run in runs {
      if run.last_day is some(last) { run.would_end_term_on(last) }
    })
    and (every at in 1..runs.size {
      runs[at - 1].last_day is some(last)
        and runs[at].cycle.start.date.day_number() == last.day_number() + 1
    })
}

pub proof fn laid_out_end_to_end(runs: [Run], entry: Entry) {
  require are_laid_out(runs, entry)

  claim are_end_to_end(runs)
}

// A term ends inside its own run, and before every later run starts.
pub proof fn runs_keep_order(runs: [Run]) {
  require are_end_to_end(runs)

  claim every run in runs {
    every day: Date {
      if run.ends_term_on(day) { not day.is_before(run.cycle.start.date) }
    }
  }

  claim every run in runs {
    if run.last_day is some(last) {
      run.ends_term_on(last) and not last.is_before(run.cycle.start.date)
    }
  }

  claim every later in 0..runs.size {
    every earlier in 0..later { runs[earlier].stops_before(runs[later]) }
  } by {
    one_stops_before_another(runs, earlier, later)
  }
}

spec fn Run.stops_before(self, later: Run) -> Bool {
  @last_day is some(last) and last.is_before(later.cycle.start.date)
}

proof fn one_stops_before_another(runs: [Run], earlier: Int, later: Int) {
  require are_end_to_end(runs) and 0 <= earlier < later < runs.size

  claim runs[earlier].stops_before(runs[later])
  decreases later

  if earlier < later - 1 { one_stops_before_another(runs, earlier, later - 1) }
}

// Whether the run stops after this many terms.
spec fn Run.has_terms(self, count: Int) -> Bool {
  @last_day is some(last)
    and last.is_before(dates.day_after(last))
    and @cycle.begins(count, dates.day_after(last))
}

// The runs are those that the entry describes, and each starts on the day after the one before.
pub spec fn are_laid_out(runs: [Run], entry: Entry) -> Bool {
  runs.size == entry.renewals.size + 1
    and is_first_run(runs[0], entry)
    and every at in 1..runs.size {
      is_next_run(runs[at], runs[at - 1], entry, entry.renewals[at - 1])
    }
}

spec fn is_first_run(run: Run, entry: Entry) -> Bool {
  start = run.cycle.start
  start.date == entry.starts
    and start.day == anchor_day(entry, start.date, start.date.day)
    and run.has_terms(1)
    and run.notice == entry.notice
    and run.new_fee == entry.fee
    and match entry.first_term {
      :lasts(length) => run.cycle.length == length
      :ends(last_day) => run.last_day == last_day
        and (run.cycle.length.unit is :months)
          == cycles.falls_on(dates.day_after(last_day), start.day)
    }
}

spec fn is_next_run(run: Run, before: Run, entry: Entry, renewal: entries.Renewal) -> Bool {
  start = run.cycle.start
  carried = if before.cycle.length.unit is :months {
    before.cycle.start.day
  } else {
    start.date.day
  }

  before.last_day is some(last)
    and start.date.day_number() == last.day_number() + 1
    and start.day == anchor_day(entry, start.date, carried)
    and run.cycle.length == renewal.length
    and (if renewal.times is some(times) { run.has_terms(times) } else { run.last_day is none })
    and run.notice == (renewal.notice else before.notice)
    and run.new_fee == renewal.fee
}

spec fn anchor_day(entry: Entry, start: Date, otherwise: Int) -> Int {
  if entry.renews_at_month_end and cycles.falls_on(start, 31) { 31 } else { otherwise }
}

// Returns the first term's run, and then one for each of the entry's renewals.
pub fn lay_out(entry: Entry) -> List<Run> {
  claim if succeeds { are_laid_out(result, entry) }

  // If the entry says that it renews at month end, no renewal in months is anchored to another day.
  claim if succeeds and entry.renews_at_month_end {
    every run in result[1..] { run.cycle.length.unit is :days or run.cycle.start.day == 31 }
  }

  start = anchored(entry, Anchor.on(entry.starts))
  first = Cycle { start, length: first_length(entry.first_term, start) }
  var next: Anchor? = first.start_of(1), notice = entry.notice
  var runs: List<Run> = [
    Run { cycle: first, last_day: day_before(next), notice, new_fee: entry.fee },
  ]

  for done, renewal in entry.renewals {
    invariant runs.size == done + 1 and is_first_run(runs[0], entry)
    invariant every at in 1..runs.size {
      is_next_run(runs[at], runs[at - 1], entry, entry.renewals[at - 1])
    }

    invariant notice == runs[done].notice
    invariant if next is some(anchor) { runs[done].leads_to(anchor) }

    renews = anchored(entry, next else fail Mistake.renewal_never_reached)
    if entry.renews_at_month_end and renewal.length.unit is :months and renews.day != 31 {
      fail Mistake.not_a_month_end(renews.date)
    }

    if renewal.notice is some(own) { notice = own }
    if has_date(notice) and (renewal.notice is none or renewal.times != 1) {
      fail Mistake.dated_notice_reused
    }

    cycle = Cycle { start: renews, length: renewal.length }
    next = if renewal.times is some(times) { cycle.start_of(times) } else { none }
    runs.push(Run { cycle, last_day: day_before(next), notice, new_fee: renewal.fee })
  }

  runs
}

// Whether a renewal on this anchor comes straight after the run, and keeps its day of the month.
spec fn Run.leads_to(self, next: Anchor) -> Bool {
  @last_day is some(last)
    and next.date.day_number() == last.day_number() + 1
    and next.day == if @cycle.length.unit is :months { @cycle.start.day } else { next.date.day }
}

fn anchored(entry: Entry, anchor: Anchor) -> Anchor {
  if entry.renews_at_month_end { Anchor.at_month_end(anchor.date) else anchor } else { anchor }
}

// A term from 31 August to 27 February is six months. Counting it in days would leave every later
// renewal on the 28th.
fn first_length(term: entries.FirstTerm, start: Anchor) -> Length {
  last_day = match term {
    :lasts(length) => return length
    :ends(day) => day
  }

  if last_day < start.date { fail Mistake.ends_before_start }
  renews = dates.plus_days(last_day, 1)
  monthly = Cycle { start, length: Span { count: 1, unit: :months } }
  months = monthly.period_on(renews)
  if monthly.start_of(months).date == renews { return Span { count: months, unit: :months } }
  Span { count: time.days_between(start.date, renews), unit: :days }
}

fn day_before(anchor: Anchor?) -> Date? { dates.plus_days((try anchor).date, -1) }

fn has_date(notice: Clause) -> Bool { notice.closes is :on(_) or notice.opens is some(:on(_)) }

// Whether the entry starts on this day of the month, or stands for it, and has only whole months.
pub spec fn is_monthly_from(entry: Entry, day: Int) -> Bool {
  starts_right = if entry.renews_at_month_end {
    day == 31 and cycles.falls_on(entry.starts, 31)
  } else {
    day == entry.starts.day
  }

  starts_right
    and entry.renewals.all(renewal => renewal.length.unit is :months)
    and match entry.first_term {
      :lasts(length) => length.unit is :months
      :ends(last_day) => cycles.falls_on(dates.day_after(last_day), day)
    }
}

// No February loses that day, though a renewal clause may begin in one.
pub proof fn anchor_survives(runs: [Run], entry: Entry, day: Int, at: Int) {
  require are_laid_out(runs, entry) and is_monthly_from(entry, day) and 0 <= at < runs.size

  claim runs[at].cycle.length.unit is :months and runs[at].cycle.start.day == day
  decreases at

  if at > 0 { anchor_survives(runs, entry, day, at - 1) }
}
