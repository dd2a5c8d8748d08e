// Lays a contract's terms out on the calendar.

import time { Date }
import ./cycles { Anchor, Cycle, Length }
import ./dates
import ./entries { Entry, Mistake }
import ./fees { Fee }
import ./spans { Span }
import ./windows { Clause }

// Terms in a row that are all alike: the first term, or those of one renewal clause.
pub data Run {
  cycle: Cycle,
  last_day: Date?,  // This is none if the run goes on forever.
  notice: Clause,
  new_fee: Fee?,  // This is in force until a later run has one.
}

// The last day of the run's first term that ends on or after `day`.
pub fn Run.term_end(self, day: Date) -> Date {
  claim if succeeds { not result.is_before(day) }

  term = max(@cycle.period_on(day), 0)
  dates.plus_days(@cycle.start_of(term + 1).date, -1)
}

// Returns the first term's run, and then one for each of the entry's renewals.
pub fn lay_out(entry: Entry) -> List<Run> {
  start = anchored(entry, Anchor.on(entry.starts))
  first = Cycle { start, length: first_length(entry.first_term, start) }
  var next: Anchor? = first.start_of(1), notice = entry.notice
  var runs: List<Run> = [
    Run { cycle: first, last_day: day_before(next), notice, new_fee: entry.fee },
  ]

  for renewal in entry.renewals {
    renews = anchored(entry, next else fail Mistake.renewal_never_reached)
    if entry.renews_at_month_end and renewal.length.unit is :months and renews.day != 31 {
      fail Mistake.not_a_month_end(renews.date)
    }

    if renewal.notice is some(own) { notice = own }
    if has_date(notice) and (renewal.notice is none or renewal.times != 1) {
      fail Mistake.dated_notice_reused
    }

    cycle = Cycle { start: renews, length: renewal.length }
    next = if renewal.times is some(times) { cycle.start_of(times) } else { none }
    runs.push(Run { cycle, last_day: day_before(next), notice, new_fee: renewal.fee })
  }

  runs
}

fn anchored(entry: Entry, anchor: Anchor) -> Anchor {
  if entry.renews_at_month_end { Anchor.at_month_end(anchor.date) else anchor } else { anchor }
}

// A term from 31 August to 27 February is six months. Counting it in days would leave every later
// renewal on the 28th.
fn first_length(term: entries.FirstTerm, start: Anchor) -> Length {
  last_day = match term {
    :lasts(length) => return length
    :ends(day) => day
  }

  if last_day < start.date { fail Mistake.ends_before_start }
  renews = dates.plus_days(last_day, 1)
  monthly = Cycle { start, length: Span { count: 1, unit: :months } }
  months = monthly.period_on(renews)
  if monthly.start_of(months).date == renews { return Span { count: months, unit: :months } }
  Span { count: time.days_between(start.date, renews), unit: :days }
}

fn day_before(anchor: Anchor?) -> Date? { dates.plus_days((try anchor).date, -1) }

fn has_date(notice: Clause) -> Bool { notice.closes is :on(_) or notice.opens is some(:on(_)) }
