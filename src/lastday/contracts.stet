// A contract whose entry has been checked, and what holds of every one.

pub module

part checking, walking, contract_proofs

import json
import time { Date }
import tzdata
import ./calendars { Calendar }
import ./cycles
import ./dates
import ./delivery { Recipient }
import ./entries { Entry, Methods, Mistake }
import ./exits { Exit }
import ./holidays
import ./notices { Notice }
import ./records
import ./terms { Run }
import ./windows { Clause }

pub type Contract {
  pub readonly name: Text,
  pub readonly recipient: Recipient,
  pub readonly methods: Methods,
  // The day on which it ends with no notice, if it only renews so many times.
  pub readonly expires: Date?,
  pub readonly notices_sent: List<Notice>,
  internal readonly holiday_years: Set<Int>?,  // This is none if no clause depends on holidays.
  internal readonly runs: List<Run>,
  internal readonly early_exits: List<Exit>,
}
  claim terms.are_end_to_end(@runs) and @expires == @runs[@runs.size - 1].last_day
  claim every exit in @early_exits { exit.kind is :early and not @renews_after(exit.last_day) }
  claim every run in @runs { run.has_timely_notice() }
  claim every exit in @early_exits { exit.closes_in_time(@recipient.calendar) }
  claim if @expires is some(end) {
    every exit in @early_exits { exit.last_day.is_before(end) }
  }
  claim every later in 0..@early_exits.size {
    every earlier in 0..later {
      @early_exits[earlier].last_day.is_before(@early_exits[later].last_day)
    }
  }

// Whether a term ends on this day, and the contract would renew.
internal spec fn Contract.renews_after(self, day: Date) -> Bool {
  @expires != day and any run in @runs { run.ends_term_on(day) }
}

// Whether the contract can be ended by notice with this as its last day.
internal spec fn Contract.has_exit_on(self, day: Date) -> Bool {
  @renews_after(day) or any exit in @early_exits { exit.last_day == day }
}

// Whether this is one of the contract's exits, with its own window and fee.
internal spec fn Contract.offers(self, exit: Exit) -> Bool {
  // No two exits share a day, so a walk that goes from day to day passes over none.
  claim every other: Exit {
    if result
        and other.last_day == exit.last_day
        and (@early_exits.has(other) or @offers_at_term_end(other)) {
      other == exit
    }
  }

  proof terms.runs_keep_order(@runs)

  @early_exits.has(exit) or @offers_at_term_end(exit)
}

spec fn Contract.offers_at_term_end(self, exit: Exit) -> Bool {
  @expires != exit.last_day and any run in @runs { exit.ends_term_of(run, @recipient.calendar) }
}

// Whether its terms are those of this entry, and it has an early exit for each of the entry's and
// no more.
internal spec fn Contract.is_made_from(self, entry: Entry) -> Bool {
  terms.are_laid_out(@runs, entry)
    and (every early in entry.early_exits {
      any exit in @early_exits { exit.is_made_from(early) }
    })
    and (every exit in @early_exits {
      any early in entry.early_exits { exit.is_made_from(early) }
    })
}

pub data UnknownMethod { name: Text, known: List<Text> }

pub UnknownMethod is Shown {
  fn text(self) -> Text {
    "the contract has no method \"{@name}\", only {@known.join(", ")}"
  }
}

pub fn Contract.method(self, name: Str) -> delivery.Method {
  @methods.first_where(method => method.name == name)
    else fail UnknownMethod { name, known: @methods.map(method => method.name) }
}

// The date in the contract's own zone.
pub fn Contract.date_at(self, moment: Moment) -> Date {
  wall_seconds = moment.seconds() + @recipient.zone.offset_at(moment).seconds
  dates.numbered(wall_seconds.floor_div(86_400))
}

// For each method, the number of the day on which a notice that's sent then counts as received.
internal fn Contract.receipt_days(self, sent: Moment) -> List<Int> {
  @methods.map(method => @recipient.receipt_day(method, delivery.minute_of(sent)))
}
