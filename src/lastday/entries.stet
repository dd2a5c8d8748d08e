// A contract as someone enters it. `contracts.Contract.new` checks that its parts fit together.

pub module

import json { Json }
import time { Date }
import ./calendars { Weekend }
import ./cycles { Length }
import ./delivery { Method }
import ./fees { Fee }
import ./spans { Span }
import ./windows { Clause }

pub data Entry {
  name: Text,
  zone: Text,  // The IANA name of the zone whose clock the clauses go by.
  starts: Date,
  first_term: FirstTerm,
  notice: Clause,
  fee: Fee? = none,
  renewals: List<Renewal>,
  // Whether a renewal on a date such as 30 April stands for the last day of every month.
  renews_at_month_end: Bool = false,
  early_exits: List<EarlyExit> = [],
  methods: Methods,
  weekend: Weekend = [:saturday, :sunday],
  holidays: List<Date> = [],
  notices_sent: List<SentNotice> = [],
}

pub Entry is Json

internal fn Entry.depends_on_holidays(self) -> Bool {
  @methods.any(method => method.counts_business_days())
    or @notice.depends_on_holidays()
    or @renewals.any(renewal => renewal.notice is some(own) and own.depends_on_holidays())
    or @early_exits.any(early => early.notice.depends_on_holidays())
}

pub type Methods = List<Method> where it.size > 0, "must have a way to send notice"
pub type Times = spans.Count where it > 0, "must be 1 or more"

pub data Renewal {
  length: Length,
  times: Times? = none,    // Without this, it repeats forever.
  notice: Clause? = none,  // Without this, the term before's carries on.
  fee: Fee? = none,        // Likewise, and on the same billing dates.
}

// A break clause. Its fee falls due on `last_day`.
pub data EarlyExit { last_day: Date, notice: Clause, fee: fees.Price = 0 }

// A notice that's on record. `sent` is on the contract's clock, unless it has an offset.
pub data SentNotice { by: Text, sent: Text, wanted: Date? = none }

pub SentNotice is Json { wanted as "for" }

pub type FirstTerm = lasts(Length) | ends(Date)

pub FirstTerm is Shown {
  fn text(self) -> Text {
    match self {
      :lasts(length) => "{length}"
      :ends(last_day) => "{last_day}"
    }
  }
}

pub FirstTerm is FromText {
  misfit = "must be the term's last day, or one or more days, weeks, months or years"

  fn read(text: Str) -> FirstTerm? {
    if Date.read(text) is some(last_day) { return :ends(last_day) }
    :lasts(try Length.of(try Span.read(text)))
  }
}

// The ways in which an entry's parts can fail to fit together.
pub type Mistake =
  | unknown_zone(Text)
  | no_summer_time(Text)
  | repeated_method(Text)
  | ends_before_start
  | renewal_never_reached
  | not_a_month_end(Date)
  | dated_notice_reused
  | opens_after_closing(last_day: Date)
  | closes_after_exit(last_day: Date)
  | exit_outside_contract(last_day: Date)
  | repeated_exit(last_day: Date)
  | bad_notice(at: Size, reason: Text)

pub Mistake is Shown {
  fn text(self) -> Text {
    match self {
      :unknown_zone(name) => "\"{name}\" isn't a time zone, such as America/New_York"
      :no_summer_time(name) =>
        "\"{name}\" has no summer time, so name a place, such as America/New_York, or UTC"
      :repeated_method(name) => "two methods are named \"{name}\""
      :ends_before_start => "the first term ends before it starts"
      :renewal_never_reached => "every renewal but the last needs \"times\""
      :not_a_month_end(day) => "it's meant to renew at month end, but renews on {day}"
      :dated_notice_reused => "a notice window with a fixed date can only be for one term"
      :opens_after_closing(last_day) => "the window for {last_day} opens after it closes"
      :closes_after_exit(last_day) => "the window for {last_day} closes after that day"
      :exit_outside_contract(last_day) => "the early exit on {last_day} is outside the contract"
      :repeated_exit(last_day) => "the early exit on {last_day} falls on another exit"
      :bad_notice(at, reason) => "\"notices_sent[{at}]\": {reason}"
    }
  }
}
