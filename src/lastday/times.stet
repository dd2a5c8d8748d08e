// Times as people write and read them.

pub module

import zone { Zone }

pub type BadTime = malformed(Text) | ambiguous(Text) | skipped(Text)

pub BadTime is Shown {
  fn text(self) -> Text {
    match self {
      :malformed(text) => "\"{text}\" isn't a date and time, such as 2027-10-01T16:59"
      :ambiguous(text) => "the clocks show {text} twice, so add an offset, such as -05:00"
      :skipped(text) => "the clocks skip {text}"
    }
  }
}

// Reads a time such as "2027-10-01 16:59", on the contract's clock unless it has an offset.
pub fn read(text: Str, clock: Zone) -> Moment {
  // A date alone would be read as midnight, which could make a late notice look on time.
  if not text.has(':') { fail BadTime.malformed(text) }
  written = zone.parse_iso8601(text) else fail BadTime.malformed(text)
  match written.moment_in(clock) {
    :unique(moment) => moment
    :ambiguous(..) => fail BadTime.ambiguous(text)
    :skipped(..) => fail BadTime.skipped(text)
  }
}

pub fn show(moment: Moment, clock: Zone) -> Text { clock.format("%a %F %H:%M%:z", moment) }
