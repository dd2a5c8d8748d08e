// Lengths of time as contracts write them, such as "90 days" or "3 business days".

pub module

// The calendar has 10,000 years, so no longer span could lead from one date to another.
pub type Count = Int where 0 <= it <= 3_652_425

pub table Unit  | noun: Str {
  hours         | "hour"
  days          | "day"
  business_days | "business day"
  months        | "month"
}

// Weeks are kept as days, and years as months.
pub data Span { count: Count, unit: Unit }

pub Span is Shown {
  fn text(self) -> Text { "{@count} {@unit.noun}{if @count == 1 { "" } else { "s" }}" }
}

pub Span is FromText {
  misfit = "must be a length of time, such as 90 days, 3 business days, 6 months or 1 year"

  fn read(text: Str) -> Span? {
    (digits, rest) = text.cut(' ')
    count = try Count.of(try digits.parse_digits(10))
    (factor, unit) = try unit_named((try rest).trim_suffix("s"))
    Span { count: try Count.of(count * factor), unit }
  }
}

fn unit_named(noun: Str) -> (Int, Unit)? {
  match noun {
    "week" => (7, :days)
    "year" => (12, :months)
    else => (1, try Unit.all.first_where(unit => unit.noun == noun))
  }
}
