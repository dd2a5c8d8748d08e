import ./helpers { date, days_after, span }

fn starts(start: Anchor, length: Str) -> Text {
  cycle = Cycle { start, length: span(length) }
  [1, 2, 3, 4].map(period => "{cycle.start_of(period).date}").join(" ")
}

test "the day of the month comes back after February" {
  expect starts(Anchor.on(date("2027-01-31")), "1 month")
    == "2027-02-28 2027-03-31 2027-04-30 2027-05-31"
  expect starts(Anchor.on(date("2028-01-30")), "1 month")
    == "2028-02-29 2028-03-30 2028-04-30 2028-05-30"
  expect starts(Anchor.on(date("2024-02-29")), "1 year")
    == "2025-02-28 2026-02-28 2027-02-28 2028-02-29"
}

test "the end of a short month can stand for the end of every month" {
  anchor = Anchor.at_month_end(date("2027-02-28")) else panic("that's a month's end")
  expect starts(anchor, "3 months") == "2027-05-31 2027-08-31 2027-11-30 2028-02-29"
  expect Anchor.at_month_end(date("2028-02-28")) is none
}

test "a period past the year 9999 is refused" {
  expect starts(
    Anchor.on(date("9999-11-01")),
    each("1 month", "30 days"),
  ) fails dates.BeyondCalendar {}
}

type Short = Int where 1 <= it <= 40

test "every date lies in the period that's found for it" (
  start: u16,
  later: i16,
  count: Short,
  in_months: Bool,
) {
  first = days_after(date("2024-01-28"), start)
  length = Span { count, unit: if in_months { :months } else { :days } }
  cycle = Cycle { start: Anchor.on(first), length }
  day = days_after(first, later)
  period = cycle.period_on(day)
  expect cycle.start_of(period).date <= day < cycle.start_of(period + 1).date
}
