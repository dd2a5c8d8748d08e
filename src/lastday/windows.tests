import ./helpers { bound, date }

fn closes(lead: Str, last_day: Str, before: Reference = :end) -> Text {
  calendar = Calendar([:saturday, :sunday], [date("2027-12-24")])
  "{Clause { closes: bound(lead), before }.window(date(last_day), calendar).closes}"
}

expect closes("90 days", "2027-12-31") == "2027-10-02"
expect closes("90 days", "2027-12-31", :renewal) == "2027-10-03"
expect closes("0 days", "2027-12-31") == "2027-12-31"
expect closes("10 business days", "2027-12-31") == "2027-12-16"
expect closes("2027-06-01", "2027-12-31") == "2027-06-01"
expect closes("3000 years", "2027-12-31") fails dates.BeyondCalendar {}
expect Bound.read("48 hours") is none

test "months count back to the same day, or from one month's end to another" {
  expect closes("3 months", "2027-06-14") == "2027-03-14"
  expect closes("3 months", "2027-06-30") == "2027-03-31"
  expect closes("3 months", "2027-05-30") == "2027-02-28"
  expect closes("1 month", "2027-02-28") == "2027-01-31"
  expect closes("1 month", "2028-02-28") == "2028-01-28"
}

test "a window includes the days on which it opens and closes" {
  window = Window { opens: date("2027-09-02"), closes: date("2027-10-02") }
  days = ["2027-09-01", "2027-09-02", "2027-10-02", "2027-10-03"]
  expect days.map(day => window.timing(date(day).day_number()))
    == [:too_early, :in_time, :in_time, :too_late]
}
