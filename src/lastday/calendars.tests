import ./helpers { date }

fn day(text: Str) -> Int { date(text).day_number() }

// 2027-07-02 is a Friday, and the Monday after it is a holiday.
fn office() -> Calendar { Calendar([:saturday, :sunday], [date("2027-07-05")]) }

test "counting skips weekends and holidays" {
  expect office().count_forward(day("2027-07-01"), 2) == day("2027-07-06")
  expect office().count_forward(day("2027-07-03"), 1) == day("2027-07-06")
  expect office().count_back(day("2027-07-07"), 2) == day("2027-07-02")
  expect office().count_back(day("2027-07-04"), 0) == day("2027-07-04")
}

test "only a closed day rolls forward" {
  expect office().roll_forward(day("2027-07-02")) == day("2027-07-02")
  expect office().roll_forward(day("2027-07-03")) == day("2027-07-06")
}

test "the weekend can be other days, before 1970 too" {
  calendar = Calendar([:friday, :saturday], [])
  expect calendar.roll_forward(day("2027-07-02")) == day("2027-07-04")
  expect calendar.roll_forward(day("1969-12-26")) == day("1969-12-28")
}

expect Weekend.of(copy Weekday.all[..]) is none
