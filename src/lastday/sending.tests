import time { TimeOfDay }
import ./helpers { date, moment, office_in, span }

fn mail(delay: Str) -> Method {
  Method {
    name: "mail",
    received_after: span(delay),
    cutoff: TimeOfDay.read("17:00"),
    sent_on_business_days: true,
  }
}

fn times(method: Method, opens: Str?, closes: Str) -> SafeTimes? {
  safe_times(office_in("America/New_York"), method, Window {
    opens: opens.map(date),
    closes: date(closes),
  })
}

test "mail has to leave before a long weekend" {
  expect times(mail("3 business days"), "2027-06-10", "2027-07-06")
    == SafeTimes { first: moment("2027-06-04 17:00-04:00"), last: moment("2027-06-30 16:59-04:00") }
}

test "a window that's always been open has no first time" {
  email = Method { name: "email", received_after: span("0 days") }
  expect times(email, none, "2027-11-07")
    == SafeTimes { first: none, last: moment("2027-11-07 23:59-05:00") }
}

test "no time is safe if nothing arrives inside the window" {
  expect times(mail("3 business days"), "2027-07-03", "2027-07-05") is none
  expect times(mail("0 days"), "2027-07-08", "2027-07-07") is none
}

test "a time before the year 0 is refused" {
  expect times(mail("1000000 days"), none, "2027-07-06") fails BeyondCalendar {}
}
