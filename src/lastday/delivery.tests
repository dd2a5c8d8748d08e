import ./dates
import ./helpers { moment, office_in, span }

fn after(delay: Str, cutoff: Str = "") -> Method {
  Method { name: "post", received_after: span(delay), cutoff: TimeOfDay.read(cutoff) }
}

fn received(method: Method, sent: Str, zone_name: Str = "America/New_York") -> Text {
  "{dates.numbered(office_in(zone_name).receipt_day(method, minute_of(moment(sent))))}"
}

test "the day is the recipient's" {
  expect received(after("0 days"), "2027-07-02 03:59:59Z") == "2027-07-01"
  expect received(after("0 days"), "2027-07-02 04:00Z") == "2027-07-02"
  expect received(after("0 days"), "2027-07-02 10:00Z", "Pacific/Kiritimati") == "2027-07-03"
}

test "email from the cutoff on waits for the next business day" {
  email = Method { ..after("0 days", "17:00"), received_on_business_days: true }
  expect received(email, "2027-07-02 16:59-04:00") == "2027-07-02"
  expect received(email, "2027-07-02 17:00-04:00") == "2027-07-06"
}

test "mail counts days or business days from the day of posting" {
  saturday = "2027-07-03 12:00-04:00"
  mail = after("2 business days")
  expect received(after("2 days"), saturday) == "2027-07-05"
  expect received(mail, saturday) == "2027-07-07"
  expect received(Method { ..mail, sent_on_business_days: true }, saturday) == "2027-07-08"
}

test "hours are elapsed time, so a short day takes more of the clock" {
  expect received(after("24 hours"), "2027-03-13 22:59-05:00") == "2027-03-14"
  expect received(after("24 hours"), "2027-03-13 23:00-05:00") == "2027-03-15"
  expect received(after("2 hours", "17:00"), "2027-07-01 15:00-04:00") == "2027-07-02"
}

test "sending on business days moves the start of the hours, and not their end" {
  mail = Method { ..after("48 hours"), sent_on_business_days: true }
  thursday = "2027-11-18 10:00-05:00"
  expect received(mail, thursday) == "2027-11-20"
  expect received(Method { ..mail, received_on_business_days: true }, thursday) == "2027-11-22"
  expect received(mail, "2027-07-03 10:00-04:00") == "2027-07-08"
}

test "a cutoff applies to the time when the hours end" {
  mail = Method { ..after("48 hours", "17:00"), sent_on_business_days: true }
  expect received(mail, "2027-11-15 18:00-05:00") == "2027-11-18"
  expect received(mail, "2027-11-19 18:00-05:00") == "2027-11-22"
  expect received(mail, "2027-11-20 18:00-05:00") == "2027-11-24"
}

test "a business day's first minute may not be midnight" {
  // Cairo's clocks jump from 00:00 to 01:00 on Friday 2027-04-30.
  cairo = Recipient { ..office_in("Africa/Cairo"), calendar: Calendar([:thursday], []) }
  (delay, day) = each(("22 hours", "2027-04-30"), ("23 hours", "2027-05-01"))
  mail = Method { ..after(delay), sent_on_business_days: true }
  expect "{dates.numbered(cairo.receipt_day(mail, minute_of(moment("2027-04-29 12:00Z"))))}" == day
}

test "a cutoff that the clocks skip passes as they jump" {
  expect received(after("0 days", "02:30"), "2027-03-14 01:59-05:00") == "2027-03-14"
  expect received(after("0 days", "02:30"), "2027-03-14 03:00-04:00") == "2027-03-15"
}

test "a cutoff stays passed when the clocks go back" {
  expect received(after("0 days", "01:30"), "2027-11-07 01:29-04:00") == "2027-11-07"
  expect received(after("0 days", "01:30"), "2027-11-07 01:00-05:00") == "2027-11-08"
}

test "nothing is received on a day that a zone left out" {
  expect received(after("0 days"), "2011-12-30 09:59Z", "Pacific/Apia") == "2011-12-29"
  expect received(after("0 days"), "2011-12-30 10:00Z", "Pacific/Apia") == "2011-12-31"
}
