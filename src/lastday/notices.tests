import ./bills
import ./drafts {
  Draft, contract_with, early_exit, early_exits, exit_on, monthly_fee, no_opening, recording,
  saturday_window, usual, weekly_renewals,
}
import ./fees
import ./helpers { date, moment }

pub const month_long_window = `{"opens": "2 months", "closes": "1 month"}`
pub const november_exit = exit_on("2027-11-30", month_long_window, fee: 500)
pub const break_clause = early_exits([november_exit])

fn email(contract: Contract, sent: Str, wanted: Str?) -> Outcome {
  method = contract.method("email")
  assess(contract, Notice { method, sent: moment(sent), wanted: wanted.map(date) })
}

fn verdict(fields: [Str], sent: Str, wanted: Str? = none) -> Text {
  outcome = email(contract_with(fields), sent, wanted)
  var words = outcome.too_late_for.map(exit => "late {exit.last_day}")
  if outcome.too_early_for is some(exit) { words.push("early {exit.last_day}") }
  words.push(match outcome.ending {
    :achieved(exit) => "ends {exit.last_day}"
    :expires(last_day) => "expires {last_day}"
    :must_resend(exit) => "resend {exit.last_day}"
    :no_way_out(last_day) => "no way out to {last_day}"
    :settled(end) => "settled {end.exit.last_day}"
  })

  words.join(", ")
}

test "a minute decides, at each end of the window" {
  expect verdict([], "2027-09-01 23:59-04:00") == "early 2027-12-31, resend 2027-12-31"
  expect verdict([], "2027-09-02 00:00-04:00") == "ends 2027-12-31"
  expect verdict([], "2027-10-02 23:59-04:00") == "ends 2027-12-31"
  expect verdict([], "2027-10-03 00:00-04:00")
    == "late 2027-12-31, early 2028-12-31, resend 2028-12-31"
}

test "a late notice ends the next term if that window is already open" {
  expect verdict([no_opening], "2027-10-03 00:00-04:00") == "late 2027-12-31, ends 2028-12-31"
}

test "where two windows are open, a notice gets the exit that it asks for" {
  expect verdict([break_clause], "2027-10-01 12:00Z") == "ends 2027-11-30"
  expect verdict([break_clause], "2027-10-01 12:00Z", "2027-12-31") == "ends 2027-12-31"
  expect verdict([], "2027-10-01 12:00Z", "2027-12-30") fails NoSuchExit { .. }
}

test "being too early for one exit doesn't hide a later one" {
  far_off = early_exit("2031-06-30", `{"closes": "1 year"}`)
  expect verdict([break_clause], "2027-09-10 12:00Z") == "early 2027-11-30, ends 2027-12-31"
  expect verdict([far_off], "2027-02-01 12:00Z") == "early 2027-12-31, ends 2031-06-30"
}

const office_email = `{"name": "email", "received_after": "2 business days"}`
pub const office_hours = methods([office_email])

fn methods(each_method: [Str]) -> Text { "\"methods\": [{each_method.join(", ")}]" }

test "a new notice is only promised an exit that some method can hit" {
  // The window is a Saturday in 2027, and a Monday in 2028.
  expect verdict([saturday_window, office_hours], "2027-08-02 12:00Z")
    == "early 2027-12-31, resend 2028-12-31"

  with_courier = methods([office_email, `{"name": "courier", "received_after": "1 day"}`])
  expect verdict([saturday_window, with_courier], "2027-08-02 12:00Z")
    == "early 2027-12-31, resend 2027-12-31"
}

test "a new notice isn't promised an exit whose only safe times have passed" {
  by_sea = methods([office_email, `{"name": "sea", "received_after": "70 days"}`])
  expect verdict([saturday_window, by_sea], "2027-07-24 23:59:59-04:00")
    == "early 2027-12-31, resend 2027-12-31"
  expect verdict([saturday_window, by_sea], "2027-07-25 00:00-04:00")
    == "early 2027-12-31, resend 2028-12-31"
}

test "a new notice isn't promised an exit whose window opens after it closes" {
  fields = [
    `"first_term": "2 months"`,
    `"notice": {"closes": "40 days"}`,
    `"renewals": [{"length": "1 month", "notice": {"opens": "1 month", "closes": "31 days"}}]`,
  ]
  expect verdict(fields, "2027-03-01 12:00Z")
    == "late 2027-03-31, early 2027-04-30, resend 2027-05-31"
}

test "if no window can be hit, there's no end date and no total" {
  fields = [saturday_window, office_hours, weekly_renewals]
  expect verdict(fields, "2027-08-02 12:00Z") == "early 2027-12-31, no way out to 2031-10-31"

  contract = contract_with(fields)
  ending = email(contract, "2027-08-02 12:00Z", none).ending
  expect bills.committed(contract, ending, date("2027-08-02")) fails bills.NoEndInSight {}
}

test "a contract with only so many renewals runs out anyway" {
  once = `"renewals": [{"length": "1 year", "times": 1}]`
  expect verdict([once], "2027-02-01 12:00Z") == "early 2027-12-31, expires 2028-12-31"
  expect verdict([once], "2027-11-01 12:00Z") == "late 2027-12-31, expires 2028-12-31"
  expect verdict([once], "2027-10-01 12:00Z", "2028-12-31") == "expires 2028-12-31"
  expect verdict([once], "2035-01-01 12:00Z") == "expires 2028-12-31"
}

test "a notice that achieves an exit by the settled end is answered as if it were alone" {
  fields = [break_clause, recording(["email 2027-09-10T10:00"])]
  expect verdict(fields, "2027-09-20 12:00Z") == "early 2027-11-30, ends 2027-12-31"
  expect verdict(fields, "2027-10-10 12:00Z") == "ends 2027-11-30"
}

test "a notice that achieves no exit by the settled end gets it, and is only flagged before it" {
  fields = [break_clause, recording(["email 2027-09-10T10:00"])]
  expect verdict(fields, "2027-11-10 12:00Z") == "late 2027-11-30, settled 2027-12-31"
  expect verdict(fields, "2027-09-20 12:00Z", "2028-12-31") == "settled 2027-12-31"
  expect verdict(fields, "2028-09-20 12:00Z") == "settled 2027-12-31"
  expect verdict([fields[1], `"renewals": [{"length": "1 year", "times": 1}]`], "2027-11-10 12:00Z")
    == "settled 2027-12-31"
}

test "a notice that was recorded as sent later doesn't change an answer" {
  expect verdict([recording(["email 2027-09-10T10:00"])], "2027-08-10 12:00Z")
    == "early 2027-12-31, resend 2027-12-31"
}

// Only mail by sea, sent in January, is received in the window for this day.
pub fn settled_by_sea(last_day: Str) -> Draft {
  sea = `{"name": "sea", "received_after": "70 days", "received_on_business_days": true}`
  far = exit_on(last_day, `{"opens": "2027-03-01", "closes": "2027-03-31"}`, fee: 70)
  usual.but([
    early_exits([november_exit, far]),
    methods([office_email, sea]),
    recording(["sea 2027-01-04T10:00 {last_day}"]),
  ])
}

test "the fees run to the settled end, with its exit fee" {
  contract = settled_by_sea("2027-11-15").but([monthly_fee]).contract()
  ending = email(contract, "2027-10-10 12:00Z", none).ending
  expect fees.total(bills.committed(contract, ending, date("2027-10-10"))) == 170
}
