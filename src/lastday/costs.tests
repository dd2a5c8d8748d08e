import ./drafts {
  early_exit, monthly_fee, recording, saturday_window, thursdays_closed, usual, weekday_post,
  weekly_renewals,
}
import ./helpers { date, moment }

// What's left on 1 September 2027, if the exit on `last_day` is missed.
fn left(fields: [Str], last_day: Str = "2027-12-31") -> Text {
  contract = usual.but([monthly_fee]).but(fields).contract()
  now = moment("2027-09-01 09:00-04:00")
  exit = contract.exit_from(date(last_day)) else panic("no such exit")
  found = if_missed(contract, records.settled_end(contract, now), exit, contract.date_at(now))
  way = found.cheapest else return "none to {found.searched_to}"
  "{way.fees} to {way.last_day}"
}

test "the cheapest way out may be earlier or later, and the soonest wins a tie" {
  expect left([]) == "1600.00 to 2028-12-31"
  expect left([early_exit("2027-11-30", `{"closes": "30 days"}`, fee: 500)])
    == "800.00 to 2027-11-30"
  expect left([early_exit("2027-11-30", `{"closes": "30 days"}`, fee: 1300)])
    == "1600.00 to 2027-11-30"
  expect left([early_exit("2027-11-30", `{"closes": "30 days"}`, fee: 1301)])
    == "1600.00 to 2028-12-31"
  expect left([early_exit("2030-06-30", `{"closes": "2027-09-10"}`, fee: 0)], "2030-06-30")
    == "400.00 to 2027-12-31"
}

test "an exit that closes with the missed one isn't left" {
  expect left([early_exit("2027-11-30", `{"closes": "2027-10-02"}`, fee: 0)])
    == "1600.00 to 2028-12-31"
  expect left([early_exit("2027-11-30", `{"closes": "2027-10-03"}`, fee: 0)])
    == "300.00 to 2027-11-30"
}

test "an exit isn't missed until a method that can't hit it is too late as well" {
  // Mail hits Saturday's window if it's sent on Monday. Email is too early until Saturday.
  methods = `"methods": [{"name": "mail", "received_after": "5 days"}, {"name": "email", "received_after": "0 days", "received_on_business_days": true}]`
  expect left([
    saturday_window,
    methods,
    early_exit("2027-11-30", `{"closes": "2027-10-03"}`, fee: 0),
  ]) == "1600.00 to 2028-12-31"
  expect left([
    saturday_window,
    methods,
    early_exit("2027-11-30", `{"closes": "2027-10-04"}`, fee: 0),
  ]) == "300.00 to 2027-11-30"
}

test "the contract may run out, or a recorded notice end it" {
  once = `"renewals": [{"length": "6 months", "times": 1}]`
  expect left([once]) == "1000.00 to 2028-06-30"
  expect left([once, early_exit("2028-01-31", `{"closes": "30 days"}`, fee: 500)])
    == "1000.00 to 2028-01-31"

  // The settled end has its fee, and the cheaper days after it are no way out.
  settled = recording(["email 2027-08-02T10:00 2028-01-31"])
  expect left([once, early_exit("2028-01-31", `{"closes": "30 days"}`, fee: 900), settled])
    == "1400.00 to 2028-01-31"
}

// After 2027 each weekly term's window is a Saturday, and from October on only this day's letter
// arrives on one.
fn weekly_but_for(open_day: Str, more: [Str] = []) -> Text {
  holidays = thursdays_closed("2027-10-01", "2033-01-01", but_for: [open_day])
  left([saturday_window[..], weekday_post, weekly_renewals, holidays] + more)
}

test "the search for a way out tries 200 renewals, unless the contract runs out" {
  expect weekly_but_for("2031-07-31") == "5000.00 to 2031-10-31"
  expect weekly_but_for("2031-08-07") == "none to 2031-10-31"
  expect weekly_but_for("2031-08-07", [`"renewals": [{"length": "1 week", "times": 300}]`])
    == "5100.00 to 2031-11-07"
}

test "a search that gives up keeps what it found" {
  costly = early_exit("2027-11-30", `{"closes": "30 days"}`, fee: 9000)
  expect weekly_but_for("2031-07-31", [costly]) == "5000.00 to 2031-10-31"
  expect weekly_but_for("2031-08-07", [costly]) == "9300.00 to 2027-11-30"
}
