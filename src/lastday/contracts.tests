import ./drafts {
  contract_with, early_exit, early_exits, exit_on, moving, renewing, term_window, year_with,
}
import ./helpers { date, moment }

const monthly = `"renewals": [{"length": "1 month"}]`
const month_end = `"renews_at_month_end": true`

fn first_exits(contract: Contract) -> List<Exit> {
  var exits = List<Exit>(), next = contract.exit_from(date("2000-01-01"))
  while exits.size < 4 and next is some(exit) {
    exits.push(exit)
    next = contract.exit_after(exit)
  }

  exits
}

fn last_days(fields: [Str]) -> Text {
  first_exits(contract_with(fields)).map(exit => "{exit.last_day}").join(" ")
}

test "terms that end with a month keep doing so" {
  expect last_days([`"starts": "2027-01-15"`, `"first_term": "2027-01-31"`, monthly])
    == "2027-01-31 2027-02-28 2027-03-31 2027-04-30"
}

test "renewals return to the 31st after a first term that ends in February" {
  first_term = each(`"first_term": "6 months"`, `"first_term": "2027-02-27"`)
  expect last_days([`"starts": "2026-08-31"`, first_term, monthly])
    == "2027-02-27 2027-03-30 2027-04-29 2027-05-30"
}

test "28 February stands for a month's end only if the contract says so" {
  starts = `"starts": "2026-02-28"`
  expect last_days([starts, monthly]) == "2027-02-27 2027-03-27 2027-04-27 2027-05-27"
  expect last_days([starts, monthly, month_end]) == "2027-02-27 2027-03-30 2027-04-29 2027-05-30"
}

test "renewals follow one another, and may run out" {
  renewals = `"renewals": [{"length": "2 weeks", "times": 1}, {"length": "1 month", "times": 2}]`
  expect last_days([renewals]) == "2027-12-31 2028-01-14 2028-02-14"
  expect contract_with([renewals]).expires == date("2028-03-14")
}

test "a renewal's notice clause carries on to later ones" {
  contract = contract_with([
    `"renewals": [{"length": "1 year", "times": 1, "notice": {"closes": "1 month"}}, {"length": "2 months"}]`,
  ])
  expect first_exits(contract).map(exit => "{exit.window.closes}")
    == ["2027-10-02", "2028-11-30", "2029-01-31", "2029-03-31"]
}

test "an entry whose parts don't fit is refused" {
  fax = `{"name": "fax", "received_after": "1 day"}`
  expect last_days(["\"methods\": [{fax}, {fax}]"]) fails Mistake.repeated_method("fax")
  expect last_days([`"zone": "Mars"`]) fails Mistake.unknown_zone("Mars")
  expect last_days([`"first_term": "2026-12-31"`]) fails Mistake.ends_before_start
  expect last_days([
    `"renewals": [{"length": "1 year"}, {"length": "1 month"}]`,
  ]) fails Mistake.renewal_never_reached
  expect last_days([month_end]) fails Mistake.not_a_month_end(_)
  expect last_days([`"notice": {"closes": "2027-10-01"}`]) fails Mistake.dated_notice_reused
  expect last_days([
    `"notice": {"opens": "1 month", "closes": "90 days"}`,
  ]) fails Mistake.opens_after_closing(_)
  expect last_days([
    `"notice": {"closes": "0 days", "before": "renewal"}`,
  ]) fails Mistake.closes_after_exit(_)
  expect last_days([`"first_term": "9000 years"`]) fails dates.BeyondCalendar {}
}

fn contract_in(zone_name: Str) -> Contract { contract_with([`"zone": ` + json.quote(zone_name)]) }

test "a zone that's named by a place's winter time keeps that place's summer time too" {
  (january, july) = (moment("2027-01-15 12:00Z"), moment("2027-07-15 12:00Z"))
  for name in tzdata.names() {
    place = tzdata.load(name) else panic("it's listed")
    winter = place.offset_at(january)
    summer = place.offset_at(july)

    // HST is right for Hawaii, though not for the Aleutians. The owner chose to take it.
    if summer.seconds == winter.seconds or winter.name == "HST" { continue }
    contract = contract_in(winter.name) catch Mistake(_) { continue }
    expect (winter.name, contract.recipient.zone.offset_at(july).seconds)
      == (winter.name, summer.seconds)
  }
}

test "only three of the database's zones are refused" {
  refused = tzdata.names().filter(name => {
    _ = contract_in(name) catch Mistake(_) { return true }
    false
  })

  expect refused == ["EST", "GMT", "MST"]
}

test "a window with a date at either end serves one term" {
  window = each(`{"closes": "2028-10-01"}`, `{"opens": "2028-09-01", "closes": "30 days"}`)
  expect last_days([renewing([year_with(window, times: 1)])]) == "2027-12-31"
  expect last_days([renewing([year_with(window, times: 2)])]) fails Mistake.dated_notice_reused
  expect last_days([
    renewing([year_with(window, times: 1), `{"length": "1 year"}`]),
  ]) fails Mistake.dated_notice_reused
}

test "a renewal's window and an early exit's are checked too" {
  backward = `{"opens": "1 month", "closes": "90 days"}`
  afterward = `{"closes": "0 days", "before": "renewal"}`
  expect last_days([renewing([year_with(backward)])]) fails Mistake.opens_after_closing(_)
  expect last_days([renewing([year_with(afterward)])]) fails Mistake.closes_after_exit(_)
  expect last_days([early_exit("2027-06-30", backward)]) fails Mistake.opens_after_closing(_)
  expect last_days([early_exit("2027-06-30", afterward)]) fails Mistake.closes_after_exit(_)
}

test "a field that's misspelled or out of range is refused" {
  field = each(
    `"notice": {"open": "120 days", "closes": "90 days"}`,
    `"renewals": [{"length": "0 days"}]`,
    `"renewals": [{"length": "1 day", "times": 0}]`,
    `"methods": []`,
    `"methods": [{"name": "fax", "received_after": "1 month"}]`,
    `"methods": [{"name": "fax", "received_after": "1 day", "cutoff": "00:00"}]`,
  )
  expect last_days([field]) fails json.Error { .. }
}

fn exits_on(days: [Str]) -> Text {
  exits = days.map(day => exit_on(day, `{"closes": "30 days"}`))
  early_exits(exits)
}

test "early exits are listed in order among the ends of terms" {
  expect last_days([exits_on(["2028-03-31", "2027-06-30"])])
    == "2027-06-30 2027-12-31 2028-03-31 2028-12-31"
  expect last_days([exits_on(["2027-06-30"]), `"renewals": []`]) == "2027-06-30"
}

test "an early exit needs a day of its own inside the contract" {
  expect last_days([exits_on(["2027-12-31"])]) fails Mistake.repeated_exit(_)
  expect last_days([exits_on(["2027-06-30", "2027-06-30"])]) fails Mistake.repeated_exit(_)
  expect last_days([
    exits_on([each("2026-12-31", "2027-12-31", "2028-01-01")]),
    `"renewals": []`,
  ]) fails Mistake.exit_outside_contract(_)
}

test "a contract looks from the first exit whose window is still open" {
  (now, from) = each(
    ("2027-07-02", "2027-07-02"),
    ("2027-07-04", "2027-07-03"),
    ("2027-07-06", "2027-07-03"),
    ("2027-07-07", "2027-07-07"),
    ("0000-01-01", "0000-01-01"),
  )
  contract = contract_with([
    `"first_term": "1 day"`,
    `"renewals": [{"length": "1 day"}]`,
    term_window(moving("0 days")),
    `"holidays": ["2027-07-05"]`,
  ])
  expect contract.looks_from(moment("{now} 12:00Z")) == date(from)
}
