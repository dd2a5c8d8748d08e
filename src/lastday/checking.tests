import ./drafts { contract_with, early_exit, renewing, year_with }
import ./helpers { moment }

test "an entry whose parts don't fit is refused" {
  fax = `{"name": "fax", "received_after": "1 day"}`
  expect last_days(["\"methods\": [{fax}, {fax}]"]) fails Mistake.repeated_method("fax")
  expect last_days([`"zone": "Mars"`]) fails Mistake.unknown_zone("Mars")
  expect last_days([`"first_term": "2026-12-31"`]) fails Mistake.ends_before_start
  expect last_days([
    `"renewals": [{"length": "1 year"}, {"length": "1 month"}]`,
  ]) fails Mistake.renewal_never_reached
  expect last_days([month_end]) fails Mistake.not_a_month_end(_)
  expect last_days([`"notice": {"closes": "2027-10-01"}`]) fails Mistake.dated_notice_reused
  expect last_days([
    `"notice": {"opens": "1 month", "closes": "90 days"}`,
  ]) fails Mistake.opens_after_closing(_)
  expect last_days([
    `"notice": {"closes": "0 days", "before": "renewal"}`,
  ]) fails Mistake.closes_after_exit(_)
  expect last_days([`"first_term": "9000 years"`]) fails dates.BeyondCalendar {}
}

test "a field that's misspelled or out of range is refused" {
  field = each(
    `"notice": {"open": "120 days", "closes": "90 days"}`,
    `"renewals": [{"length": "0 days"}]`,
    `"renewals": [{"length": "1 day", "times": 0}]`,
    `"methods": []`,
    `"methods": [{"name": "fax", "received_after": "1 month"}]`,
    `"methods": [{"name": "fax", "received_after": "1 day", "cutoff": "00:00"}]`,
  )
  expect last_days([field]) fails json.Error { .. }
}

test "a window with a date at either end serves one term" {
  window = each(`{"closes": "2028-10-01"}`, `{"opens": "2028-09-01", "closes": "30 days"}`)
  expect last_days([renewing([year_with(window, times: 1)])]) == "2027-12-31"
  expect last_days([renewing([year_with(window, times: 2)])]) fails Mistake.dated_notice_reused
  expect last_days([
    renewing([year_with(window, times: 1), `{"length": "1 year"}`]),
  ]) fails Mistake.dated_notice_reused
}

test "a renewal's window and an early exit's are checked too" {
  backward = `{"opens": "1 month", "closes": "90 days"}`
  afterward = `{"closes": "0 days", "before": "renewal"}`
  expect last_days([renewing([year_with(backward)])]) fails Mistake.opens_after_closing(_)
  expect last_days([renewing([year_with(afterward)])]) fails Mistake.closes_after_exit(_)
  expect last_days([early_exit("2027-06-30", backward)]) fails Mistake.opens_after_closing(_)
  expect last_days([early_exit("2027-06-30", afterward)]) fails Mistake.closes_after_exit(_)
}

test "an early exit needs a day of its own inside the contract" {
  expect last_days([exits_on(["2027-12-31"])]) fails Mistake.repeated_exit(_)
  expect last_days([exits_on(["2027-06-30", "2027-06-30"])]) fails Mistake.repeated_exit(_)
  expect last_days([
    exits_on([each("2026-12-31", "2027-12-31", "2028-01-01")]),
    `"renewals": []`,
  ]) fails Mistake.exit_outside_contract(_)
}

fn contract_in(zone_name: Str) -> Contract { contract_with([`"zone": ` + json.quote(zone_name)]) }

test "a zone that's named by a place's winter time keeps that place's summer time too" {
  (january, july) = (moment("2027-01-15 12:00Z"), moment("2027-07-15 12:00Z"))
  for name in tzdata.names() {
    place = tzdata.load(name) else panic("it's listed")
    winter = place.offset_at(january)
    summer = place.offset_at(july)

    // HST is right for Hawaii, though not for the Aleutians. The owner chose to take it.
    if summer.seconds == winter.seconds or winter.name == "HST" { continue }
    contract = contract_in(winter.name) catch Mistake(_) { continue }
    expect (winter.name, contract.recipient.zone.offset_at(july).seconds)
      == (winter.name, summer.seconds)
  }
}

test "only three of the database's zones are refused" {
  refused = tzdata.names().filter(name => {
    _ = contract_in(name) catch Mistake(_) { return true }
    false
  })

  expect refused == ["EST", "GMT", "MST"]
}
