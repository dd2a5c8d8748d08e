import ./drafts {
  business_day_mail, early_exit, hand_or_mail, no_opening, recording, saturday_window, usual,
}
import ./helpers { moment }
import ./times

const september = "2027-09-01 09:00-04:00"

fn agenda_of(fields: [Str], now: Str, within: Within) -> Agenda {
  agenda(usual.but([hand_or_mail]).but(fields).contract(), moment(now), within)
}

// Each due exit's day and deadline.
fn due(fields: [Str], now: Str = september, within: Within = 60) -> List<Text> {
  found = agenda_of(fields, now, within)
  found.due.map(exit => "{exit.coming.exit.last_day} by {times.show(exit.deadline, found.zone)}")
}

test "the horizon is the end of a day on the contract's clock" {
  by_mail: List<Text> = ["2027-12-31 by Wed 2027-09-29 23:59-04:00"]
  expect due([], september, 28) == by_mail
  expect due([], september, 27).is_empty()
  expect due([], "2027-09-01 23:59-04:00", 27).is_empty()
  expect due([], "2027-09-02 00:00-04:00", 27) == by_mail

  after_midnight = `"methods": [{"name": "fax", "received_after": "0 days", "cutoff": "00:01"}]`
  expect due([after_midnight], september, 30).is_empty()
  expect due([after_midnight], september, 31) == ["2027-12-31 by Sat 2027-10-02 00:00-04:00"]
}

test "the deadline is the earliest that's left, through the whole of its minute" {
  expect due([], "2027-09-29 23:59:59-04:00") == ["2027-12-31 by Wed 2027-09-29 23:59-04:00"]
  expect due([], "2027-09-30 00:00-04:00") == ["2027-12-31 by Sat 2027-10-02 23:59-04:00"]
  expect due([], "2027-10-02 23:59:59-04:00", 0) == ["2027-12-31 by Sat 2027-10-02 23:59-04:00"]
  expect due([], "2027-10-03 00:00-04:00").is_empty()
}

test "a deadline is found however far off its exit is" {
  early = early_exit("9000-06-30", `{"closes": "2027-09-10"}`)
  expect due([early], september, 10) == ["9000-06-30 by Tue 2027-09-07 23:59-04:00"]

  // Here it isn't the first term of its clause, either.
  renewals = `"renewals": [{"length": "1 day", "times": 3653}, {"length": "1 month", "notice": {"closes": "127 months"}}]`
  expect due([renewals], "2027-08-01 09:00-04:00", 30)
    == ["2038-03-31 by Sat 2027-08-28 23:59-04:00"]
}

test "an exit that no method can hit isn't due, and doesn't hide the next" {
  fields = [saturday_window, business_day_mail]
  expect due(fields, september, 400) == ["2028-12-31 by Thu 2028-09-28 23:59-04:00"]
}

test "only the exits before the settled end are due" {
  fields = [no_opening, recording(["hand 2027-08-01T10:00 2029-12-31"])]
  expect due(fields, september, 3650).map(line => line.first_bytes(4)).join(" ") == "2027 2028"
}

test "a settled end is noted even after its day, and a notice with no effect only if there's none" {
  fields = [recording(["hand 2027-08-16T10:00", "mail 2027-09-10T10:00"])]
  (now, is_settled, without_effect) = each(
    (september, false, 1),
    ("2027-12-31 23:59-05:00", true, 0),
    ("2028-01-01 00:00-05:00", true, 0),
  )
  found = agenda_of(fields, now, 60)
  expect (found.settled is not none, found.without_effect.size) == (is_settled, without_effect)
}

test "the one list goes by true moments, then by contract, then by the exit's day" {
  early = early_exit("2030-06-30", `{"closes": "2027-10-02"}`)
  tokyo = [
    `"zone": "Asia/Tokyo"`,
    `"methods": [{"name": "mail", "received_after": "2 days", "cutoff": "10:00"}]`,
  ]
  all = [
    agenda_of([early], september, 60),
    agenda_of([], september, 60),
    agenda_of(tokyo, september, 60),
  ]
  expect by_deadline(all).map(((at, exit)) => "{at} {exit.coming.exit.last_day}")
    == ["2 2027-12-31", "0 2027-12-31", "0 2030-06-30", "1 2027-12-31"]
}

test "only a later way out uses up more of what was paid in advance" {
  (clause, used_up) = each(
    (`"renewals": [{"length": "1 month"}]`, "310.00"),
    (`"renewals": [{"length": "2 years"}]`, "3650.00"),
    (`"renewals": [{"length": "1 month", "fee": {"amount": 9, "per": "1 day"}}]`, "0.00"),
    (early_exit("2027-11-30", `{"closes": "30 days"}`), "0.00"),
    // Each of these windows is a Saturday, so no way out is found.
    (
      `"renewals": [{"length": "1 week", "notice": {"opens": "6 days", "closes": "6 days"}}]`,
      "0.00",
    ),
  )
  fields = [
    clause,
    `"fee": {"amount": 7300, "per": "730 days", "prorated": true}`,
    business_day_mail,
  ]
  expect agenda_of(fields, september, 30).due.map(exit => "{exit.prepaid_used_up}") == [used_up]
}
