import ./drafts {
  contract_with, early_exits, exit_on, saturday_window, term_window, thursdays_closed, weekday_post,
  weekly_renewals,
}
import ./helpers { moment }
import ./notices { break_clause, month_long_window, november_exit, office_hours, settled_by_sea }

fn offered_after(fields: [Str], sent: Str, by: Str = "email") -> Text {
  contract = contract_with(fields)
  notice = Notice { method: contract.method(by), sent: moment(sent) }
  second_chances(contract, notice, notices.assess(contract, notice)).offered
    .map(chance => "{chance.exit.last_day}")
    .join(" ")
}

test "the free exit that follows one with a fee is the soonest in reach" {
  (fee, free) = each((0, "2027-12-15"), (1, "2027-12-31"))
  another = exit_on("2027-12-15", month_long_window, fee)
  expect offered_after([early_exits([november_exit, another])], "2027-02-01 12:00Z")
    == "2027-11-30 {free}"
  expect offered_after([break_clause, saturday_window, office_hours], "2027-02-01 12:00Z")
    == "2027-11-30 2028-12-31"
}

test "no free exit is offered on or after the end that the notice achieves" {
  (last_day, offered) = each(("2028-06-30", "2027-11-30 2027-12-31"), ("2027-12-15", "2027-11-30"))
  achieved = exit_on(last_day, `{"closes": "1 month"}`)
  expect offered_after([early_exits([november_exit, achieved])], "2027-02-01 12:00Z") == offered
}

test "a free exit that a quicker method can reach is shown once, after the one with the fee" {
  closing = `"notice": {"opens": "120 days", "closes": "100 days"}`
  expect offered_after([break_clause, closing], "2027-09-21 12:00Z", "mail")
    == "2027-11-30 2027-12-31"
}

test "the search for a free exit tries 200 renewals" {
  (open_day, expected) = each(("2031-07-31", "2027-11-30 2031-10-31"), ("2031-08-07", "2027-11-30"))
  holidays = thursdays_closed("2027-01-01", "2032-01-01", but_for: [open_day])
  fields = [break_clause, saturday_window, weekday_post, weekly_renewals, holidays]
  expect offered_after(fields, "2027-02-01 12:00Z", "mail") == expected
}

test "only the exits before the settled end are offered" {
  (last_day, opens, offered) = each(
    ("2027-11-15", "120 days", ""),
    ("2027-12-15", "120 days", "2027-11-30"),
    ("2028-06-30", "120 days", "2027-11-30 2027-12-31"),
    ("2028-06-30", "90 days", "2027-11-30"),
    ("2029-06-30", "90 days", "2027-11-30 2028-12-31"),
  )
  window = term_window("\{\"opens\": \"{opens}\", \"closes\": \"90 days\"}")
  draft = settled_by_sea(last_day).but([window])
  expect offered_after(draft.fields, "2027-05-03 12:00Z") == offered
}
