import ./drafts {
  business_day_mail, contract_with, early_exit, early_exits, exit_on, thursdays_closed, usual,
  weekday_post, weekly_renewals,
}
import ./helpers { date, moment }

fn listed(fields: [Str], now: Str) -> List<Text> {
  coming_exits(contract_with(fields), moment(now), 2).exits.map(coming => {
    "{coming.exit.last_day} {coming.deadlines.map(deadline => deadline.if_sent_now.name).join(" ")}"
  })
}

test "an exit counts while any method can still reach it" {
  expect listed([], "2027-10-02 23:59:59-04:00")
    == ["2027-12-31 in_time too_late", "2028-12-31 too_early too_early"]
}

test "a missed exit is shown through its last day, but isn't counted" {
  later: List<Text> = ["2028-12-31 too_early too_early", "2029-12-31 too_early too_early"]
  expect listed([], "2027-12-31 23:59-05:00") == ["2027-12-31 too_late too_late"] + later
  expect listed([], "2028-01-01 00:00-05:00") == later
}

expect listed([`"renewals": []`], "2027-01-01 12:00Z").is_empty()

// The size of the list, and how far it says it looked, if each weekly term's window is a Saturday.
fn weekly(more: [Str], now: Str, count: Count = 1) -> (Int, Date?) {
  draft = usual.but([
    `"starts": "2027-01-04"`,
    `"first_term": "1 week"`,
    `"notice": {"opens": "1 day", "closes": "1 day"}`,
    weekly_renewals,
    business_day_mail,
  ])
  listing = coming_exits(draft.but(more).contract(), moment(now), count)
  (listing.exits.size, listing.searched_to)
}

test "neither the first term nor a missed exit is among the 200 that are tried" {
  expect weekly([], "2027-01-04 12:00Z") == (201, date("2030-11-10"))
  expect weekly([], "2027-01-11 12:00Z") == (200, date("2030-11-10"))
  expect weekly([], "2027-01-14 12:00Z") == (201, date("2030-11-17"))
}

test "a list's count of 200 starts again after each exit that's in reach" {
  holidays = thursdays_closed("2027-01-01", "2040-01-01", but_for: ["2030-01-03", "2033-11-03"])
  expect weekly([weekday_post, holidays], "2027-01-04 12:00Z", 2) == (357, none)
  expect weekly([weekday_post, holidays], "2027-01-04 12:00Z", 3) == (557, date("2037-09-06"))
}

test "a list doesn't give up before an early exit, or on a contract that runs out" {
  early = early_exit("2032-06-30", `{"closes": "1 month"}`)
  expect weekly([early], "2027-01-04 12:00Z") == (287, none)
  expect weekly([early], "2027-01-04 12:00Z", 2) == (487, date("2036-04-27"))

  limited = `"renewals": [{"length": "1 week", "times": 300}]`
  expect weekly([limited], "2027-01-04 12:00Z") == (300, none)
}

test "of the earlier exits that a notice may count for, the soonest with a fee is named" {
  early = [
    exit_on("2028-01-31", `{"closes": "2027-09-30"}`, fee: 1),
    exit_on("2027-11-30", `{"closes": "2027-09-30"}`, fee: 2),
    exit_on("2027-10-31", `{"closes": "2027-09-20"}`, fee: 3),
    exit_on("2027-10-15", `{"closes": "2027-09-30"}`),
    exit_on("2027-09-30", `{"closes": "2027-09-01"}`, fee: 4),
  ]
  contract = contract_with([early_exits(early)])
  exit = contract.exit_from(date("2027-12-31")) else panic("the term ends then")
  (now, named) = each(
    ("2027-08-01 00:00-04:00", some(date("2027-10-31"))),
    ("2027-09-20 23:59-04:00", some(date("2027-10-31"))),
    ("2027-09-21 00:00-04:00", some(date("2027-11-30"))),
    ("2027-10-01 00:00-04:00", none),
  )
  expect with_deadlines(contract, exit, moment(now)).may_count_for?.last_day == named
}
