import ./drafts {
  by_hand, contract_with, early_exit, moving, no_opening, recording, renewing, saturday_window,
  term_window, two_years_entered, year_with,
}
import ./helpers { date, moment }

fn for_listing(fields: [Str], now: Str) -> List<Int> {
  contract = contract_with(fields)
  lacking_for_listing(contract, listings.coming_exits(contract, moment(now), 1))
}

fn for_email(fields: [Str], sent: Str, wanted: Str? = none) -> List<Int> {
  contract = contract_with(fields)
  notice = Notice { method: contract.method("email"), sent: moment(sent), wanted: wanted.map(date) }
  outcome = notices.assess(contract, notice)
  lacking_for_notice(contract, notice, outcome, chances.second_chances(contract, notice, outcome))
}

const next_business_day =
  `"methods": [{"name": "email", "received_after": "0 days", "received_on_business_days": true}]`

test "holidays are only missed if a clause counts business days" {
  expect may_be_missing(contract_with([]), 2027)
  expect may_be_missing(contract_with([by_hand, `"notice": {"closes": "9 business days"}`]), 2027)
  renewals = `"renewals": [{"length": "1 year", "notice": {"opens": "90 business days", "closes": "9 days"}}]`
  expect may_be_missing(contract_with([by_hand, renewals]), 2027)
  expect not may_be_missing(contract_with([by_hand]), 2027)
}

test "a year is entered if the list has a date in it, and goes on to its December" {
  (days, entered) = each(
    (`["2027-01-01"]`, "[]"),
    (`["2027-11-30"]`, "[]"),
    (`["2027-12-01"]`, "[2027]"),
    (`["2028-01-01", "2027-01-01"]`, "[2027]"),
    (`["2029-12-25", "2026-07-03"]`, "[2026, 2029]"),
  )
  contract = contract_with([`"holidays": ` + days])
  expect "{[2026, 2027, 2028, 2029].filter(year => not may_be_missing(contract, year))}" == entered
}

test "years that an answer doesn't depend on aren't named" {
  expect for_listing([], "2027-06-01 12:00Z") == [2027]
  expect for_email([], "2027-06-01 12:00Z") == [2027]
  expect for_email([], "2027-06-01 12:00Z", "2030-12-31") == [2027, 2030]
  expect for_email([`"holidays": ["2027-12-24"]`], "2027-06-01 12:00Z").is_empty()
}

test "a holiday on New Year's Eve would move a first safe time that's on New Year's Day" {
  fields = [next_business_day, `"notice": {"opens": "364 days", "closes": "90 days"}`]
  expect for_listing(fields, "2027-06-01 12:00Z") == [2026, 2027]
}

test "a holiday could delay a notice into a window that it can never hit" {
  // Thursday's notice arrives on Friday 2027-12-31, and Friday's on Monday. The list goes on to
  // the next exit, in 2029.
  fields = [
    `"first_term": "2028-01-31"`,
    `"notice": {"opens": "29 days", "closes": "29 days"}`,
    `"methods": [{"name": "email", "received_after": "1 business day"}]`,
  ]
  expect for_listing(fields, "2027-06-01 12:00Z") == [2027, 2028, 2029]
}

test "a notice that was in time depends on the years that its window is counted back over" {
  fields = [`"first_term": "2029-01-31"`, `"notice": {"closes": "300 business days"}`]
  expect for_email(fields, "2027-06-01 12:00Z") == [2027, 2028, 2029]
}

test "a notice depends on a later window that a holiday could open for it" {
  renewals = `"renewals": [{"length": "1 year", "notice": {"opens": "400 business days", "closes": "1 month"}}]`
  expect for_email([renewals], "2027-06-18 12:00Z") == [2027, 2028]
}

test "a notice that was too late depends on the year of the window that it's shown" {
  early = early_exit("2027-01-01", `{"closes": "1 business day"}`)
  expect for_email([early], "2027-01-01 12:00Z") == [2026, 2027]
}

test "a notice depends on the years of the exits that are out of its reach" {
  // The window is a Saturday in 2027 and 2032, a Sunday in 2033, and a Monday in 2034.
  fields = [next_business_day, saturday_window]
  expect for_email(fields, "2032-08-02 12:00Z") == [2032, 2033, 2034]

  once = `"renewals": [{"length": "1 year", "times": 1}]`
  expect for_email([fields[0], fields[1], once], "2026-08-03 12:00Z") == [2026, 2027]

  // With seven renewals there's no exit after 2033, and with eight there's one in reach.
  (times, lacks) = each(("7", "[2031, 2032, 2033]"), ("8", "[2031, 2032, 2033, 2034]"))
  limited = [fields[0], fields[1], once.replace(`"times": 1`, "\"times\": {times}")]
  expect "{for_email(limited, "2031-11-03 12:00Z")}" == lacks
}

test "a notice depends on the years that are searched for an exit with no fee" {
  costly = early_exit("2027-06-30", `{"opens": "2 months", "closes": "1 month"}`, fee: 500)
  (renewals, lacks) = each(
    (`[]`, "[2027]"),
    (`[{"length": "1 year"}]`, "[2027, 2028]"),
    (`[{"length": "1 week"}]`, "[2027, 2028, 2029, 2030, 2031]"),
    (`[{"length": "1 week", "times": 60}]`, "[2027, 2028, 2029]"),
  )
  fields = [next_business_day, costly, saturday_window, `"renewals": ` + renewals]
  expect "{for_email(fields, "2027-02-01 12:00Z")}" == lacks
}

test "an answer depends on the years of the recorded notices that count" {
  fields = [
    no_opening,
    `"holidays": ["2027-12-24"]`,
    recording(["mail 2026-12-30T10:00", "mail 2030-01-02T10:00"]),
  ]
  expect for_listing(fields, "2027-06-01 12:00Z") == [2026]
  expect for_email(fields, "2027-06-01 12:00Z") == [2026]
}

test "a notice doesn't depend on the years after the settled end" {
  expect for_email([], "2027-11-01 12:00Z") == [2027, 2028]
  expect for_email([recording(["email 2027-09-10T10:00"])], "2027-11-01 12:00Z") == [2027]
}

fn for_due(fields: [Str], now: Str, within: horizons.Within) -> List<Int> {
  agendas.agenda(contract_with(fields), moment(now), within).lacking_holidays
}

const all_of_2027 = `"holidays": ["2027-12-24"]`

test "what's due depends on the years that its costs do" {
  expect for_due([all_of_2027], "2027-09-01 12:00Z", 10).is_empty()
  expect for_due([all_of_2027], "2027-09-01 12:00Z", 60) == [2028]
}

test "what's due depends on the years in which a notice sent at the horizon is on its way" {
  expect for_due([all_of_2027], "2027-12-20 12:00Z", 7).is_empty()
  expect for_due([all_of_2027], "2027-12-20 12:00Z", 8) == [2028]
}

test "what's due depends on the years that a later window is counted back over, if it may close" {
  fields = [all_of_2027, by_hand, early_exit("2029-01-31", `{"closes": "100 business days"}`)]
  expect for_due(fields, "2027-02-01 12:00Z", 60).is_empty()
  expect for_due(fields, "2027-09-01 12:00Z", 0) == [2028, 2029]
}

test "once no exit is left, what's due depends on the recorded notices alone" {
  expect for_due([`"renewals": []`], "2027-09-01 12:00Z", 60).is_empty()
  expect for_due([recording(["mail 2027-09-10T10:00"])], "2028-09-01 12:00Z", 60) == [2027]
}

const instant_email = `"methods": [{"name": "email", "received_after": "0 days"}]`

test "a window that closes on business days depends on holidays, though no method does" {
  window = term_window(moving("90 days"))
  expect for_listing([instant_email, window], "2027-06-01 12:00Z") == [2027]
  expect for_listing([instant_email, window, all_of_2027], "2027-06-01 12:00Z").is_empty()

  field = each(renewing([year_with(moving("9 days"))]), early_exit("2027-06-30", moving("9 days")))
  expect may_be_missing(contract_with([instant_email, field]), 2027)
}

test "a window that moves into the new year depends on that year" {
  // Sun 2028-12-31 moves to New Year's Day.
  fields = [instant_email, term_window(moving("0 days")), two_years_entered]
  expect for_listing(fields, "2028-06-01 12:00Z") == [2029]
  expect for_due(fields, "2027-12-01 12:00Z", 60) == [2029]
  expect for_due(fields, "2028-06-01 12:00Z", 60).is_empty()
}

test "a notice that was too late depends on the year in which the window closed" {
  // It closed on Thu 2026-12-31, and the Friday is a holiday.
  fields = [
    instant_email,
    term_window(moving("1 year")),
    `"holidays": ["2027-01-01", "2028-12-25"]`,
  ]
  expect for_email(fields, "2027-01-04 12:00Z") == [2026]
  expect for_due(fields, "2027-01-04 12:00Z", 0) == [2026]

  // By Tuesday, Monday has certainly been a business day.
  expect for_due(fields, "2027-01-05 12:00Z", 0).is_empty()
}

test "every answer depends on a holiday that would keep last year's exit open" {
  // If Fri 2027-12-31 is a holiday, the window for that day is open until Monday.
  fields = [
    instant_email,
    term_window(moving("0 days")),
    `"holidays": ["2028-12-25", "2029-12-25"]`,
  ]
  (now, lacks) = each(("2028-01-03 12:00Z", "[2027]"), ("2028-01-04 12:00Z", "[]"))
  expect "{for_listing(fields, now)}" == lacks
  expect "{for_email(fields, now)}" == lacks
  expect "{for_due(fields, now, 0)}" == lacks
}

test "a window that closed in an entered year stays closed" {
  fields = [instant_email, term_window(moving("90 days")), all_of_2027]
  expect for_due(fields, "2028-03-01 12:00Z", 60).is_empty()
  expect for_due(fields, "2028-10-03 12:00Z", 60) == [2028]
}

test "what a missed deadline costs depends on a window that a holiday would leave open" {
  // The early exit's window closes on Fri 2027-12-31, or if that's a holiday, on the Monday.
  fields = [
    instant_email,
    `"first_term": "2028-06-30"`,
    `"notice": {"closes": "181 days"}`,
    early_exit("2028-01-31", moving("2027-12-31")),
    `"holidays": ["2028-12-25", "2029-12-25"]`,
  ]
  expect for_due(fields, "2028-01-01 12:00Z", 0) == [2027]
}

test "whether an exit has to be named depends on the windows of earlier ones with a fee" {
  // If Fri 2027-12-31 is a holiday, the first of these is open on the Monday, and the second has
  // closed by the Thursday. Either way it's too late for a notice, so it isn't due.
  (window, now) = each(
    (moving("2027-12-31"), "2028-01-03 12:00Z"),
    (`{"closes": "22 business days"}`, "2027-12-30 12:00Z"),
  )
  (fee, lacks) = each((500, "[2027]"), (0, "[]"))
  fields = [
    `"methods": [{"name": "email", "received_after": "2 days"}]`,
    `"first_term": "2028-06-30"`,
    `"notice": {"closes": "5 months"}`,
    `"renewals": [{"length": "6 months"}]`,
    early_exit("2028-01-31", window, fee),
    `"holidays": ["2028-12-25"]`,
  ]
  expect "{for_due(fields, now, 30)}" == lacks
}

test "whether a notice that's sent again has to name its exit depends on earlier ones' windows" {
  // It's too early for the window that opens on Tue 2029-01-02. The early exit's closes on the
  // Friday before, unless that's a holiday like New Year's Day.
  (fee, lacks) = each((500, "[2028, 2029]"), (0, "[2029]"))
  fields = [
    instant_email,
    `"first_term": "2029-06-30"`,
    `"notice": {"opens": "179 days", "closes": "90 days"}`,
    early_exit("2029-01-31", moving("2028-12-29"), fee),
    `"holidays": ["2027-12-24", "2029-01-01"]`,
  ]
  expect "{for_email(fields, "2027-06-01 12:00Z", "2029-06-30")}" == lacks
}
