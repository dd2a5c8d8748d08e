import ./drafts { contract_with, early_exits, exit_on, moving, term_window }
import ./helpers { date, moment }

const monthly = `"renewals": [{"length": "1 month"}]`
const month_end = `"renews_at_month_end": true`

fn first_exits(contract: Contract) -> List<Exit> {
  var exits = List<Exit>(), next = contract.exit_from(date("2000-01-01"))
  while exits.size < 4 and next is some(exit) {
    exits.push(exit)
    next = contract.exit_after(exit)
  }

  exits
}

fn last_days(fields: [Str]) -> Text {
  first_exits(contract_with(fields)).map(exit => "{exit.last_day}").join(" ")
}

test "terms that end with a month keep doing so" {
  expect last_days([`"starts": "2027-01-15"`, `"first_term": "2027-01-31"`, monthly])
    == "2027-01-31 2027-02-28 2027-03-31 2027-04-30"
}

test "renewals return to the 31st after a first term that ends in February" {
  first_term = each(`"first_term": "6 months"`, `"first_term": "2027-02-27"`)
  expect last_days([`"starts": "2026-08-31"`, first_term, monthly])
    == "2027-02-27 2027-03-30 2027-04-29 2027-05-30"
}

test "28 February stands for a month's end only if the contract says so" {
  starts = `"starts": "2026-02-28"`
  expect last_days([starts, monthly]) == "2027-02-27 2027-03-27 2027-04-27 2027-05-27"
  expect last_days([starts, monthly, month_end]) == "2027-02-27 2027-03-30 2027-04-29 2027-05-30"
}

test "renewals follow one another, and may run out" {
  renewals = `"renewals": [{"length": "2 weeks", "times": 1}, {"length": "1 month", "times": 2}]`
  expect last_days([renewals]) == "2027-12-31 2028-01-14 2028-02-14"
  expect contract_with([renewals]).expires == date("2028-03-14")
}

test "a renewal's notice clause carries on to later ones" {
  contract = contract_with([
    `"renewals": [{"length": "1 year", "times": 1, "notice": {"closes": "1 month"}}, {"length": "2 months"}]`,
  ])
  expect first_exits(contract).map(exit => "{exit.window.closes}")
    == ["2027-10-02", "2028-11-30", "2029-01-31", "2029-03-31"]
}

fn exits_on(days: [Str]) -> Text {
  exits = days.map(day => exit_on(day, `{"closes": "30 days"}`))
  early_exits(exits)
}

test "early exits are listed in order among the ends of terms" {
  expect last_days([exits_on(["2028-03-31", "2027-06-30"])])
    == "2027-06-30 2027-12-31 2028-03-31 2028-12-31"
  expect last_days([exits_on(["2027-06-30"]), `"renewals": []`]) == "2027-06-30"
}

test "a contract looks from the first exit whose window is still open" {
  (now, from) = each(
    ("2027-07-02", "2027-07-02"),
    ("2027-07-04", "2027-07-03"),
    ("2027-07-06", "2027-07-03"),
    ("2027-07-07", "2027-07-07"),
    ("0000-01-01", "0000-01-01"),
  )
  contract = contract_with([
    `"first_term": "1 day"`,
    `"renewals": [{"length": "1 day"}]`,
    term_window(moving("0 days")),
    `"holidays": ["2027-07-05"]`,
  ])
  expect contract.looks_from(moment("{now} 12:00Z")) == date(from)
}
