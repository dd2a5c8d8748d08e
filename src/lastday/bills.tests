import ./drafts { contract_with, early_exit, monthly_fee, moving, renewing, term_window }
import ./helpers { date, moment }
import ./notices { Notice }

fn due(fields: [Str], from: Str, last_day: Str) -> Text {
  payments = regular_payments(contract_with(fields), date(from), date(last_day))
  payments.map(payment => "{payment.due} {payment.amount}").join(", ")
}

const monthly_310 = `"fee": {"amount": 310, "per": "1 month"}`

expect due([], "2027-01-01", "2027-12-31") == ""
expect due([monthly_310], "2028-01-01", "2027-12-31") == ""

test "billing dates don't drift, and one on the first day counts" {
  expect due([`"starts": "2027-01-31"`, monthly_310], "2027-02-28", "2027-04-29")
    == "2027-02-28 310.00, 2027-03-31 310.00"
}

test "a period that's cut short is owed in full, unless it's prorated" {
  by_the_day = `"fee": {"amount": 310, "per": "1 month", "paid": "in_arrears", "prorated": true}`
  expect due([monthly_310], "2027-02-10", "2027-03-10") == "2027-03-01 310.00"
  expect due([by_the_day], "2027-02-10", "2027-03-10") == "2027-02-28 310.00, 2027-03-10 100.00"
}

test "a yearly fee isn't charged again by each monthly renewal" {
  fields = [`"fee": {"amount": 900, "per": "1 year"}`, `"renewals": [{"length": "1 month"}]`]
  expect due(fields, "2026-06-01", "2028-06-30") == "2027-01-01 900.00, 2028-01-01 900.00"
}

test "a renewal's own fee replaces the one before" {
  renewals = `"renewals": [{"length": "1 year", "fee": {"amount": 2000.50, "per": "6 months"}}]`
  expect due([monthly_310, renewals], "2027-11-02", "2027-12-31") == "2027-12-01 310.00"
  expect due([monthly_310, renewals], "2027-11-02", "2028-12-31")
    == "2027-12-01 310.00, 2028-01-01 2000.50, 2028-07-01 2000.50"
}

// What's committed from this day on, by an email that names no exit.
fn owed_after_email(contract: Contract, sent: Str, from: Str) -> Money {
  notice = Notice { method: contract.method("email"), sent: moment("{sent} 12:00Z") }
  fees.total(committed(contract, notices.assess(contract, notice).ending, date(from)))
}

test "the committed fees run to the true end, and include an exit's own" {
  break_clause = early_exit("2027-11-30", `{"opens": "2 months", "closes": "1 month"}`, fee: 500)
  contract = contract_with([break_clause, monthly_fee])
  (sent, from, total) = each(
    ("2027-09-10", "2027-09-10", "300.00"),
    ("2027-10-10", "2027-10-10", "600.00"),
    ("2027-10-10", "2027-11-30", "500.00"),
    ("2027-10-10", "2027-12-01", "0.00"),
    ("2027-11-10", "2027-11-10", "1300.00"),
  )
  expect "{owed_after_email(contract, sent, from)}" == total
}

test "a bill that an exit cuts short is paid if it would have been due by now anyway" {
  // The first term ends on Sat 2027-07-31, and takes notice until Mon 2027-08-02.
  (renewals, total) = each(
    (`{"length": "1 month"}`, 1200),
    (`{"length": "1 month", "fee": {"amount": 5, "per": "1 year"}}`, 0),
    (`{"length": "1 day", "times": 1}`, 0),
    (`{"length": "2 days", "times": 1}`, 1200),
    (
      `{"length": "1 day", "times": 1}, {"length": "1 year", "fee": {"amount": 5, "per": "1 year"}}`,
      0,
    ),
    (
      `{"length": "2 days", "times": 1}, {"length": "1 year", "fee": {"amount": 5, "per": "1 year"}}`,
      1200,
    ),
  )
  contract = contract_with([
    `"first_term": "7 months"`,
    term_window(moving("0 days")),
    `"fee": {"amount": 1200, "per": "1 year", "paid": "in_arrears"}`,
    renewing([renewals]),
  ])
  expect owed_after_email(contract, "2027-08-02", "2027-08-02") == Money.units(total * 100)
}
