import ./drafts { contract_with }
import ./helpers { date }

fn due(fields: [Str], from: Str, last_day: Str) -> Text {
  payments = contract_with(fields).payments(date(from), date(last_day))
  payments.map(payment => "{payment.due} {payment.amount}").join(", ")
}

const monthly_310 = `"fee": {"amount": 310, "per": "1 month"}`

expect due([], "2027-01-01", "2027-12-31") == ""
expect due([monthly_310], "2028-01-01", "2027-12-31") == ""

test "billing dates don't drift, and one on the first day counts" {
  expect due([`"starts": "2027-01-31"`, monthly_310], "2027-02-28", "2027-04-29")
    == "2027-02-28 310.00, 2027-03-31 310.00"
}

test "a period that's cut short is owed in full, unless it's prorated" {
  by_the_day = `"fee": {"amount": 310, "per": "1 month", "paid": "in_arrears", "prorated": true}`
  expect due([monthly_310], "2027-02-10", "2027-03-10") == "2027-03-01 310.00"
  expect due([by_the_day], "2027-02-10", "2027-03-10") == "2027-02-28 310.00, 2027-03-10 100.00"
}

test "a yearly fee isn't charged again by each monthly renewal" {
  fields = [`"fee": {"amount": 900, "per": "1 year"}`, `"renewals": [{"length": "1 month"}]`]
  expect due(fields, "2026-06-01", "2028-06-30") == "2027-01-01 900.00, 2028-01-01 900.00"
}

test "a renewal's own fee replaces the one before" {
  renewals = `"renewals": [{"length": "1 year", "fee": {"amount": 2000.50, "per": "6 months"}}]`
  expect due([monthly_310, renewals], "2027-11-02", "2027-12-31") == "2027-12-01 310.00"
  expect due([monthly_310, renewals], "2027-11-02", "2028-12-31")
    == "2027-12-01 310.00, 2028-01-01 2000.50, 2028-07-01 2000.50"
}

test "a total that doesn't fit is refused" {
  huge = Payment { due: date("2027-01-01"), amount: Money.units(Int.max_value()) }
  expect total([huge, huge]) fails TotalTooLarge {}
}
