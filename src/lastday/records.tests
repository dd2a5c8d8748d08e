import json
import ./drafts { contract_with, no_opening, recording }
import ./helpers { date, moment }

test "a recorded notice is on the contract's clock, unless it has an offset" {
  contract =
    contract_with([recording(["mail 2027-09-10T10:00", "email 2027-09-10T10:00Z 2028-12-31"])])
  expect contract.notices_sent == [
    Notice { method: contract.method("mail"), sent: moment("2027-09-10 14:00Z") },
    Notice {
      method: contract.method("email"),
      sent: moment("2027-09-10 10:00Z"),
      wanted: date("2028-12-31"),
    },
  ]
}

test "a recorded notice's fields are checked" {
  field = each(
    `"notices_sent": [{"by": "mail"}]`,
    `"notices_sent": [{"by": "mail", "sent": "2027-09-10T10:00", "wanted": "2027-12-31"}]`,
    `"notices_sent": [{"by": "mail", "sent": "2027-09-10T10:00", "for": "December"}]`,
  )
  expect contract_with([field]) fails json.Error { .. }
}

test "a recorded notice whose fees can't be added up is a mistake" {
  fee = `"fee": {"amount": 90000000000000000, "per": "1 month"}`
  expect contract_with([fee, recording(["mail 2027-09-10T10:00"])]) fails Mistake.bad_notice(
    0,
    "the fees are too large to add up",
  )
}

test "the first recorded notice that's a mistake is named, whatever is wrong with it" {
  (no_exit, no_method) = ("mail 2027-09-10T10:00 2027-12-01", "fax 2027-09-10T10:00")
  expect contract_with([recording([no_exit, no_method])]) fails Mistake.bad_notice(0, _)
  expect contract_with([recording([no_method, no_exit])]) fails Mistake.bad_notice(0, _)
}

fn settled(notices: [Str], now: Str = "2027-12-01 12:00Z") -> Text {
  contract = contract_with([no_opening, recording(notices)])
  end = settled_end(contract, moment(now)) else return "none"
  "{end.exit.last_day} by {end.notice.method.name}"
}

test "a notice counts from the moment that it's sent" {
  expect settled(["mail 2027-09-10T10:00"], "2027-09-10 09:59:59-04:00") == "none"
  expect settled(["mail 2027-09-10T10:00"], "2027-09-10 10:00-04:00") == "2027-12-31 by mail"
}

test "the earliest exit is settled, whichever notice was sent or listed first" {
  (late, in_time) = ("mail 2027-09-30T10:00", "email 2027-10-01T10:00")
  expect settled([late]) == "2028-12-31 by mail"
  expect settled([late, in_time]) == "2027-12-31 by email"
  expect settled([in_time, late]) == "2027-12-31 by email"
  expect settled(["email 2027-01-04T10:00 2029-12-31", late]) == "2028-12-31 by mail"
}

test "the settled end is credited to the first sent, and then to the first listed" {
  expect settled(["email 2027-09-10T10:01", "mail 2027-09-10T10:00"]) == "2027-12-31 by mail"
  expect settled(["email 2027-09-10T10:00", "mail 2027-09-10T10:00"]) == "2027-12-31 by email"
  expect settled(["mail 2027-09-10T10:00", "email 2027-09-10T14:00Z"]) == "2027-12-31 by mail"
}

test "a notice that has no effect settles nothing, though the contract runs out" {
  renewals = each(`"renewals": []`, `"renewals": [{"length": "1 year"}]`)
  contract = contract_with([renewals, recording(["email 2027-08-16T10:00"])])
  expect settled_end(contract, moment("2027-12-01 12:00Z")) is none
}
