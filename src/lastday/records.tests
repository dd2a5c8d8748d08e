import json
import ./helpers { contract_with, date, moment, recording }

test "a recorded notice is on the contract's clock, unless it has an offset" {
  contract =
    contract_with([recording(["mail 2027-09-10T10:00", "email 2027-09-10T10:00Z 2028-12-31"])])
  expect contract.notices_sent == [
    Notice { method: contract.method("mail"), sent: moment("2027-09-10 14:00Z") },
    Notice {
      method: contract.method("email"),
      sent: moment("2027-09-10 10:00Z"),
      wanted: date("2028-12-31"),
    },
  ]
}

test "a recorded notice's fields are checked" {
  field = each(
    `"notices_sent": [{"by": "mail"}]`,
    `"notices_sent": [{"by": "mail", "sent": "2027-09-10T10:00", "wanted": "2027-12-31"}]`,
    `"notices_sent": [{"by": "mail", "sent": "2027-09-10T10:00", "for": "December"}]`,
  )
  expect contract_with([field]) fails json.Error { .. }
}

test "a recorded notice whose fees can't be added up is a mistake" {
  fee = `"fee": {"amount": 90000000000000000, "per": "1 month"}`
  expect contract_with([fee, recording(["mail 2027-09-10T10:00"])]) fails Mistake.bad_notice(
    0,
    "the fees are too large to add up",
  )
}
