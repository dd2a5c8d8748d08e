// Contracts as the tests write them: a usual one, but for the fields that a test is about.
import json
import ./contracts { Contract }
import ./entries { SentNotice }
import ./helpers { date }

// Each field is written as it is in a file, such as `"first_term": "1 year"`.
pub data Draft { fields: List<Text> }

// The same, with these fields in place of any that have their names.
pub fn Draft.but(self, fields: [Str]) -> Draft {
  kept = @fields.filter(own => not fields.any(field => field.cut(':').0 == own.cut(':').0))
  Draft { fields: kept + fields.map(field => "{field}") }
}

pub fn Draft.json(self) -> Text { "\{" + @fields.join(", ") + "}" }
pub fn Draft.contract(self) -> Contract { Contract.from_json(@json()) }

// A contract for 2027 that renews every year. It has no fee, and its mail counts business days.
pub const usual = Draft {
  fields: [
    `"name": "Copier"`,
    `"zone": "America/New_York"`,
    `"starts": "2027-01-01"`,
    `"first_term": "1 year"`,
    `"notice": {"opens": "120 days", "closes": "90 days"}`,
    `"renewals": [{"length": "1 year"}]`,
    `"methods": [{"name": "email", "received_after": "0 days"}, {"name": "mail", "received_after": "3 business days"}]`,
  ],
}

pub fn contract_with(fields: [Str]) -> Contract { usual.but(fields).contract() }

// The same terms at 100.00 a month, with no clause that counts business days.
pub const lease = usual.but([`"name": "Lease"`, monthly_fee, hand_or_mail])

pub const monthly_fee = `"fee": {"amount": 100, "per": "1 month"}`
pub const hand_or_mail = `"methods": [{"name": "hand", "received_after": "0 days"}, {"name": "mail", "received_after": "3 days"}]`

// The field that records these notices, each written as "METHOD TIME" or "METHOD TIME DATE".
pub fn recording(notices: [Str]) -> Text {
  entered = notices.map(notice => {
    words = notice.words().list()
    SentNotice { by: words[0], sent: words[1], wanted: words.get(2).map(date) }
  })

  "\"notices_sent\": {json.encode(entered)}"
}
