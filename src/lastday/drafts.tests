// Contracts as the tests write them: a usual one, but for the fields that a test is about.
import json
import ./contracts { Contract }
import ./entries { SentNotice }
import ./helpers { date }

// Each field is written as it is in a file, such as `"first_term": "1 year"`.
pub data Draft { fields: List<Text> }

// The same, with each of these fields in place of any before it that has its name.
pub fn Draft.but(self, fields: [Str]) -> Draft {
  var all = copy @fields
  for field in fields {
    all.retain(earlier => earlier.cut(':').0 != field.cut(':').0)
    all.push(field)
  }

  Draft { fields: all }
}

pub fn Draft.json(self) -> Text { "\{" + @fields.join(", ") + "}" }
pub fn Draft.contract(self) -> Contract { Contract.from_json(@json()) }

// A contract for 2027 that renews every year. It has no fee, and its mail counts business days.
pub const usual = Draft {
  fields: [
    `"name": "Copier"`,
    `"zone": "America/New_York"`,
    `"starts": "2027-01-01"`,
    `"first_term": "1 year"`,
    `"notice": {"opens": "120 days", "closes": "90 days"}`,
    `"renewals": [{"length": "1 year"}]`,
    `"methods": [{"name": "email", "received_after": "0 days"}, {"name": "mail", "received_after": "3 business days"}]`,
  ],
}

pub fn contract_with(fields: [Str]) -> Contract { usual.but(fields).contract() }

// The same terms at 100.00 a month, with no clause that counts business days.
pub const lease = usual.but([`"name": "Lease"`, monthly_fee, hand_or_mail])

pub const monthly_fee = `"fee": {"amount": 100, "per": "1 month"}`
pub const hand_or_mail = `"methods": [{"name": "hand", "received_after": "0 days"}, {"name": "mail", "received_after": "3 days"}]`
pub const by_hand = `"methods": [{"name": "hand", "received_after": "0 days"}]`
pub const business_day_mail = `"methods": [{"name": "mail", "received_after": "2 business days"}]`
pub const no_opening = `"notice": {"closes": "90 days"}`
pub const weekly_renewals = `"renewals": [{"length": "1 week"}]`
pub const two_years_entered = `"holidays": ["2027-12-24", "2028-12-25"]`

// A window of one day. It's a Saturday for 2027-12-31, and for each weekly term after that.
pub const saturday_window = `"notice": {"opens": "90 days", "closes": "90 days"}`

// Only a Thursday's letter arrives on a Saturday, so `thursdays_closed` decides which can be hit.
pub const weekday_post =
  `"methods": [{"name": "mail", "received_after": "2 days", "sent_on_business_days": true}]`

// The field that makes a holiday of each Thursday from `first` to `last`, but for these.
pub fn thursdays_closed(first: Str, last: Str, but_for: [Str]) -> Text {
  closed =
    date(first).through(date(last)).filter(day => day.weekday() == 4 and not but_for.has("{day}"))
  "\"holidays\": {json.encode(closed)}"
}

// A window that closes on business days.
pub fn moving(closes: Str) -> Text {
  "\{\"closes\": \"{closes}\", \"closes_on_business_days\": true}"
}

// The field that gives the first term this window.
pub fn term_window(window: Str) -> Text { "\"notice\": {window}" }

// One item for `renewing`: a year that has its own window.
pub fn year_with(window: Str, times: Int? = none) -> Text {
  limit = times.map(count => ", \"times\": {count}") else ""
  "\{\"length\": \"1 year\", \"notice\": {window}{limit}}"
}

pub fn renewing(renewals: [Str]) -> Text { "\"renewals\": [{renewals.join(", ")}]" }

// One item for `early_exits`.
pub fn exit_on(last_day: Str, window: Str, fee: Int? = none) -> Text {
  priced = fee.map(amount => ", \"fee\": {amount}") else ""
  "\{\"last_day\": \"{last_day}\", \"notice\": {window}{priced}}"
}

pub fn early_exits(exits: [Str]) -> Text { "\"early_exits\": [{exits.join(", ")}]" }

// The field for a contract that has just this early exit.
pub fn early_exit(last_day: Str, window: Str, fee: Int? = none) -> Text {
  early_exits([exit_on(last_day, window, fee)])
}

// The field that records these notices, each written as "METHOD TIME" or "METHOD TIME DATE".
pub fn recording(notices: [Str]) -> Text {
  entered = notices.map(notice => {
    words = notice.words().list()
    SentNotice { by: words[0], sent: words[1], wanted: words.get(2).map(date) }
  })

  "\"notices_sent\": {json.encode(entered)}"
}
