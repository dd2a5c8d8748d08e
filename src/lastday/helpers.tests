// Short ways to write the tests' values.
import json
import time { Date }
import tzdata
import zone
import ./calendars { Calendar }
import ./contracts { Contract }
import ./delivery { Recipient }
import ./entries { SentNotice }
import ./spans { Span }
import ./windows { Bound }

pub fn date(text: Str) -> Date { Date.read(text) else panic("not a date") }
pub fn span(text: Str) -> Span { Span.read(text) else panic("not a span") }

pub fn days_after(start: Date, days: Int) -> Date {
  start.plus_days(days) else panic("off the calendar")
}

pub fn bound(text: Str) -> Bound { Bound.read(text) else panic("not a bound") }

// Takes a time such as "2027-07-01 16:59-04:00".
pub fn moment(text: Str) -> Moment {
  zone.parse_iso8601(text)?.moment() else panic("not a time with an offset")
}

// Closed at weekends and on Monday 2027-07-05.
pub fn office_in(zone_name: Str) -> Recipient {
  Recipient {
    zone: tzdata.load(zone_name) else panic("not a zone"),
    calendar: Calendar([:saturday, :sunday], [date("2027-07-05")]),
  }
}

const usual_fields: List<(Text, Text)> = [
  ("name", `"Copier"`),
  ("zone", `"America/New_York"`),
  ("starts", `"2027-01-01"`),
  ("first_term", `"1 year"`),
  ("notice", `{"opens": "120 days", "closes": "90 days"}`),
  ("renewals", `[{"length": "1 year"}]`),
  (
    "methods",
    `[{"name": "email", "received_after": "0 days"}, {"name": "mail", "received_after": "3 business days"}]`,
  ),
]

// The JSON of a contract for 2027 that renews every year, but for the fields that are given.
pub fn json_with(fields: [Str]) -> Text {
  var all: List<Text> = fields.map(field => "{field}")
  for (name, value) in usual_fields {
    key = json.quote(name)
    if not fields.any(field => field.starts_with(key)) { all.push("{key}: {value}") }
  }

  "\{" + all.join(", ") + "}"
}

pub fn contract_with(fields: [Str]) -> Contract { Contract.from_json(json_with(fields)) }

// The field that records these notices, each written as "METHOD TIME" or "METHOD TIME DATE".
pub fn recording(notices: [Str]) -> Text {
  entered = notices.map(notice => {
    words = notice.words().list()
    SentNotice { by: words[0], sent: words[1], wanted: words.get(2).map(date) }
  })

  "\"notices_sent\": {json.encode(entered)}"
}
