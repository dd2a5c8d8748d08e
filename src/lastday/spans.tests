expect Span.read("90 days") == Span { count: 90, unit: :days }
expect Span.read("1 business day") == Span { count: 1, unit: :business_days }
expect Span.read("6 weeks") == Span { count: 42, unit: :days }
expect Span.read("2 years") == Span { count: 24, unit: :months }

test "a text that isn't a whole number of a known unit is no span" {
  text = each("", "3", "days", "-1 days", "1.5 years", "3 fortnights", "9223372036854775807 years")
  expect Span.read(text) is none
}

test "a span reads back from its text" (span: Span) { expect Span.read("{span}") == span }
