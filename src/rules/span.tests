fn read_span(starts_at: Str, ends_at: Str) -> Span? {
  json.try_decode<Span>(json.object().put("starts_at", starts_at).put("ends_at", ends_at).finish())
}

test "a span is measured in real minutes, even when the clocks change" {
  expect read_span("2027-03-14T01:30:00-05:00", "2027-03-14T03:30:00-04:00")?.minutes() == 60
  expect read_span("2027-03-01T10:00:00Z", "2027-03-02T10:00:00Z")?.minutes() == 1440
}

test "a span that's empty, backward, too long or not in whole minutes is refused" {
  expect read_span("2027-03-01T10:00:00Z", "2027-03-01T10:00:00Z") is none
  expect read_span("2027-03-01T10:00:00Z", "2027-03-01T09:00:00Z") is none
  expect read_span("2027-03-01T10:00:00Z", "2027-03-02T10:01:00Z") is none
  expect read_span("2027-03-01T10:00:00Z", "2027-03-01T11:00:30Z") is none
  expect read_span("1969-12-31T23:00:00Z", "1970-01-01T01:00:00Z") is none
}

test "spans that only touch don't overlap" {
  expect not Span { start: 0, end: 60 }.overlaps(Span { start: 60, end: 90 })
  expect Span { start: 0, end: 61 }.overlaps(Span { start: 60, end: 90 })
}

test "a span reads back as it was written" (span: Span) {
  expect json.try_decode<Span>(json.encode(span)) == span
}
