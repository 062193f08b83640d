type NearYear = Int where -6 <= it <= 6 and it != 0

fn span_of(ends: (NearYear, NearYear)) -> Span {
  Span { from: min(ends.0, ends.1), to: max(ends.0, ends.1) }
}

test "1 BC and AD 1 are in one run" {
  expect join([span_of((1, 5)), span_of((-5, -1))]) == [span_of((-5, 5))]
  expect join([span_of((2, 5)), span_of((-5, -1))]).size == 2
}

test "runs cover a span just if each of its years is in a part" (
  parts: List<(NearYear, NearYear)>,
  whole: (NearYear, NearYear),
) {
  (spans, span) = (parts.map(span_of), span_of(whole))
  var is_covered = true
  for year in span.from..=span.to {
    if year != 0 and not spans.any(part => part.from <= year <= part.to) { is_covered = false }
  }

  expect cover(join(spans), span) == is_covered
}
