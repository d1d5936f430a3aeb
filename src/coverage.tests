type SmallSpan = Span where it.until <= 12

fn span(from: Time, until: Time) -> Span { Span { from, until } }

fn coverage_of(spans: [Span]) -> Coverage {
  var coverage = Coverage.new()
  for added in spans { coverage.add(added) }
  coverage
}

test "spans that touch are joined" {
  expect coverage_of([span(5, 9), span(0, 5), span(9, 10)]).spans == [span(0, 10)]
  expect coverage_of([span(0, 2), span(4, 6), span(8, 9), span(1, 8)]).spans == [span(0, 9)]
}

test "a hole of one millisecond stays" {
  coverage = coverage_of([span(6, 9), span(0, 5)])
  expect coverage.first_missing(0) == 5 and coverage.first_covered(5) == 6
  expect coverage.first_missing(6) == 9 and coverage.first_covered(9) is none
}

test "it agrees with a check of every span" (spans: List<SmallSpan>, cutoff: u8) {
  var coverage = coverage_of(spans.map(small => small))
  start = Int(cutoff) % 8
  coverage.forget_before(start)
  for time in 0..=12 {
    is_covered = time >= start and spans.any(added => added.from <= time < added.until)
    expect (coverage.first_missing(time) > time) == is_covered
    expect coverage.holes(span(1, 11)).any(hole => hole.has(time))
      == (1 <= time < 11 and not is_covered)
  }
}
