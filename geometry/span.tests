fn span(left: Int, right: Int) -> Span { Span { left: F64(left), right: F64(right) } }

test "spans that only touch have one place in common, but don't overlap" {
  expect intersection(span(0, 4), span(4, 9)) == Span.at(4.0)
  expect intersection(span(0, 4), span(5, 9)) is none
  expect not span(0, 4).overlaps(span(4, 9), 0.0)
  expect span(0, 6).overlaps(span(4, 9), 1.0) and not span(0, 6).overlaps(span(4, 9), 2.0)
}

test "a hull takes in the gap between two spans" {
  expect hull(span(7, 9), span(0, 4)) == span(0, 9)
  expect hull(none, span(0, 4)) == span(0, 4) and hull(span(0, 4), none) == span(0, 4)
}

test "spans that touch or overlap are merged, in whatever order they come" {
  expect merged([span(7, 9), span(2, 3), span(4, 5), span(0, 4)]) == [span(0, 5), span(7, 9)]
}
