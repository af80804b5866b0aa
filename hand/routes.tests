import ../geometry/rows { Span }

// A sliver is too short to overlap any span, so the spans on each side of it aren't neighbors.
fn row_of(number: Int, ends: [(F64, F64)], edges: [Edge]) -> Row {
  Row { number, spans: ends.map(((left, right)) => Span { left, right }), edges }
}

test "a way back that starts beyond a sliver doesn't cross a hole" {
  hole = Edge { top: point(3.0, -0.5), bottom: point(3.0, 0.9), ring: 1 }
  row = row_of(0, [(0.0, 2.0), (4.0, 6.0), (7.0, 7.000000001), (8.0, 10.0)], [hole])
  clear = clear_backstrokes(row, row_of(1, [(0.0, 10.0)], []))
  expect clear.map(back => back.upper) == [0, 1]
}
