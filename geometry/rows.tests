import ./contour { Contour, point }

fn bar(left: F64, right: F64) -> List<Point> {
  Contour.rectangle(point(left, -0.5), right - left, 1.0).points
}

fn found(rings: [List<Point>]) -> Text {
  scan(rings)
    .flat_map(row => row.spans.map(span => "{row.number}:{span.left}..{span.right}"))
    .join(" ")
}

expect found([]) == ""
expect found([bar(0.0, 9.0)]) == "0:0..9"

test "a hole is left out, whichever way it winds" {
  expect found([bar(0.0, 9.0), bar(2.0, 3.0), bar(7.0, 5.0)]) == "0:0..2 0:3..5 0:7..9"
}

test "holes may overlap, nest, stick out or cover everything" {
  expect found([bar(0.0, 9.0), bar(2.0, 5.0), bar(4.0, 7.0)]) == "0:0..2 0:7..9"
  expect found([bar(0.0, 9.0), bar(2.0, 7.0), bar(4.0, 5.0)]) == "0:0..2 0:7..9"
  expect found([bar(0.0, 9.0), bar(7.0, 12.0), bar(20.0, 30.0)]) == "0:0..7"
  expect found([bar(0.0, 9.0), bar(0.0, 9.0)]) == ""
}

test "a row may go straight through corners" {
  diamond = [point(0.0, -2.0), point(2.0, 0.0), point(0.0, 2.0), point(-2.0, 0.0)]
  expect found([copy diamond[..]]) == "-1:-1..1 0:-2..2 1:-1..1"
}
