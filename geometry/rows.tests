import ./contour { Contour, point }

fn bar(left: F64, right: F64) -> List<Point> {
  Contour.rectangle(point(left, -0.5), right - left, 1.0).points
}

fn found(rings: [List<Point>]) -> Text {
  scan(rings)
    .list()
    .flat_map(row => row.spans.map(span => "{row.number}:{span.left}..{span.right}"))
    .join(" ")
}

expect found([]) == ""
expect found([bar(0.0, 9.0)]) == "0:0..9"

test "a hole is left out, whichever way it winds" {
  expect found([bar(0.0, 9.0), bar(2.0, 3.0), bar(7.0, 5.0)]) == "0:0..2 0:3..5 0:7..9"
}

test "holes may overlap, nest, stick out or cover everything" {
  expect found([bar(0.0, 9.0), bar(2.0, 5.0), bar(4.0, 7.0)]) == "0:0..2 0:7..9"
  expect found([bar(0.0, 9.0), bar(2.0, 7.0), bar(4.0, 5.0)]) == "0:0..2 0:7..9"
  expect found([bar(0.0, 9.0), bar(7.0, 12.0), bar(20.0, 30.0)]) == "0:0..7"
  expect found([bar(0.0, 9.0), bar(0.0, 9.0)]) == ""
}

test "a row may go straight through corners" {
  diamond = [point(0.0, -2.0), point(2.0, 0.0), point(0.0, 2.0), point(-2.0, 0.0)]
  expect found([copy diamond[..]]) == "-1:-1..1 0:-2..2 1:-1..1"
}

// Rounding may leave a corner a little to either side of its row.
fn rounded_ring(corners: [(Int, Int)]) -> List<Point> {
  error = each(0.0, 1e-9, -1e-9)
  corners.map(((x, y)) => point(F64(x), F64(y) + error))
}

test "a row leaves out an edge that it runs along, whichever side is inside" {
  steps = [(0, 0), (2, 0), (2, -1), (6, -1), (6, 0), (4, 0), (4, 1), (0, 1)]
  expect found([rounded_ring(steps)]) == "0:2..4"
  far = each(-1, 1)
  expect found([bar(0.0, 9.0), rounded_ring([(2, 0), (7, 0), (4, far)]), bar(3.0, 5.0)])
    == "0:0..2 0:7..9"
}

test "a row has nothing at a tip, and parts at one that points into the shape" {
  far = each(-1, 1)
  wedge = rounded_ring([(4, 0), (2, far), (7, far)])
  expect found([wedge]) == ""
  expect found([bar(0.0, 9.0), wedge]) == "0:0..4 0:4..9"
}

test "a row is on an edge only if it's within 2^-26 of a gap" {
  margin = 1.0 / 67_108_864.0
  far = each(-0.5, 0.5)
  (share, expected) = each((0.9, ""), (1.1, "0:0..9"))
  edge = point(0.0, -(share * margin).copysign(far))
  expect found([Contour.rectangle(edge, 9.0, far).points]) == expected
}

test "a huge hole that takes a bite from a small shape adds no rows" {
  bite = Contour.rectangle(point(5.0, -50_000.0), 100_000.0, 100_000.0).points
  expect found([bar(0.0, 9.0), bite]) == "0:0..5"
  expect scan([bar(0.0, 9.0), bite]).count() == 2
}

fn ring_of(corners: [(i8, i8)]) -> List<Point> {
  corners.map(((x, y)) => point(F64(x), F64(y)) / 4.0)
}

test "the outline alone decides which rows are kept" (
  outline: List<(i8, i8)>,
  holes: List<List<(i8, i8)>>,
) {
  rings = ([outline] + holes).map(corners => ring_of(corners))
  expect scan(rings).map(row => row.number) == scan(rings[..1]).map(row => row.number)
}

test "a row has each edge that touches its strip, in the shape's order" (
  outline: List<(i8, i8)>,
  holes: List<List<(i8, i8)>>,
) {
  rings = ([outline] + holes).map(corners => ring_of(corners))
  for row in scan(rings) {
    y = F64(row.number)
    expect row.edges == edges_of(rings).filter(edge => edge.top.y < y + 1.0 and edge.bottom.y >= y)
  }
}

fn edges_of(rings: [List<Point>]) -> List<Edge> {
  var edges = List<Edge>()
  for ring, corners in rings {
    for index, from in corners {
      ends = [from, corners.get(index + 1) else corners[0]].sorted_by(at => at.y)
      edges.push(Edge { top: ends[0], bottom: ends[1], ring })
    }
  }

  edges
}

test "crossings are real, and account for all but one row of each edge" (
  outline: List<(i8, i8)>,
  holes: List<List<(i8, i8)>>,
) {
  rings = ([outline] + holes).map(corners => ring_of(corners))
  var meetings = 0, visits = 0
  for row in scan(rings) {
    meetings += edges_of(rings).count(edge => edge.top.y <= F64(row.number) <= edge.bottom.y)
    visits += row.edges.size
  }

  expect visits - edges_of(rings).size <= count_crossings(rings) <= meetings
}

test "there may be more crossings than an Int holds" {
  tall = Contour.rectangle(point(0.0, 0.0), 1.0, 2e18).points
  expect count_crossings([tall, tall, tall]) == 12_000_000_000_000_000_000
}

expect count_crossings([[], bar(0.0, 9.0)]) == 0
