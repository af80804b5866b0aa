import ../geometry/chain { chains_of }
import ../geometry/contour { point }

fn polygon(corners: [(Int, Int)]) -> Contour {
  Contour.polygon(corners.map(((x, y)) => point(F64(x), F64(y))))
}

// What's hidden of the level line from x = 0 to 100.
fn hidden_at(y: F64, cover: Cover) -> List<(F64, F64)> {
  ink = Segment(point(0.0, y), point(100.0, y))
  chains = chains_of(0, cover.outline, cover.holes, cover.margin)
  var mask = Mask(cover, chains, Bounds.of(ink.from, ink.to)), hidden = List<Span>()
  _ = mask.add_hidden(edit hidden, ink)
  hidden.map(span => (span.left, span.right))
}

const step = polygon([(20, 0), (50, 0), (50, -10), (80, -10), (80, 10), (20, 10)])

test "ink that runs along an edge is hidden from the corner where it goes in" {
  expect hidden_at(each(0.0, 1e-9, -1e-9), Cover { outline: step }) == [(50.0, 80.0)]
  expect hidden_at(3e-7, Cover { outline: step }) == [(20.0, 80.0)]
}

test "a contour that goes around twice encloses nothing" {
  twice = Contour.polygon(step.points + step.points)
  expect hidden_at(5.0, Cover { outline: twice }).is_empty()
}

test "an open contour encloses nothing, and is no edge" {
  expect hidden_at(5.0, Cover { outline: Contour.polyline(step.points) }).is_empty()
  open = Contour.polyline([point(30.0, 5.0), point(70.0, 5.0), point(50.0, 8.0)])
  expect hidden_at(each(5.0, 6.0), Cover { outline: step, holes: [open] }) == [(20.0, 80.0)]
}

test "a closed hole with no width is an edge" {
  expect hidden_at(5.0, Cover { outline: step, holes: [polygon([(30, 5), (70, 5)])] })
    == [(20.0, 30.0), (70.0, 80.0)]
}

test "ink shows in a hole that it enters while it's slowly leaving the outline" {
  // The ink is touching the first edge from about x = 48, and meets it at 60.
  outline = Contour.polygon([point(20.0, -4e-7), point(100.0, 4e-7), point(20.0, 50.0)])
  hole = polygon([(55, -5), (70, -5), (70, 5), (55, 5)])
  expect hidden_at(0.0, Cover { outline, holes: [hole] }) == [(20.0, 55.0)]
}
