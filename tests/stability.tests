import handmade { Contour, Fill, Shape, point, sketch }
import ./helpers { Figure, box }

test "other shapes never change a shape's strokes" (
  mine: Figure,
  before: Figure,
  after: Figure,
  seed: Int,
) {
  shape = Shape { id: "mine", outline: mine.contour(), fill: Fill { pattern: :crossed } }
  crowd = [
    Shape { id: "min", outline: before.contour(), fill: Fill { pattern: :crossed } },
    shape,
    Shape { id: "", outline: after.contour() },
  ]
  expect sketch(crowd, seed).filter(stroke => stroke.shape_id == "mine") == sketch([shape], seed)
}

test "another id or another seed gives another look" {
  first = sketch([box("a", 0.0, 0.0, 90.0, 40.0)], 1)[0].points
  expect sketch([box("b", 0.0, 0.0, 90.0, 40.0)], 1)[0].points != first
  expect sketch([box("a", 0.0, 0.0, 90.0, 40.0)], 2)[0].points != first
}

test "a shape that's moved takes its strokes along" (seed: Int) {
  here = sketch([box("a", 0.0, 0.0, 400.0, 40.0)], seed).flat_map(stroke => stroke.points)
  there = sketch([box("a", 31.0, -7.5, 400.0, 40.0)], seed).flat_map(stroke => stroke.points)
  expect here.size == there.size
  for index, one in here {
    expect (there[index].at - one.at - point(31.0, -7.5)).length() < 1e-9
  }
}

test "dragging one corner leaves the far sides alone" (seed: Int) {
  var shape = box("a", 0.0, 0.0, 120.0, 100.0)
  before = sketch([shape], seed)
  shape.outline.points[3] = point(-10.0, 105.0)
  expect sketch([shape], seed)[..2] == before[..2]
}

test "adding a hole leaves the outline alone" (hole: Figure, seed: Int) {
  shape = box("a", 0.0, 0.0, 96.0, 96.0)
  expect sketch([Shape { ..shape, holes: [hole.contour()] }], seed)[..4] == sketch([shape], seed)
}
