// An edit leaves alone the strokes of whatever it doesn't touch.
import handmade { Fill, Pattern, Shape, point, sketch }
import ./helpers { Figure, box }

test "other shapes never change a shape's strokes" (
  mine: Figure,
  before: Figure,
  after: Figure,
  seed: Int,
) {
  shape = Shape { id: "mine", outline: mine.contour(), fill: Fill { pattern: :crossed } }
  crowd = [
    Shape { id: "min", outline: before.contour(), fill: Fill { pattern: :crossed } },
    shape,
    Shape { id: "", outline: after.contour() },
  ]
  expect sketch(crowd, seed).filter(stroke => stroke.shape_id == "mine") == sketch([shape], seed)
}

test "dragging one corner leaves the far sides alone" (seed: Int) {
  var shape = box("a", 0.0, 0.0, 120.0, 100.0)
  before = sketch([shape], seed)
  shape.outline.points[3] = point(-10.0, 105.0)
  expect sketch([shape], seed)[..2] == before[..2]
}

fn frame(holes: [Figure]) -> Shape {
  Shape { ..box("a", 0.0, 0.0, 96.0, 96.0), holes: holes.map(hole => hole.contour()) }
}

test "adding a last hole or a fill leaves the earlier strokes alone" (
  figures: List<Figure>,
  pattern: Pattern,
  seed: Int,
) {
  expect sketch([frame([])], seed).size == 4
  holes = figures.first_items(4)
  whole = sketch([Shape { ..frame(holes), fill: Fill { pattern } }], seed)
  for count in 0..=holes.size {
    earlier = sketch([frame(holes[..count])], seed)
    expect whole.first_items(earlier.size) == earlier
  }
}

test "reshaping the outline or a hole leaves a later hole alone" (
  outline: Figure,
  first: Figure,
  mine: Figure,
  seed: Int,
) {
  expected = sketch([frame([:polygon([]), mine])], seed)[4..]
  strokes = sketch([Shape { ..frame([first, mine]), outline: outline.contour() }], seed)
  expect strokes.last_items(expected.size) == expected
}

test "adding a last corner leaves the sides that are away from it alone" (seed: Int) {
  var shape = box("a", 0.0, 0.0, 120.0, 100.0)
  before = sketch([shape], seed)
  shape.outline.points.push(point(-60.0, 50.0))
  after = sketch([shape], seed)
  expect after.size == 5 and after[1] == before[1]
}
