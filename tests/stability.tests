import handmade { Contour, Fill, Pattern, Shape, point, sketch }
import ./helpers { Cell, Drag, Figure, box, expect_carried, moved }

test "other shapes never change a shape's strokes" (
  mine: Figure,
  before: Figure,
  after: Figure,
  seed: Int,
) {
  shape = Shape { id: "mine", outline: mine.contour(), fill: Fill { pattern: :crossed } }
  crowd = [
    Shape { id: "min", outline: before.contour(), fill: Fill { pattern: :crossed } },
    shape,
    Shape { id: "", outline: after.contour() },
  ]
  expect sketch(crowd, seed).filter(stroke => stroke.shape_id == "mine") == sketch([shape], seed)
}

test "another id or another seed gives another look" {
  first = sketch([box("a", 0.0, 0.0, 90.0, 40.0)], 1)[0].points
  expect sketch([box("b", 0.0, 0.0, 90.0, 40.0)], 1)[0].points != first
  expect sketch([box("a", 0.0, 0.0, 90.0, 40.0)], 2)[0].points != first
}

test "a shape that's moved takes its strokes along" (seed: Int) {
  here = sketch([box("a", 0.0, 0.0, 400.0, 40.0)], seed).flat_map(stroke => stroke.points)
  there = sketch([box("a", 31.0, -7.5, 400.0, 40.0)], seed).flat_map(stroke => stroke.points)
  expect here.size == there.size
  for index, one in here {
    expect (there[index].at - one.at - point(31.0, -7.5)).length() < 1e-9
  }
}

test "dragging one corner leaves the far sides alone" (seed: Int) {
  var shape = box("a", 0.0, 0.0, 120.0, 100.0)
  before = sketch([shape], seed)
  shape.outline.points[3] = point(-10.0, 105.0)
  expect sketch([shape], seed)[..2] == before[..2]
}

test "adding a hole leaves the outline alone" (hole: Figure, seed: Int) {
  shape = box("a", 0.0, 0.0, 96.0, 96.0)
  expect sketch([Shape { ..shape, holes: [hole.contour()] }], seed)[..4] == sketch([shape], seed)
}

fn frame(holes: [Figure]) -> Shape {
  Shape { ..box("a", 0.0, 0.0, 96.0, 96.0), holes: holes.map(hole => hole.contour()) }
}

test "adding a last hole or a fill leaves the earlier strokes alone" (
  figures: List<Figure>,
  pattern: Pattern,
  seed: Int,
) {
  holes = figures.first_items(4)
  whole = sketch([Shape { ..frame(holes), fill: Fill { pattern } }], seed)
  for count in 0..=holes.size {
    earlier = sketch([frame(holes[..count])], seed)
    expect whole.first_items(earlier.size) == earlier
  }
}

test "reshaping the outline or a hole leaves a later hole alone" (
  outline: Figure,
  first: Figure,
  mine: Figure,
  seed: Int,
) {
  expected = sketch([frame([:polygon([]), mine])], seed)[4..]
  strokes = sketch([Shape { ..frame([first, mine]), outline: outline.contour() }], seed)
  expect strokes.last_items(expected.size) == expected
}

test "adding a last corner leaves the sides that are away from it alone" (seed: Int) {
  var shape = box("a", 0.0, 0.0, 120.0, 100.0)
  before = sketch([shape], seed)
  shape.outline.points.push(point(-60.0, 50.0))
  after = sketch([shape], seed)
  expect after.size == 5 and after[1] == before[1]
}

// A dodecagon turns by exactly the corner angle, and these sides hold a whole number of steps.
test "rounding doesn't break a tie differently as a shape is dragged" (x: i16, y: i16) {
  ring = Contour.circle(point(0.0, 0.0), 31.0).points
  corners = each(
    List.filled_by(12, index => ring[8 * index]),
    box("a", 0.0, 0.0, 90.0, 30.0).outline.points,
  )
  shift = point(F64(x), F64(y)) / 7.0
  shape = Shape { id: "a", outline: Contour.polygon(corners), fill: Fill { pattern: :zigzag } }
  moved = Shape { ..shape, outline: Contour.polygon(corners.map(at => at + shift)) }
  here = sketch([shape], 1).flat_map(stroke => stroke.points)
  there = sketch([moved], 1).flat_map(stroke => stroke.points)
  expect here.size == there.size
  for index, one in here { expect (there[index].at - one.at - shift).length() < 1e-9 }
}

test "a point that repeats another, apart from rounding, changes nothing at any place" (
  figure: Figure,
  is_closed: Bool,
  which: u8,
  digits: Cell,
  drag: Drag,
) {
  clean = Shape { id: "a", outline: Contour { ..figure.contour(), is_closed } }
  var points = clean.outline.points

  // A dot with a second point is a real line, in tiny units.
  if points.is_empty() or points.all(at => at == points[0]) { return }
  index = Int(which) % points.size
  points.insert(index + 1, points[index] + point(0.6, -0.8) * 1e-9 / F64(10.pow(digits)))

  drifted = Shape { id: "a", outline: Contour { points, is_closed } }
  for shift in drag.shifts() {
    expect_carried(sketch([clean], 1), sketch([moved(drifted, shift)], 1), shift)
  }
}

// One side, 200 long, with a short straight line in its middle that turns by just the corner angle.
fn kinked(length: F64) -> Shape {
  (ahead, aside) = (length * F64(30.0).to_radians().cos(), length / 2.0)
  places = [
    point(0.0, 0.0),
    point(100.0, 0.0),
    point(100.0 + ahead, aside),
    point(200.0 + ahead, aside),
  ]
  Shape { id: "a", outline: Contour.polyline(places) }
}

const far_shift = point(941649.4, 941649.4)

test "a side whose straight lines are all longer than 0.01 is carried along" (drag: Drag) {
  shape = kinked(each(0.02, 0.0101))
  here = sketch([shape], 7)
  expect here.size == 1
  for shift in drag.shifts() + [far_shift] {
    expect_carried(here, sketch([moved(shape, shift)], 7), shift)
  }
}

test "a shorter line may become corners in a drag, as it always has" {
  expect sketch([kinked(0.0001)], 7).size == 1
  expect sketch([moved(kinked(0.0001), far_shift)], 7).size == 3
}
