// A shape that's moved takes its strokes along. tests/ties.tests drags the shapes whose hatching is
// on a knife's edge.
import handmade { Contour, Fill, Pattern, Shape, Style, hide, point, sketch, stack_of }
import ./helpers {
  Cell, Connector, Drag, Figure, Filled, Hand, Level, box, edges, expect_carried, moved,
}

test "moving a shape carries its strokes along, and changes nothing else" (
  filled: Filled,
  hand: Hand,
  drag: Drag,
  seed: Int,
) {
  set_time_limit(120s)
  here = sketch([filled.shape()], seed, hand.style())
  for shift in drag.shifts() {
    expect_carried(here, sketch([moved(filled.shape(), shift)], seed, hand.style()), shift)
  }
}

test "a box that's moved a short way keeps its strokes to within a billionth" (seed: Int) {
  (shape, shift) = (box("a", 0.0, 0.0, 400.0, 40.0), point(31.0, -7.5))
  expect_carried(sketch([shape], seed), sketch([moved(shape, shift)], seed), shift, tolerance: 1e-9)
}

// A dodecagon turns by exactly the corner angle, and these sides hold a whole number of steps.
test "rounding doesn't break a tie differently as a shape is dragged" (x: i16, y: i16) {
  ring = Contour.circle(point(0.0, 0.0), 31.0).points
  corners = each(
    List.filled_by(12, index => ring[8 * index]),
    box("a", 0.0, 0.0, 90.0, 30.0).outline.points,
  )
  shift = point(F64(x), F64(y)) / 7.0
  shape = Shape { id: "a", outline: Contour.polygon(corners), fill: Fill { pattern: :zigzag } }
  expect_carried(sketch([shape], 1), sketch([moved(shape, shift)], 1), shift, tolerance: 1e-9)
}

test "a point that repeats another, apart from rounding, changes nothing at any place" (
  figure: Figure,
  is_closed: Bool,
  which: u8,
  digits: Cell,
  drag: Drag,
) {
  clean = Shape { id: "a", outline: Contour { ..figure.contour(), is_closed } }
  var points = clean.outline.points

  // A dot with a second point is a real line, in tiny units.
  if points.is_empty() or points.all(at => at == points[0]) { return }
  index = Int(which) % points.size
  points.insert(index + 1, points[index] + point(0.6, -0.8) * 1e-9 / F64(10.pow(digits)))

  drifted = Shape { id: "a", outline: Contour { points, is_closed } }
  for shift in drag.shifts() {
    expect_carried(sketch([clean], 1), sketch([moved(drifted, shift)], 1), shift)
  }
}

// One side, 200 long, with a short straight line in its middle that turns by just the corner angle.
fn kinked(length: F64) -> Shape {
  (ahead, aside) = (length * F64(30.0).to_radians().cos(), length / 2.0)
  places = [
    point(0.0, 0.0),
    point(100.0, 0.0),
    point(100.0 + ahead, aside),
    point(200.0 + ahead, aside),
  ]
  Shape { id: "a", outline: Contour.polyline(places) }
}

const far_shift = point(941649.4, 941649.4)

test "a side whose straight lines are all longer than 0.01 is carried along" (drag: Drag) {
  shape = kinked(each(0.02, 0.0101))
  here = sketch([shape], 7)
  expect here.size == 1
  for shift in drag.shifts() + [far_shift] {
    expect_carried(here, sketch([moved(shape, shift)], 7), shift)
  }
}

test "a shorter line may become corners in a drag, as it always has" {
  expect sketch([kinked(0.0001)], 7).size == 1
  expect sketch([moved(kinked(0.0001), far_shift)], 7).size == 3
}

test "a connector that's moved takes its heads along" (connector: Connector, drag: Drag) {
  // README.md asks for straight lines that are at least a thousandth as long as their heads.
  shape = connector.shape()
  longest = max(shape.start_head, shape.end_head)
  if edges(shape.outline).any(((from, to)) => 1e-9 < (to - from).length() < longest / 1000.0) {
    return
  }

  for shift in drag.shifts() {
    expect_carried(sketch([shape], 7), sketch([moved(shape, shift)], 7), shift)
  }
}

test "dragging a stack of shapes carries the same pieces along" (
  figures: [(Figure, Pattern); 3],
  margin: Level,
  is_steady: Bool,
  drag: Drag,
) {
  // A steady hand puts ink right on the edges of other shapes.
  style = Style { max_stray: if is_steady { 0.0 } else { 8.0 } }
  shapes = List.filled_by(3, number => {
    (figure, pattern) = figures[number]
    Shape { id: "{number}", outline: figure.contour(), fill: Fill { pattern, angle: 0.0 } }
  })

  here = hide(sketch(shapes, 7, style), stack_of(shapes, F64(margin) * 4.0))
  for shift in drag.shifts() {
    dragged = shapes.map(shape => moved(shape, shift))
    expect_carried(
      here,
      hide(sketch(dragged, 7, style), stack_of(dragged, F64(margin) * 4.0)),
      shift,
    )
  }
}
