import handmade {
  Contour, Cover, Layer, Point, Shape, Stroke, StrokePoint, Style, hide, point, sketch, stack_of,
}
import ./helpers { distance_to }
import ./wires { corners }

const steady = Style { bow: 0.0, tremor: 0.0, overshoot: 0.0 }

fn link(places: [(Int, Int)], start_head: F64 = 0.0, end_head: F64 = 0.0) -> Shape {
  outline = Contour.polyline(places.map(((x, y)) => point(F64(x), F64(y))))
  Shape { id: "link", outline, start_head, end_head }
}

const arrow = link([(0, 0), (100, 0)], end_head: 10.0)

fn landing(stroke: Stroke) -> StrokePoint { stroke.points[0] }

fn lift(stroke: Stroke) -> StrokePoint { stroke.points[stroke.points.size - 1] }

fn written(at: Point) -> Text {
  "({at.x.to_fixed(4).without_trailing_zeros()}, {at.y.to_fixed(4).without_trailing_zeros()})"
}

fn spans(strokes: [Stroke]) -> List<Text> {
  strokes.map(stroke => "{written(landing(stroke).at)} to {written(lift(stroke).at)}")
}

test "barbs follow the line, with the start's first, in an order that turns with the head" {
  expect spans(sketch([arrow], 7, steady))
    == ["(0, 0) to (100, 0)", "(100, 0) to (91.3397, -5)", "(100, 0) to (91.3397, 5)"]

  strokes = sketch([Shape { ..arrow, start_head: 20.0 }], 7, steady)
  expect spans(strokes) == [
    "(0, 0) to (100, 0)",
    "(0, 0) to (17.3205, 10)",
    "(0, 0) to (17.3205, -10)",
    "(100, 0) to (91.3397, -5)",
    "(100, 0) to (91.3397, 5)",
  ]
  expect strokes.all(stroke => stroke.shape_id == "link" and stroke.role is :outline)
}

test "a head points along the outline's last straight line, apart from repeated points" {
  elbow = link([(0, 0), (100, 0), (100, 80), (100, 80)], end_head: 10.0)
  expect spans(sketch([elbow], 7, steady))[2..]
    == ["(100, 80) to (105, 71.3397)", "(100, 80) to (95, 71.3397)"]

  // The bend is a corner in one style, and not in the other.
  bent = link([(0, 0), (100, 0), (140, 30)], end_head: 10.0)
  expect spans(sketch([bent], 7, Style { ..steady, corner_angle: each(30.0, 90.0) })).last_items(2)
    == ["(140, 30) to (136.0718, 20.8038)", "(140, 30) to (130.0718, 28.8038)"]
}

test "barbs begin where the line's ink begins or ends, and wobble" {
  strokes = sketch([link([(0, 0), (200, 0)], 100.0, 100.0)], each(0..100))
  expect strokes.size == 5
  (start, end) = (landing(strokes[0]), lift(strokes[0]))
  expect strokes[1..].map(landing) == [start, start, end, end]
  expect [landing(strokes[3]), lift(strokes[3])].map(one => written(one.ideal))
    == ["(200, 0)", "(113.3975, -50)"]

  for barb in strokes[1..] {
    chord = [(landing(barb).at, lift(barb).at)]
    expect barb.points.any(one => distance_to(one.at, chord) > 0.1)
  }
}

test "a head leaves alone the far sides, the other head and the holes" {
  plain = Shape {
    ..link([(0, 0), (100, 0), (100, 80), (200, 80)]),
    holes: [Contour.circle(point(50.0, 40.0), 10.0)],
  }

  bare = sketch([plain], 7)
  one = sketch([Shape { ..plain, end_head: 100.0 }], 7)
  expect bare.size == 4 and one.size == 6
  expect one[..2] == bare[..2] and one[5] == bare[3]
  expect one[3..5].all(barb => landing(barb) == lift(one[2]))

  both = sketch([Shape { ..plain, start_head: 90.0, end_head: 100.0 }], 7)
  expect both[1..3] == one[1..3] and both[5..] == one[3..]
}

test "a dot or an empty outline gets no heads" {
  dot = sketch([link([(5, 5), (5, 5)], 10.0, 10.0)], 7)
  expect dot == sketch([link([(5, 5), (5, 5)])], 7) and dot.map(one => one.points.size) == [1]
  expect sketch([link([], 10.0, 10.0)], 7).is_empty()
}

test "a head that's too short to measure is two dots" {
  strokes = sketch([Shape { ..arrow, end_head: 1e-300 }], 7)
  expect strokes[1..].map(barb => barb.points) == [[lift(strokes[0])], [lift(strokes[0])]]
}

test "barbs are hidden like any other stroke, and add nothing to their shape's cover" {
  cover = Layer { id: "box", cover: Cover { outline: corners(95.0, -20.0, 120.0, 20.0) } }
  expect spans(hide(sketch([arrow], 7, steady), [cover]))
    == ["(0, 0) to (95, 0)", "(95, -2.8868) to (91.3397, -5)", "(95, 2.8868) to (91.3397, 5)"]
  expect stack_of([arrow], 3.0) == stack_of([Shape { ..arrow, end_head: 0.0 }], 3.0)
}
