import handmade {
  Contour, Cover, Fill, Shape, Stroke, StrokePoint, drawn_so_far, hide, pen_distance, point, sketch,
}
import ./covers { corners, over_wire, wire }
import ./helpers { Figure, Number, box, distance_to, ink, slack }
import ./strokes { OddStroke, stroke_of, stroke_through }

test "the pen can stop between two points" {
  stroke = Stroke { ..stroke_of([(0.0, 0.0, 1.0), (8.0, 0.0, 3.0)]), role: :hatching }
  expect pen_distance([stroke, stroke]) == 16.0
  expect drawn_so_far([stroke, stroke], 10.0)
    == [stroke, Stroke { ..stroke_of([(0.0, 0.0, 1.0), (2.0, 0.0, 1.5)]), role: :hatching }]
}

test "nothing shows before the pen has moved" {
  expect drawn_so_far(sketch([box("a", 0.0, 0.0, 9.0, 9.0)], 1), each(0.0, -1.0, F64.nan()))
    .is_empty()
}

test "a lone dot shows at its drawing's full distance" {
  strokes = sketch([Shape { id: "a", outline: Contour.polyline([point(1.0, 1.0)]) }], 1)
  expect drawn_so_far(strokes, pen_distance(strokes)).size == 1
}

test "ink appears at a steady rate, stays where it is, and all arrives" (
  figure: Figure,
  seed: Int,
) {
  strokes =
    sketch([Shape { id: "a", outline: figure.contour(), fill: Fill { pattern: :zigzag } }], seed)
  total = pen_distance(strokes)
  var earlier = List<StrokePoint>()
  for step in 1..=5 {
    shown = drawn_so_far(strokes, total * F64(step) / 5.0)
    points = shown.flat_map(stroke => stroke.points)
    expect pen_distance(shown).is_near(total * F64(step) / 5.0, slack)
    if earlier.pop() is some(tip) { expect distance_to(tip.at, ink(shown)) <= slack }
    expect points[..earlier.size] == earlier
    earlier = points
  }

  expect drawn_so_far(strokes, total) == strokes
  expect drawn_so_far(strokes, F64.infinity()) == strokes
}

test "the pen goes straight past a bad point, and a stroke with no good ones is dropped" {
  (at, width) = each(
    (point(F64.nan(), 0.0), 2.0),
    (point(F64.infinity(), 0.0), 2.0),
    (point(1e16, 0.0), 2.0),
    (point(15.0, 40.0), F64.nan()),
  )

  good = stroke_through([point(0.0, 0.0), point(10.0, 0.0), point(20.0, 0.0)])
  long = stroke_through([point(0.0, 50.0), point(1000.0, 50.0)])
  var strokes: List<Stroke> = [good, long]
  strokes[0].points.insert(2, StrokePoint { at, width, ideal: at })
  if each(false, true) { strokes.insert(1, stroke_through([point(F64.nan(), 0.0)])) }

  expect pen_distance(strokes) == 1020.0
  expect drawn_so_far(strokes, 11.0)
    == [stroke_through([point(0.0, 0.0), point(10.0, 0.0), point(11.0, 0.0)])]
  expect drawn_so_far(strokes, 520.0)
    == [good, stroke_through([point(0.0, 50.0), point(500.0, 50.0)])]
  expect drawn_so_far(strokes, 1020.0) == [good, long]
}

test "a negative width is revealed as 0" {
  stroke = stroke_of([(0.0, 0.0, -2.0), (10.0, 0.0, 2.0)])
  expect drawn_so_far([stroke], 5.0) == [stroke_of([(0.0, 0.0, 0.0), (5.0, 0.0, 1.0)])]
}

// With these numbers, two ties round so that the tip would be 0.125 past the end of its step.
test "rounding never takes the pen's tip beyond what can be painted" {
  strokes = [
    stroke_through([point(0.0, 0.0), point(0.375, 0.0)]),
    stroke_through([point(-200_000_000_000_000.40625, 0.0), point(1e15, 0.0)]),
  ]
  expect drawn_so_far(strokes, 1_200_000_000_000_000.75) == strokes
}

test "any strokes are revealed as hiding reads them, and more never takes ink back" (
  marks: List<List<(Number, Number, Number)>>,
  distances: List<Number>,
) {
  // An aim that's NaN would make no two strokes equal.
  strokes = marks.map(numbers => OddStroke { numbers, aim: :small(0) }.stroke())
  finished = hide(strokes, [])
  total = pen_distance(strokes)
  expect total == pen_distance(finished)
  expect drawn_so_far(strokes, total) == finished

  frames = distances.map(one => one.value()) + List.filled_by(8, step => total * F64(step) / 7.0)
  var earlier = List<Stroke>()
  for distance in frames.filter(one => not one.is_nan()).sorted_by(one => one) {
    shown = drawn_so_far(strokes, distance)
    expect shown == drawn_so_far(finished, distance) and hide(shown, []) == shown
    expect_kept(earlier, shown)
    earlier = shown
  }
}

// Only the pen's tip may move, and the later ink has to pass through where it was.
fn expect_kept(earlier: [Stroke], later: [Stroke]) {
  cut = earlier.last() else return
  (last, tip) = (earlier.size - 1, cut.points.size - 1)
  expect later[..last] == earlier[..last] and later[last].points[..tip] == cut.points[..tip]

  (from, to) = (later[last].points[max(tip - 1, 0)].at, later[last].points[tip].at)
  rounding = 1e-14 * max(from.max_abs_component(), to.max_abs_component()) + slack
  expect (cut.points[tip].at - from).length() + (to - cut.points[tip].at).length()
    <= (to - from).length() + rounding
}

test "the pen's tip is blended as a cut end is, and skips the ink that's hidden" {
  start = StrokePoint { at: point(0.0, 0.0), width: 1.0, ideal: point(0.0, 4.0) }
  end = StrokePoint { at: point(100.0, 0.0), width: 3.0, ideal: point(100.0, 8.0) }
  whole = Stroke { ..wire, points: [start, end] }
  pieces = hide([whole], over_wire([Cover { outline: corners(25.0, -10.0, 75.0, 10.0) }]))
  expect pieces[0].points
    == [start, StrokePoint { at: point(25.0, 0.0), width: 1.5, ideal: point(25.0, 5.0) }]
  expect drawn_so_far([whole], 25.0) == pieces[..1]
  expect pen_distance(pieces) == 50.0

  shown = drawn_so_far(pieces, 35.0)
  expect shown.size == 2 and shown[0] == pieces[0]
  [from, tip] = shown[1].points else panic("the second piece isn't one step")
  expect from.at == point(75.0, 0.0) and (tip.at - point(85.0, 0.0)).length() <= slack
  expect tip.width.is_near(2.7, slack) and (tip.ideal - point(85.0, 7.4)).length() <= slack
}
