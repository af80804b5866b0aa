import handmade {
  Contour, Fill, Shape, Stroke, StrokePoint, drawn_so_far, pen_distance, point, sketch,
}
import ./helpers { Figure, box, distance_to, ink, slack }

fn mark(x: F64, width: F64) -> StrokePoint {
  StrokePoint { at: point(x, 0.0), width, ideal: point(x, 1.0) }
}

test "the pen can stop between two points" {
  stroke = Stroke { shape_id: "a", role: :hatching, points: [mark(0.0, 1.0), mark(8.0, 3.0)] }
  expect pen_distance([stroke, stroke]) == 16.0
  expect drawn_so_far([stroke, stroke], 10.0)
    == [stroke, Stroke { ..stroke, points: [mark(0.0, 1.0), mark(2.0, 1.5)] }]
}

test "nothing shows before the pen has moved" {
  expect drawn_so_far(sketch([box("a", 0.0, 0.0, 9.0, 9.0)], 1), each(0.0, -1.0, F64.nan()))
    .is_empty()
}

test "a lone dot shows at its drawing's full distance" {
  strokes = sketch([Shape { id: "a", outline: Contour.polyline([point(1.0, 1.0)]) }], 1)
  expect drawn_so_far(strokes, pen_distance(strokes)).size == 1
}

test "ink appears at a steady rate, stays where it is, and all arrives" (
  figure: Figure,
  seed: Int,
) {
  strokes =
    sketch([Shape { id: "a", outline: figure.contour(), fill: Fill { pattern: :zigzag } }], seed)
  total = pen_distance(strokes)
  var earlier = List<StrokePoint>()
  for step in 1..=5 {
    shown = drawn_so_far(strokes, total * F64(step) / 5.0)
    points = shown.flat_map(stroke => stroke.points)
    expect pen_distance(shown).is_near(total * F64(step) / 5.0, slack)
    if earlier.pop() is some(tip) { expect distance_to(tip.at, ink(shown)) <= slack }
    expect points[..earlier.size] == earlier
    earlier = points
  }

  expect drawn_so_far(strokes, total) == strokes
  expect drawn_so_far(strokes, F64.infinity()) == strokes
}
