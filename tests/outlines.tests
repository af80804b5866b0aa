import handmade { Contour, Shape, Style, point, sketch }
import ./helpers { Figure, Hand, box, distance_to, edges, ink, probes, slack }

test "all the ink is near the outline, and all the outline is near ink" (
  figure: Figure,
  is_closed: Bool,
  lifts_often: Bool,
  hand: Hand,
  seed: Int,
) {
  outline = Contour { ..figure.contour(), is_closed }
  style = Style { ..hand.style(), lift_spacing: if lifts_often { 20.0 } else { 260.0 } }
  drawn = ink(sketch([Shape { id: "a", outline }], seed, style))
  ideal = edges(outline)
  expect probes(drawn).all(at => distance_to(at, ideal) <= style.max_stray + slack)
  expect probes(ideal).all(at => distance_to(at, drawn) <= style.max_stray + slack)
}

test "each side of a notched box strays by at most a fraction of its own length" (
  hand: Hand,
  seed: Int,
) {
  corners = [(0.0, 0.0), (60.0, 0.0), (60.0, 0.5), (63.0, 0.5), (63.0, 20.0), (0.0, 20.0)]
  scale = each(1.0, 0.001)
  outline = Contour.polygon(corners.map(((x, y)) => point(x, y) * scale))
  style = Style { ..hand.style(), corner_angle: 30.0 }
  strokes = sketch([Shape { id: "a", outline }], seed, style)
  expect strokes.size == 6
  for index, side in edges(outline) {
    limit = style.max_stray_fraction * (side.1 - side.0).length()
    expect probes(ink([strokes[index]])).all(at => distance_to(at, [side]) <= limit + slack)
  }
}

test "rounding never carries a point past the limit, even far from the origin" (seed: Int) {
  outline = Contour.line(point(0.0, 1e12), point(300.0, 1e12))
  strokes = sketch([Shape { id: "a", outline }], seed, Style { max_stray: 0.00012 })
  expect ink(strokes).all(line => (line.0.y - 1e12).abs() <= 0.00012)
}

// Floats are 0.000122 apart here, so any wobble of over half that rounds to beyond the limit.
test "a point that rounding would carry past the limit is put on its line" (seed: Int) {
  outline = Contour.line(point(0.0, 1e12), point(300.0, 1e12))
  style = Style { bow: 0.0, overshoot: 0.0, max_stray: 0.00012 }
  strokes = sketch([Shape { id: "a", outline }], seed, style)
  expect ink(strokes).all(line => line.0.y == 1e12)
}

test "shapes are drawn in order, each with its holes after its outline" {
  frame = Shape {
    ..box("frame", 0.0, 0.0, 90.0, 90.0),
    holes: [Contour.circle(point(45.0, 45.0), 9.0)],
  }

  strokes = sketch([frame, box("door", 0.0, 0.0, 9.0, 9.0)], 1)
  expect strokes.map(stroke => stroke.shape_id).join(" ")
    == "frame frame frame frame frame door door door door"
  expect strokes[4].points[0].ideal == frame.holes[0].points[0]
}
