// Shapes whose round sizes leave a choice on a knife's edge, where rounding mustn't decide it.
import handmade { Contour, Fill, Pattern, Point, Shape, Stroke, Style, point, sketch }
import math { tau }
import ./helpers { expect_carried }

const origin = point(0.0, 0.0)

fn shaded(outline: Contour, pattern: Pattern = :parallel, angle: F64 = 0.0) -> Shape {
  Shape { id: "a", outline, fill: Fill { pattern, angle } }
}

fn card(at: Point) -> Contour { Contour.rectangle(at, 100.0, 60.0) }

fn polygon(at: Point, corners: [(Int, Int)]) -> Contour {
  Contour.polygon(corners.map(((x, y)) => at + point(F64(x), F64(y))))
}

// Expects a shape to have the same strokes at several places, and returns its hatching at the
// origin.
fn dragged(shape_at: fn(Point) -> Shape, style: Style = Style {}) -> List<Stroke> {
  here = sketch([shape_at(origin)], 7, style)
  for d in [4.4, 12.2, 28.2, 68.3, -999999.7] {
    expect_carried(here, sketch([shape_at(point(d, d))], 7, style), point(d, d))
  }

  here.filter(stroke => stroke.role is :hatching)
}

fn expect_lines_at(lines: [Stroke], places: [Int], coordinate: fn(Point) -> F64) {
  expect lines.size == places.size
  for index, line in lines {
    expect line.points.all(one => coordinate(one.ideal).is_near(F64(places[index]), 1e-6))
  }
}

test "no line is drawn along a box's bottom edge" {
  expect_lines_at(dragged(at => shaded(card(at))), [4, 12, 20, 28, 36, 44, 52], at => at.y)
}

test "no line is drawn along a box's right edge" {
  lines = dragged(at => shaded(card(at), angle: 90.0))
  expect_lines_at(lines, [92, 84, 76, 68, 60, 52, 44, 36, 28, 20, 12, 4], at => at.x)
}

test "crossed hatching keeps off both edges" {
  expect dragged(at => shaded(card(at), :crossed)).size == 19
}

test "a zigzag takes no extra turn to the bottom edge" {
  strokes = dragged(at => shaded(card(at), :zigzag))
  expect strokes.size == 1
  expect strokes[0].points.last()?.ideal.y == 52.0
}

test "rows part at a hole's top and bottom edges" {
  lines = dragged(at => Shape {
    ..shaded(Contour.rectangle(at, 120.0, 80.0)),
    holes: [Contour.rectangle(at + point(40.0, 20.0), 40.0, 24.0)],
  })

  expect_lines_at(lines, [4, 12, 20, 20, 28, 28, 36, 36, 44, 44, 52, 60, 68, 76], at => at.y)
  for index in 2..10 by 2 {
    expect lines[index].points.all(one => one.ideal.x < 40.0)
    expect lines[index + 1].points.all(one => one.ideal.x > 80.0)
  }
}

test "a hole with no height takes away the row that's right on it" {
  lines = dragged(at => Shape {
    ..shaded(card(at)),
    holes: [Contour.rectangle(at + point(0.0, 28.0), 100.0, 0.0)],
  })

  expect_lines_at(lines, [4, 12, 20, 36, 44, 52], at => at.y)
}

test "no line is drawn along a rounded box's bottom edge" {
  lines = dragged(at => shaded(Contour.rounded_rectangle(at, 100.0, 60.0, 8.0)))
  expect_lines_at(lines, [4, 12, 20, 28, 36, 44, 52], at => at.y)
}

test "nothing is drawn at a diamond's tip" {
  lines = dragged(at => shaded(polygon(at, [(50, 0), (100, 30), (50, 60), (0, 30)])))
  expect_lines_at(lines, [4, 12, 20, 28, 36, 44, 52], at => at.y)
}

test "a box's shading never blinks in a drag through 3,000 places" {
  pattern = each(Pattern.all)
  here = sketch([shaded(card(origin), pattern)], 7)
  for step in 0..3000 {
    shift = point(0.0, F64(step) / 10.0)
    expect_carried(here, sketch([shaded(card(shift), pattern)], 7), shift)
  }
}

test "a row that's a millionth inside an edge or a tip is still drawn" {
  height = 60.000001
  corners = each(Contour.rectangle(origin, 100.0, height).points, [
    origin,
    point(100.0, 0.0),
    point(50.0, height),
  ])

  expect dragged(at => shaded(Contour.polygon(corners.map(corner => at + corner)))).size == 8
}

test "there's no dot where a hole's edge lies on the outline's, however gentle their slope" {
  run = each(7, 70, 7000)
  lines = dragged(at => Shape {
    ..shaded(polygon(at, [(0, 0), (3 * run, 9), (0, 9)])),
    holes: [polygon(at, [(run, 3), (2 * run, 6), (run, 6)])],
  })

  expect_lines_at(lines, [4], at => at.y)
}

test "an outline with no area has no hatching" {
  angle = each(0.0, 22.5, 90.0, 180.0)
  expect dragged(at => shaded(polygon(at, [(0, 0), (0, 12), (0, 24)]), angle: angle)).is_empty()
}

// A steady hand turns at the same distance from each edge, so its zigzag has ties of its own.
const steady = Style { max_stray: 0.0 }

test "a zigzag lifts where its way back would graze a corner" {
  strokes = dragged(
    at => Shape {
      ..shaded(card(at), :zigzag),
      holes: [polygon(at, [(50, 16), (70, 18), (60, 18)])],
    },
    steady,
  )

  expect strokes.size == 2
}

test "a zigzag lifts where one line ends just above the start of the next" {
  // Each line stops 0.0008 short, so these two reach the same x.
  neck = 0.0016
  corners = [
    (0.0, 0.0),
    (50.0 + neck, 0.0),
    (50.0 + neck, 8.0),
    (100.0, 8.0),
    (100.0, 16.0),
    (50.0, 16.0),
    (50.0, 8.0),
    (0.0, 8.0),
  ]
  strokes = dragged(
    at => shaded(Contour.polygon(corners.map(((x, y)) => at + point(x, y))), :zigzag),
    steady,
  )
  expect strokes.size == 2
}

test "a ring whose last point has drifted from its first doesn't gain a point" {
  var ring = List<Point>(), angle = 0.0
  for _ in 0..=60 {
    ring.push(point(50.0, 50.0) + point(angle.cos(), angle.sin()) * 50.0)
    angle += tau / 60.0
  }

  expect not dragged(at => shaded(Contour.polygon(ring.map(corner => at + corner)))).is_empty()
}

test "a row goes on beyond a hole whose edge is a hair from level" {
  // The edge starts on the row at y = 4, and ends just too far off to count as on it.
  corners = [point(10.0, 4.0), point(10.0, 7.0), point(210.0, 7.0), point(210.0, 4.00000015)]
  shape = Shape {
    ..shaded(Contour.rectangle(origin, 300.0, 8.0)),
    holes: [Contour.polygon(corners)],
  }

  lines = sketch([shape], 7).filter(stroke => stroke.role is :hatching)
  expect lines.any(line => line.points.any(one => 240.0 < one.ideal.x < 270.0))
}

test "a line doesn't blink beside a hole whose edge is a hair from level" {
  corners = [point(10.0, 4.0), point(10.0, 1.0), point(210.0, 1.0), point(210.0, 3.999999)]
  for step in 0..300 {
    at = point(F64(step) / 10.0, 0.0)
    hole = Contour.polygon(corners.map(corner => at + corner))
    shape = Shape { ..shaded(Contour.rectangle(at, 30.0, 8.0)), holes: [hole] }
    expect sketch([shape], 7).count(stroke => stroke.role is :hatching) == 1
  }
}
