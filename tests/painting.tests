// Tools change a stroke before they paint it, so it may hold any numbers at all.
import handmade { Stroke, StrokePoint, point, silhouette, svg_path }

const nan = F64.nan()
const infinity = F64.infinity()

// Each mark is an x, a y and a width.
fn stroke_of(marks: [(F64, F64, F64)]) -> Stroke {
  points = marks.map(((x, y, width)) => StrokePoint { at: point(x, y), width, ideal: point(x, y) })
  Stroke { shape_id: "a", role: :outline, points }
}

fn bar(first: F64, middle: F64, last: F64) -> Stroke {
  stroke_of([(0.0, 0.0, first), (10.0, 0.0, middle), (20.0, 0.0, last)])
}

fn expect_painted_alike(stroke: Stroke, other: Stroke) {
  expect silhouette(stroke) == silhouette(other)
  expect svg_path(stroke) == svg_path(other)
}

test "a point with a bad width is left out" {
  expect_painted_alike(
    bar(2.0, each(nan, infinity, -infinity), 2.0),
    stroke_of([(0.0, 0.0, 2.0), (20.0, 0.0, 2.0)]),
  )
}

test "a point with a bad place is left out" {
  expect_painted_alike(
    stroke_of([(nan, 0.0, 2.0), (10.0, 0.0, 2.0), (20.0, 0.0, 2.0)]),
    stroke_of([(10.0, 0.0, 2.0), (20.0, 0.0, 2.0)]),
  )
}

test "a stroke with no good points paints nothing" {
  expect silhouette(bar(nan, nan, nan)).is_empty()
  expect svg_path(bar(nan, nan, nan)) == ""
}

test "a negative width counts as 0" {
  expect_painted_alike(bar(2.0, -2.0, 2.0), bar(2.0, 0.0, 2.0))
}
