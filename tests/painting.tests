// Tools change a stroke before they paint it, so it may hold any numbers at all.
import handmade { Stroke, StrokePoint, point, silhouette, svg_path }
import sim
import tasks
import ./helpers { Number }
import ./strokes { OddStroke, stroke_of }

const nan = F64.nan()
const infinity = F64.infinity()

fn bar(first: F64, middle: F64, last: F64) -> Stroke {
  stroke_of([(0.0, 0.0, first), (10.0, 0.0, middle), (20.0, 0.0, last)])
}

fn expect_painted_alike(stroke: Stroke, other: Stroke) {
  expect silhouette(stroke) == silhouette(other)
  expect svg_path(stroke) == svg_path(other)
}

test "a point with a bad width is left out" {
  expect_painted_alike(
    bar(2.0, each(nan, infinity, -infinity), 2.0),
    stroke_of([(0.0, 0.0, 2.0), (20.0, 0.0, 2.0)]),
  )
}

test "a point with a bad place is left out" {
  expect_painted_alike(
    stroke_of([(nan, 0.0, 2.0), (10.0, 0.0, 2.0), (20.0, 0.0, 2.0)]),
    stroke_of([(10.0, 0.0, 2.0), (20.0, 0.0, 2.0)]),
  )
}

test "a stroke with no good points paints nothing" {
  expect silhouette(bar(nan, nan, nan)).is_empty()
  expect svg_path(bar(nan, nan, nan)) == ""
}

test "a negative width counts as 0" {
  expect_painted_alike(bar(2.0, -2.0, 2.0), bar(2.0, 0.0, 2.0))
}

test "any stroke is painted as its good points are, with none narrower than 0" (odd: OddStroke) {
  stroke = odd.stroke()
  good = odd.marks().filter(((x, y, width)) => [x, y, width].all(number => -1e15 <= number <= 1e15))
  expect_painted_alike(stroke, stroke_of(good.map(((x, y, width)) => (x, y, max(width, 0.0)))))
  expect silhouette(stroke).is_empty() == good.is_empty()
  expect silhouette(stroke).all(at => at.max_abs_component() <= 2e15)
}

test "a point is painted if its numbers are within 10^15, and no farther" {
  (size, is_painted) = each((1e15, true), (1_000_000_000_000_000.125, false))
  far = size * each(1.0, -1.0)
  dot = stroke_of([each((far, 0.0, 2.0), (0.0, far, 2.0), (0.0, 0.0, far))])
  expect silhouette(dot).is_empty() != is_painted
}

test "any stroke can be painted partway through" (odd: OddStroke, distance: Number) {
  for shown in handmade.drawn_so_far([odd.stroke()], distance.value()) {
    expect silhouette(shown).all(at => at.is_finite())
  }
}

test "a path has from 0 to 100 decimal places, and any other number panics" {
  dot = stroke_of([(5.0, 5.0, 2.0)])
  expect svg_path(dot, 0).starts_with("M6 5L")
  expect svg_path(dot, 100).starts_with("M6.{"0".repeat(100)} 5.")

  places = each(-1, 101)
  sim.allow_panics(1)
  expect tasks.isolated(() => svg_path(dot, places)) fails tasks.StopReport { .. }
}
