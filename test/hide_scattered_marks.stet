// Hides 100,000 small marks that are scattered among covers, and far from every edge.
import handmade { Contour, Cover, Point, Shape, Stroke, point }
import ./common/drawings { sketched, square }
import ./common/timing { expect_left }

fn marks_at(places: [Point]) -> List<Stroke> {
  shapes = List.filled_by(places.size, number => Shape {
    id: "m{number}",
    outline: Contour.rectangle(places[number], 3.0, 3.0),
  })

  sketched(shapes)
}

// The marks are on each side of the chart's noisy burst in turn.
fn try_chart() {
  burst = List.filled_by(100_000, k => point(900.0 + F64(k) / 500.0, F64(100 + 800 * (k % 2))))
  chart = Contour.polygon(
    [point(0.0, 500.0), point(900.0, 500.0)]
      + burst
      + [point(1100.0, 500.0), point(2000.0, 500.0), point(2000.0, 1000.0), point(0.0, 1000.0)]
  )

  places = List.filled_by(100_000, i => {
    point(F64(100 + i * 37 % 701 + 1100 * (i % 2)), F64(600 + i * 53 % 251))
  })

  expect_left(
    "chart, sorted",
    marks_at(places.sorted_by(at => at.x)),
    [Cover { outline: chart }],
    [],
  )

  strokes = marks_at(places)
  expect_left("chart", strokes, [Cover { outline: chart }], [])

  sheet = Contour.rectangle(point(-100.0, -100.0), 2200.0, 1200.0)
  expect_left("chart as a hole", strokes, [Cover { outline: sheet, holes: [chart] }], strokes)
}

fn try_frames() {
  frames = List.filled_by(10_000, k => {
    half = 200.0 * F64(k + 1)
    Cover { outline: square(-half, half), holes: [square(1.0 - half, half - 1.0)] }
  })

  strokes = marks_at(List.filled_by(100_000, i => {
    r = F64(200 * (i * 7919 % 10_000) + 100)
    u = r * (F64(i * 613 % 1999) / 999.0 - 1.0)
    [point(r, u), point(-r, u), point(u, r), point(u, -r)][i / 7 % 4]
  }))

  expect_left("frames", strokes, frames, strokes)
}

fn try_slanting_lines() {
  lines = List.filled_by(10_000, k => Cover {
    outline: Contour.line(point(200.0 * F64(k), 0.0), point(200.0 * F64(k) + 2e6, 2e6)),
    margin: 2.0,
  })

  strokes = marks_at(List.filled_by(100_000, i => {
    y = 1000 * (i * 613 % 1999)
    point(F64(200 * (i * 7919 % 10_000) + 100 + y), F64(y))
  }))

  expect_left("slanting lines", strokes, lines, strokes)
}

fn main() {
  try_chart()
  try_frames()
  try_slanting_lines()
}
