// Hides ink that's far from every edge of many covers, or of one detailed cover.
import handmade { Contour, Cover, point }
import ./common/drawings { sheet, sketched, square, wire }
import ./common/timing { expect_left }

// None of these is near the sheet, though the box around each takes in all of it.
fn try_far_covers() {
  slanting = List.filled_by(10_000, n => Cover {
    outline: Contour.line(point(-9000.0 - F64(n), 8000.0), point(8000.0, -9000.0 - F64(n))),
    margin: 3.0,
  })

  frames = List.filled_by(10_000, n => Cover {
    outline: square(-101.0 - F64(n), 4101.0 + F64(n)),
    holes: [square(-100.0 - F64(n), 4100.0 + F64(n))],
  })

  rim = List.filled_by(500_000, n => point((F64(n) / 8e4).cos(), (F64(n) / 8e4).sin()) * 9000.0)
  porthole = Cover { outline: square(-1e12, 1e12), holes: [Contour.polygon(rim)], margin: 2000.0 }

  strokes = sketched([sheet])
  expect_left("far slanting lines", strokes, slanting, strokes)
  expect_left("far frames", strokes, frames, strokes)
  expect_left("far porthole", strokes, [porthole], strokes)
}

// The dots are far out on each side of a comb in turn, so no two in a row share any clear space.
fn try_far_teeth() {
  teeth = List.filled_by(20_000, n => point(F64(n) / 1000.0, F64(n % 2) * 4000.0))
  comb = Contour.polygon(teeth + [point(20.0, 0.0), point(4000.0, -1.0), point(-4000.0, -1.0)])
  dots = List.filled_by(100_000, n => wire([point(F64(n % 2) * 4000.0 - 2000.0, 2000.0)]))
  expect_left("far teeth", dots, [Cover { outline: comb }], dots)
}

fn main() {
  try_far_covers()
  try_far_teeth()
}
