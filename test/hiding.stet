// Hides drawings that are far larger than the tests', where trying every cover would stall.
import handmade {
  Contour, Cover, Fill, Layer, Point, Shape, Stroke, StrokePoint, hide, point, sketch, stack_of,
}

fn on_grid(number: Int, x_step: F64, y_step: F64) -> Point {
  point(F64(number % 100) * x_step, F64(number / 100) * y_step)
}

fn layers(count: Size, cover_of: fn(F64) -> Cover) -> List<Layer> {
  List.filled_by(count, number => Layer { id: "cover {number}", cover: cover_of(F64(number)) })
}

fn square(low: F64, high: F64) -> Contour {
  Contour.rectangle(point(low, low), high - low, high - low)
}

const sheet = Shape { id: "sheet", outline: square(0.0, 4000.0), fill: Fill { pattern: :zigzag } }

fn within_10s(title: Str, work: fn() -> Bool) {
  start = Clock.monotonic()
  is_right = work()
  elapsed = Clock.monotonic() - start
  Console.print("{title}: {elapsed}")
  if not is_right { panic("the wrong ink was left") }
  if elapsed > 10s { panic("it took too long") }
}

fn sketched(shapes: [Shape]) -> List<Stroke> {
  sketch(shapes, seed: 7) catch problem { panic("{problem}") }
}

fn hidden(strokes: [Stroke], stack: [Layer]) -> List<Stroke> {
  hide(strokes, stack) catch problem { panic("{problem}") }
}

// Whether some ink is hidden, but none of the shapes that should be spared.
fn spares(shapes: [Shape], margin: F64, is_spared: fn(Str) -> Bool) -> Bool {
  strokes = sketched(shapes)
  shown = hidden(strokes, stack_of(shapes, margin))
  handmade.pen_distance(shown) < 0.9 * handmade.pen_distance(strokes)
    and shown.filter(one => is_spared(one.shape_id))
      == strokes.filter(one => is_spared(one.shape_id))
}

fn try_crowds() {
  boxes = List.filled_by(10_000, number => Shape {
    id: "{number}",
    outline: Contour.rectangle(on_grid(number, 60.0, 30.0), 80.0, 40.0),
    fill: Fill { pattern: :crossed },
  })

  circles = List.filled_by(10_000, number => Shape {
    id: "{number}",
    outline: Contour.circle(point(20.0, 20.0) + on_grid(number, 40.0, 40.0), 12.0),
  })

  for margin in [0.0, 2.0] {
    within_10s("boxes, margin {margin}", () => spares(boxes, margin, id => id == "9999"))
    within_10s(
      "circles, margin {margin}",
      () => spares([sheet] + circles, margin, id => id != "sheet"),
    )
  }

  sieve = Shape {
    id: "sieve",
    outline: sheet.outline,
    holes: circles.map(circle => circle.outline),
  }

  teeth = List.filled_by(100_000, n => point(F64(n) / 25.0, F64(n % 2) * 4.0 + 2000.0))
  comb = Shape { id: "comb", outline: Contour.polygon(teeth + [point(2000.0, 9000.0)]) }
  for cover in [sieve, comb] {
    within_10s("one {cover.id}", () => spares([sheet, cover], 0.0, id => id != "sheet"))
  }
}

// None of these is near the sheet, though the box around each takes in all of it.
fn try_far_covers() {
  slanting = layers(10_000, n => Cover {
    outline: Contour.line(point(-9000.0 - n, 8000.0), point(8000.0, -9000.0 - n)),
    margin: 3.0,
  })

  frames = layers(10_000, n => Cover {
    outline: square(-101.0 - n, 4101.0 + n),
    holes: [square(-100.0 - n, 4100.0 + n)],
  })

  rim = List.filled_by(500_000, n => point((F64(n) / 8e4).cos(), (F64(n) / 8e4).sin()) * 9000.0)
  porthole = layers(1, _ => Cover {
    outline: square(-1e12, 1e12),
    holes: [Contour.polygon(rim)],
    margin: 2000.0,
  })

  strokes = sketched([sheet])
  for (title, stack) in [("slanting lines", slanting), ("frames", frames), ("porthole", porthole)] {
    within_10s("far {title}", () => hidden(strokes, stack) == strokes)
  }
}

// The dots are on each side of a comb in turn, so the way from one to the next crosses every tooth.
fn try_far_teeth() {
  teeth = List.filled_by(20_000, n => point(F64(n) / 1000.0, F64(n % 2) * 4000.0))
  comb = Contour.polygon(teeth + [point(20.0, 0.0), point(4000.0, -1.0), point(-4000.0, -1.0)])
  dots = List.filled_by(100_000, n => wire([point(F64(n % 2) * 4000.0 - 2000.0, 2000.0)]))
  within_10s("far teeth", () => hidden(dots, layers(1, _ => Cover { outline: comb })) == dots)
}

fn wire(places: [Point]) -> Stroke {
  Stroke {
    shape_id: "wire",
    role: :outline,
    points: places.map(at => StrokePoint { at, width: 2.0, ideal: at }),
  }
}

// One stroke goes back and forth behind a fence, which would cut it into a billion pieces.
fn try_limit() {
  zigzag = wire(List.filled_by(100_000, n => point(F64(n % 2) * 100_000.0, F64(n))))
  fence = layers(10_000, n => Cover { outline: Contour.rectangle(point(n * 10.0, -1.0), 5.0, 2e5) })
  within_10s("a billion pieces", () => {
    _ = hide([zigzag], fence, max_points: 1_000_000) catch problem {
      return problem == :too_big("wire", 1_000_000)
    }

    false
  })
}

fn main() {
  try_crowds()
  try_far_covers()
  try_far_teeth()
  try_limit()
}
