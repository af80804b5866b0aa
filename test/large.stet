// Sketches drawings that are far larger than the tests', where any quadratic step would stall.
import handmade { Contour, Fill, Point, Shape, point }

fn crowd(count: Size) -> List<Shape> {
  List.filled_by(count, number => Shape {
    id: "box {number}",
    outline: Contour.rectangle(point(F64(number) * 100.0, 0.0), 80.0, 40.0),
    fill: Fill { pattern: :crossed },
  })
}

fn sieve(side: Size) -> Shape {
  Shape {
    id: "sieve",
    outline: Contour.rectangle(point(-20.0, -20.0), F64(side) * 40.0, F64(side) * 40.0),
    holes: List.filled_by(
      side * side,
      number => Contour.circle(point(F64(number % side), F64(number / side)) * 40.0, 12.0),
    ),
    fill: Fill { pattern: :zigzag },
  }
}

// Every row of hatching crosses every tooth.
fn comb(teeth: Size) -> Shape {
  var corners = List<Point>()
  for corner in 0..=2 * teeth {
    corners.push(point(F64(corner) * 10.0, F64(corner % 2) * 30.0))
  }

  Shape {
    id: "comb",
    outline: Contour.polygon(corners),
    fill: Fill { pattern: :zigzag, angle: 0.0 },
  }
}

fn measure(title: Str, shapes: [Shape]) {
  start = Clock.monotonic()
  strokes = handmade.sketch(shapes, seed: 1)
  elapsed = Clock.monotonic() - start
  Console.print("{title}: {strokes.sum(stroke => stroke.points.size)} points in {elapsed}")
  if not strokes.any(stroke => stroke.role is :hatching) { panic("nothing was shaded") }
  if not handmade.pen_distance(strokes).is_finite() { panic("a point isn't finite") }
}

fn main() {
  measure("10,000 boxes", crowd(10_000))
  measure("10,000 holes", [sieve(100)])
  measure("20,000 teeth", [comb(20_000)])
}
