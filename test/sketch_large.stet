// Sketches drawings that are far larger than the tests', where any quadratic step would stall.
import handmade { Contour, Fill, Pattern, Point, Shape, Style, point }
import ./common/drawings { boxes_in_a_row }

fn sieve(side: Size) -> Shape {
  Shape {
    id: "sieve",
    outline: Contour.rectangle(point(-20.0, -20.0), F64(side) * 40.0, F64(side) * 40.0),
    holes: List.filled_by(
      side * side,
      number => Contour.circle(point(F64(number % side), F64(number / side)) * 40.0, 12.0),
    ),
    fill: Fill { pattern: :zigzag },
  }
}

// Every row of hatching crosses every tooth.
fn comb(teeth: Size) -> Shape {
  var corners = List<Point>()
  for corner in 0..=2 * teeth {
    corners.push(point(F64(corner) * 10.0, F64(corner % 2) * 30.0))
  }

  Shape {
    id: "comb",
    outline: Contour.polygon(corners),
    fill: Fill { pattern: :zigzag, angle: 0.0 },
  }
}

// Every post parts both rows, and every slit lies between them and crosses every post.
fn lattice(count: Size) -> Shape {
  width = F64(count + 1) / 1000.0
  posts = List.filled_by(
    count,
    number => Contour.polygon([1.0, 15.0].map(y => point(F64(number + 1) / 1000.0, y))),
  )
  slits = List.filled_by(
    count,
    number => Contour.polygon([0.0, width].map(x => point(x, 5.0 + F64(number) / F64(count)))),
  )
  Shape {
    id: "lattice",
    outline: Contour.rectangle(point(0.0, 0.0), width, 16.0),
    holes: posts + slits,
    fill: Fill { pattern: :zigzag, angle: 0.0 },
  }
}

// The hole is far larger than the shape that it takes a bite from.
fn bitten(size: F64) -> Shape {
  Shape {
    id: "bitten",
    outline: Contour.rectangle(point(0.0, 0.0), 10.0, 10.0),
    holes: [Contour.rectangle(point(5.0, 5.0), size, size)],
    fill: Fill { pattern: :zigzag, gap: 0.05 },
  }
}

// Pairs of pins just pierce one of two rows, at y = 0.5 or 1.5. They're so far out and so close
// that fraying leaves some of the spans between them too short to overlap anything. Specks between
// the rows block the short ways back.
fn pinned(id: Str, pairs: Size, from_y: F64, to_y: F64) -> Shape {
  far = F64(1 << 26)
  var holes = List<Contour>()
  for pair in 0..pairs {
    x = far + F64(pair) * 20.0
    for pin in [x, x + 3.0 / far] {
      holes.push(Contour.polygon([point(pin, from_y), point(pin, to_y)]))
    }

    if from_y < 1.0 {
      holes.push(Contour.polygon([point(x - 1.0, 1.0), point(x + 18.0, 1.0)]))
    }
  }

  Shape {
    id,
    outline: Contour.rectangle(point(0.0, 0.0), far + F64(pairs) * 20.0, 2.0),
    holes,
    fill: Fill { pattern: :zigzag, gap: 1.0, angle: 0.0 },
  }
}

// Returns the seconds that each point took.
fn measure(title: Str, shapes: [Shape], style: Style = Style {}) -> F64 {
  start = Clock.monotonic()
  strokes = handmade.sketch(shapes, seed: 1, style: style)
  elapsed = Clock.monotonic() - start
  points = strokes.sum(stroke => stroke.points.size)
  Console.print("{title}: {points} points in {elapsed}")
  if not strokes.any(stroke => stroke.role is :hatching) { panic("nothing was shaded") }
  if not handmade.pen_distance(strokes).is_finite() { panic("a point isn't finite") }
  elapsed.float_seconds() / F64(points)
}

fn main() {
  usual = measure("10,000 boxes", boxes_in_a_row())
  for shape in [sieve(100), comb(20_000), bitten(1e6), lattice(40_000)] {
    fill = shape.fill else panic("a shape has no fill")
    for pattern in Pattern.all {
      // The points should all take about as long. The rest is room for a busy machine.
      pace = measure("{shape.id}, {pattern}", [Shape { ..shape, fill: Fill { ..fill, pattern } }])
      if pace > 20.0 * usual { panic("the time is out of proportion to the strokes") }
    }
  }

  loose = Style { max_stray_fraction: 0.25, tremor_spacing: 1e12, lift_spacing: 1e12 }
  for (id, from_y, to_y) in [("pinned above", 0.4, 0.5000001), ("pinned below", 1.4999999, 1.6)] {
    pace = measure(id, [pinned(id, 20_000, from_y, to_y)], loose)
    if pace > 20.0 * usual { panic("the time is out of proportion to the strokes") }
  }
}
