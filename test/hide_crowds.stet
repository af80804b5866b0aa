// Hides large drawings behind their own shapes, whose edges are all over the ink. Trying every edge
// would stall.
import handmade { Contour, Point, Shape, hide, pen_distance, point, stack_of }
import ./common/drawings { boxes_at, sheet, sketched }
import ./common/timing { timed }

fn on_grid(number: Int, x_step: F64, y_step: F64) -> Point {
  point(F64(number % 100) * x_step, F64(number / 100) * y_step)
}

// Expects some ink to be hidden, but none of the shapes that should be spared.
fn expect_spared(title: Str, shapes: [Shape], margin: F64, is_spared: fn(Str) -> Bool) {
  is_right = timed(title, 10s, () => {
    strokes = sketched(shapes)
    shown = hide(strokes, stack_of(shapes, margin)) catch problem { panic("{problem}") }
    pen_distance(shown) < 0.9 * pen_distance(strokes)
      and shown.filter(one => is_spared(one.shape_id))
        == strokes.filter(one => is_spared(one.shape_id))
  })

  if not is_right { panic("the wrong ink was left") }
}

fn main() {
  boxes = boxes_at(number => on_grid(number, 60.0, 30.0))
  circles = List.filled_by(10_000, number => Shape {
    id: "{number}",
    outline: Contour.circle(point(20.0, 20.0) + on_grid(number, 40.0, 40.0), 12.0),
  })

  spotted = [sheet] + circles
  for margin in [0.0, 2.0] {
    expect_spared("boxes, margin {margin}", boxes, margin, id => id == "9999")
    expect_spared("circles, margin {margin}", spotted, margin, id => id != "sheet")
  }

  sieve = Shape {
    id: "sieve",
    outline: sheet.outline,
    holes: circles.map(circle => circle.outline),
  }

  teeth = List.filled_by(100_000, n => point(F64(n) / 25.0, F64(n % 2) * 4.0 + 2000.0))
  comb = Shape { id: "comb", outline: Contour.polygon(teeth + [point(2000.0, 9000.0)]) }
  expect_spared("one sieve", [sheet, sieve], 0.0, id => id != "sheet")
  expect_spared("one comb", [sheet, comb], 0.0, id => id != "sheet")
}
