// The clean lines that shapes are made of.
import math { pi }
import vectors { Vec2 }

pub type Point = Vec2<F64>

// Beyond this, neighboring F64s are more than a ten-thousandth apart, and wobble turns into steps.
pub const max_magnitude = 1e12

// These counts don't depend on a curve's size, so it looks the same in any unit. They keep an
// ellipse's points and the lines between them within 0.06% of its larger radius.
const steps_per_quarter_turn = 24
const steps_per_curve = 64

// Straight lines through some points. If it's closed, the last point is joined to the first.
pub data Contour { points: List<Point>, is_closed: Bool }

pub fn point(x: F64, y: F64) -> Point { Point { x, y } }

pub fn distance(a: Point, b: Point) -> F64 { (a - b).length() }

pub fn Contour.line(from: Point, to: Point) -> Contour { Contour.polyline([from, to]) }

pub fn Contour.polyline(points: [Point]) -> Contour { Contour { points, is_closed: false } }

pub fn Contour.polygon(points: [Point]) -> Contour { Contour { points, is_closed: true } }

// A negative width or height extends the other way from the corner.
pub fn Contour.rectangle(corner: Point, width: F64, height: F64) -> Contour {
  opposite = corner + point(width, height)
  Contour.polygon([corner, point(opposite.x, corner.y), opposite, point(corner.x, opposite.y)])
}

// The radius's sign is ignored, and one that doesn't fit is reduced until it does, as in CSS.
pub fn Contour.rounded_rectangle(corner: Point, width: F64, height: F64, radius: F64) -> Contour {
  center = corner + point(width, height) / 2.0
  half = point(width, height).abs() / 2.0
  fitted = min(radius.abs(), min(half.x, half.y))
  inner = half - point(fitted, fitted)

  var points = List<Point>()
  for quarter, side in [point(-1.0, -1.0), point(1.0, -1.0), point(1.0, 1.0), point(-1.0, 1.0)] {
    for step in 0..=steps_per_quarter_turn {
      outward = on_unit_circle((quarter + 2) * steps_per_quarter_turn + step)
      points.push(center + inner * side + outward * fitted)
    }
  }

  Contour.polygon(points)
}

pub fn Contour.ellipse(center: Point, radius_x: F64, radius_y: F64) -> Contour {
  // On a screen this starts at the upper left, where most hands do.
  first = steps_per_quarter_turn * 5 / 2
  radii = point(radius_x, radius_y)
  Contour.polygon(
    List.filled_by(
      4 * steps_per_quarter_turn,
      step => center + on_unit_circle(first + step) * radii,
    )
  )
}

pub fn Contour.circle(center: Point, radius: F64) -> Contour {
  Contour.ellipse(center, radius, radius)
}

// A cubic Bézier curve.
pub fn Contour.curve(from: Point, control_1: Point, control_2: Point, to: Point) -> Contour {
  var points = List.filled_by(steps_per_curve, step => {
    t = F64(step) / F64(steps_per_curve)
    middle = control_1.mix(control_2, t)
    from.mix(control_1, t).mix(middle, t).mix(middle.mix(control_2.mix(to, t), t), t)
  })

  points.push(to)
  Contour.polyline(points)
}

// This is false if any coordinate is NaN.
pub fn is_in_range(contour: Contour) -> Bool {
  contour.points.all(at => at.x.abs() <= max_magnitude and at.y.abs() <= max_magnitude)
}

fn on_unit_circle(step: Int) -> Point {
  angle = F64(step) / F64(steps_per_quarter_turn) * pi / 2.0
  point(angle.cos(), angle.sin())
}
