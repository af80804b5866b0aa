import ../geometry/contour { point }
import ./budget { OverBudget }

type Corners = List<(i8, i8)> where it.size <= 6
type Choice = Int where 0 <= it <= 2

test "an outline is charged just the points that are drawn" (
  corners: Corners,
  is_closed: Bool,
  tremor: Choice,
  lift: Choice,
  overshoot: Choice,
  corner: Choice,
  seed: Int,
) {
  contour = Contour { points: corners.map(((x, y)) => point(F64(x), F64(y))), is_closed }
  style = Style {
    tremor_spacing: [9.0, 1.5, 1e12][tremor],
    lift_spacing: [260.0, 7.0, 1e12][lift],
    overshoot: [5.0, 0.0, 1e12][overshoot],
    corner_angle: [30.0, 0.0, 180.0][corner],
  }

  sides = split_at_corners(contour, style.corner_angle)
  var budget = Budget(draw_outline(contour, sides, style, Dice(seed)).sum(points => points.size))
  charge_outline(sides, style, Dice(seed), edit budget)
  expect budget.left == 0
}

test "charging stops when the budget runs out, however many lifts are left" {
  var budget = Budget(1000)
  line = [Side([point(0.0, 0.0), point(1e12, 0.0)])]
  expect charge_outline(
    line,
    Style { lift_spacing: 1e-6 },
    Dice(7),
    edit budget,
  ) fails OverBudget {}
}
