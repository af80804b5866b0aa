type Corners = List<(i8, i8)> where it.size <= 6
type Rings = List<Corners> where it.size <= 3
type Choice = Int where 0 <= it <= 2

test "hatching is charged just the points that are drawn" (
  corners: Rings,
  pattern: Pattern,
  angle: i8,
  tremor: Choice,
  seed: Int,
) {
  rings = corners.map(ring => ring.map(((x, y)) => point(F64(x), F64(y))))
  fill = Fill { pattern, angle: F64(angle) }
  style = Style { tremor_spacing: [9.0, 3.0, 1e12][tremor] }
  plan = plan_hatching(rings, fill, style, Dice(seed))

  var budget = Budget(draw_hatching(plan, fill, style).sum(points => points.size))
  charge_hatching(plan, style, edit budget)
  expect budget.left == 0
}

test "crossed hatching has the crossings of both its layers" {
  box = contour.Contour.rectangle(point(0.0, 0.0), 80.0, 40.0).points
  expect count_crossings([box], Fill { pattern: :parallel, angle: 0.0 }) == 2 * 5
  expect count_crossings([box], Fill { pattern: :crossed, angle: 0.0 }) == 2 * 5 + 2 * 10
}
