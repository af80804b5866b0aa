const origin = point(0.0, 0.0)

test "a rectangle of negative size extends the other way" {
  corners = [origin, point(-4.0, 0.0), point(-4.0, 3.0), point(0.0, 3.0)]
  expect Contour.rectangle(origin, -4.0, 3.0) == Contour.polygon(corners)
}

test "a circle's lines are within 0.06% of its radius" {
  center = point(30.0, -20.0)
  points = Contour.circle(center, 1000.0).points
  for index, at in points {
    halfway = at.mix(points[(index + 1) % points.size], 0.5)
    expect distance(at, center).is_near(1000.0, 1e-9)
    expect 999.4 <= distance(halfway, center) < 1000.0
  }
}

test "a radius that doesn't fit makes a pill" {
  pill = Contour.rounded_rectangle(point(100.0, 0.0), -100.0, 20.0, each(10.0, -10.0, 500.0))
  for at in pill.points {
    expect distance(at, point(at.x.clamp(10.0, 90.0), 10.0)).is_near(10.0, 1e-9)
  }
}

test "a curve runs from end to end, and leans toward its controls" {
  points = Contour.curve(origin, point(0.0, 8.0), point(8.0, 8.0), point(8.0, 0.0)).points
  expect [points[0], points[32], points[64]] == [origin, point(4.0, 6.0), point(8.0, 0.0)]
}

test "a bad number isn't lost on its way into a contour" {
  bad = each(F64.nan(), F64.infinity(), -2e12)
  expect is_in_range(Contour.circle(origin, 1e12))
  expect not is_in_range(Contour.circle(origin, bad))
  expect not is_in_range(Contour.rounded_rectangle(origin, bad, 5.0, 1.0))
  expect not is_in_range(Contour.rounded_rectangle(origin, 5.0, 5.0, F64.nan()))
}

test "an ellipse has 96 lines around its two radii, and a curve has 64" {
  points = Contour.ellipse(origin, 30.0, 10.0).points
  expect points.size == 96
  expect points.all(at => (at / point(30.0, 10.0)).length().is_near(1.0, 1e-9))
  expect Contour.curve(origin, origin, origin, origin).points.size == 65
}
