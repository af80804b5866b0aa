import ./contour { point }

const origin = point(0.0, 0.0)
const elbow = [origin, point(40.0, 0.0), point(40.0, 30.0)]

fn lengths(contour: Contour, corner_angle: F64 = 30.0) -> List<F64> {
  split_at_corners(contour, corner_angle).map(side => side.length())
}

expect lengths(Contour.polyline(elbow)) == [40.0, 30.0]
expect lengths(Contour.polygon(elbow)) == [40.0, 30.0, 50.0]
expect lengths(Contour.polygon(elbow[..2])) == [40.0, 40.0]
expect lengths(Contour.polygon([origin, origin])) == [0.0]
expect lengths(Contour.polygon([])).is_empty()

test "a turn is a corner only if it's sharper than the corner angle" {
  expect lengths(Contour.polyline(elbow), 89.0) == [40.0, 30.0]
  expect lengths(Contour.polyline(elbow), 89.9999) == [40.0, 30.0]
  expect lengths(Contour.polyline(elbow), 90.0) == [70.0]
  expect lengths(Contour.polygon(elbow[..2]), 180.0) == [80.0]
}

test "a contour that starts in the middle of a side keeps that side whole" {
  expect lengths(Contour.polygon([point(10.0, 0.0), elbow[1], elbow[2], origin]))
    == [30.0, 50.0, 40.0]
}

test "repeated points neither make a corner nor hide one" {
  expect lengths(Contour.polygon([origin, elbow[1], elbow[1], elbow[2], origin]))
    == [40.0, 30.0, 50.0]
}

test "a pill has no corners, however its arcs round" (x: i16, width: u8, height: u8) {
  corner = point(F64(x) / 7.0, 0.1)
  pill = Contour.rounded_rectangle(corner, 1.1 + F64(width) / 3.0, 1.3 + F64(height) / 7.0, 999.0)
  expect lengths(pill).size == 1
}

test "a side is measured along its bends" {
  side = Side(elbow)
  expect side.at(55.0) == point(40.0, 15.0)
  expect side.at(-1.0) == origin and side.at(99.0) == elbow[2]
  expect side.heading(0.0, 5.0) == point(1.0, 0.0)
  expect side.heading(40.0, 15.0) == point(0.5, 0.5)
  expect Side([origin]).heading(0.0, 5.0) == origin
}

// Whether a sideways step in the middle of a line is a side of its own, and not a repeated point.
fn keeps_step(x: F64, length: F64, step: F64) -> Bool {
  middle = x + length / 2.0
  points = [point(x, 0.0), point(middle, 0.0), point(middle, step), point(x + length, step)]
  lengths(Contour.polyline(points)).size == 3
}

test keeps_step {
  0.0, 100.0, 1.8e-9       => false
  0.0, 100.0, 2e-9         => true
  999_000.0, 100.0, 1.8e-9 => false
  999_000.0, 100.0, 2e-9   => true

  // The distance shrinks for a tiny contour, and grows far from the origin.
  0.0, 1e-6, 1.8e-15       => false
  0.0, 1e-6, 2e-15         => true
  1e9, 100.0, 1.7e-6       => false
  1e9, 100.0, 2e-6         => true
}
