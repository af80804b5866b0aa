const card = Bounds.of(point(4.0, -7.0), point(-2.0, 3.0))

test "a box takes in what's added to it, and keeps to what it's clipped to" {
  var box = nowhere
  for corner in card.corners() { box.add(Bounds.at(corner)) }
  expect box == card and box.magnitude() == 7.0
  expect box.grown(1.0).clipped_to(Bounds.of(point(0.0, 0.0), point(9.0, 9.0)))
    == Bounds.of(point(0.0, 0.0), point(5.0, 4.0))
}

test "a line is only excluded if both its ends are past the same side" {
  expect card.excludes(point(5.0, 0.0), point(9.0, 50.0))
  expect not card.excludes(point(-9.0, 0.0), point(9.0, 0.0))
  expect not card.excludes(point(4.0, 0.0), point(9.0, 0.0))
}
