fn line(x: F64, y: F64, far_x: F64, far_y: F64) -> Segment {
  Segment(point(x, y), point(far_x, far_y))
}

test "the part that's near another segment has round ends" {
  post = line(50.0, -10.0, 50.0, 10.0)
  expect line(0.0, 0.0, 100.0, 0.0).part_near(post, 5.0) == Span { left: 45.0, right: 55.0 }
  expect line(0.0, 13.0, 100.0, 13.0).part_near(post, 5.0) == Span { left: 46.0, right: 54.0 }
  expect line(0.0, 0.0, 48.0, 0.0).part_near(post, 5.0) == Span { left: 45.0, right: 48.0 }
  expect line(0.0, 16.0, 100.0, 16.0).part_near(post, 5.0) is none
}

test "a place is in the part that's near just if it's within the distance" (
  ends: [i8; 8],
  size: u8,
) {
  n = ends.map(end => F64(end))
  (own, other) = (line(n[0], n[1], n[2], n[3]), line(n[4], n[5], n[6], n[7]))
  radius = F64(size) + 0.123456
  part = own.part_near(other, radius)
  for tenth in 1..10 {
    along = own.span.left + (own.span.right - own.span.left) * F64(tenth) / 10.0
    expect other.is_within(radius, own.at(along))
      == (part is some(near) and near.left <= along <= near.right)
  }
}

test "a very long line is measured precisely near the origin" {
  long = line(-4e14, -3e14 + 5.0, 8e14, 6e14 + 5.0)
  expect long.across(point(0.0, 0.0)).is_near(-4.0, 1e-12)
  expect (long.at(long.along(point(4.0, 8.0))) - point(4.0, 8.0)).length() < 1e-12
}

test "a very short line is a dot" {
  dot = line(0.0, 0.3, each(0.0, 5e-324, 3e-162), 0.3)
  expect dot.is_within(1e-9, point(0.0, 0.3)) and not dot.is_within(0.2, point(0.0, 0.0))
}

test "a line through a corner crosses just one of its edges" {
  wire = line(0.0, 0.0, 100.0, 0.0)
  expect wire.crosses(line(40.0, -5.0, 50.0, 0.0)) != wire.crosses(line(50.0, 0.0, 40.0, 5.0))
  expect not wire.crosses(line(101.0, -5.0, 101.0, 5.0))
}
