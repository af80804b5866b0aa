const box =
  Region([point(-90.0, -50.0), point(110.0, -50.0), point(110.0, 50.0), point(-90.0, 50.0)])

data Slice { degrees: u8, offset: i8 }

fn Slice.cut(self) -> Cut {
  angle = (2.0 * F64(@degrees)).to_radians()
  Cut { normal: point(angle.cos(), angle.sin()), offset: F64(@offset) }
}

fn cut_down(slices: [Slice]) -> Region {
  var region = copy box
  for slice in slices { region = region.before(slice.cut()) }
  region
}

fn is_left(at: Point, slices: [Slice], room: F64) -> Bool {
  -90.0 <= at.x + room
    and at.x - room <= 110.0
    and at.y.abs() <= 50.0 + room
    and slices.all(slice => slice.cut().beyond(at) <= room)
}

test "a region is halved across its longer way" {
  expect box.halving() == Cut { normal: point(1.0, 0.0), offset: 10.0 }
  expect box.area() == 20_000.0 and box.before(box.halving()).area() == 10_000.0
}

test "the two sides of a cut share out the area" (slices: [Slice; 2], last: Slice) {
  (whole, cut) = (cut_down(slices), last.cut())
  expect (whole.before(cut).area() + whole.before(cut.reversed()).area()).is_near(
    whole.area(),
    1e-9,
  )
}

test "the places that are tried are inside" (slices: [Slice; 3]) {
  expect cut_down(slices).place_where(at => not is_left(at, slices, 1e-9)) is none
}

test "a region may meet every line that comes within the distance" (
  slices: [Slice; 2],
  ends: [i8; 4],
  away: (i8, i8),
) {
  n = ends.map(end => F64(end))
  (from, to, shift) = (point(n[0], n[1]), point(n[2], n[3]), point(F64(away.0), F64(away.1)))
  if [0.0, 0.3, 1.0].any(share => is_left(from.mix(to, share) + shift, slices, -1e-9)) {
    expect cut_down(slices).may_meet(Segment(from, to), shift.length() + 1e-9)
  }
}

test "a thin slanting region doesn't meet a line that runs beside it" {
  strip = Region([point(0.0, 0.0), point(1.0, 0.0), point(1001.0, 1000.0), point(1000.0, 1000.0)])
  beside = Segment(point(5.0, 0.0), point(1005.0, 1000.0))
  expect not strip.may_meet(beside, 2.0) and strip.may_meet(beside, 3.0)
}
