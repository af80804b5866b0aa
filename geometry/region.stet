// Convex parts of the plane, and the straight cuts that divide them.
import ./contour { Point, distance, point }
import ./segment { Segment }

// A whole line. `normal` has a length of 1, and points to the side that's beyond it.
pub data Cut { normal: Point, offset: F64 }

// How far beyond the cut a place is, which is negative if it's before it.
pub fn Cut.beyond(self, at: Point) -> F64 { @normal.dot(at) - @offset }

pub fn Cut.reversed(self) -> Cut { Cut { normal: -@normal, offset: -@offset } }

// A convex polygon, which is inside the circle with this center and radius.
pub type Region { corners: List<Point>, pub readonly center: Point, pub readonly radius: F64 }

pub fn Region.new(take corners: List<Point>) -> Region {
  var center = point(0.0, 0.0), radius = 0.0
  for corner in corners { center += corner / F64(corners.size) }
  for corner in corners { radius = max(radius, distance(corner, center)) }
  Region { corners, center, radius }
}

// The part that's before a cut, which has no corners if there's none.
pub fn Region.before(self, cut: Cut) -> Region {
  var kept = List<Point>()
  for index, from in @corners {
    to = @corners[(index + 1) % @corners.size]
    (start, end) = (cut.beyond(from), cut.beyond(to))
    if start <= 0.0 { kept.push(from) }
    if min(start, end) < 0.0 < max(start, end) { kept.push(from.mix(to, start / (start - end))) }
  }

  Region(kept)
}

pub fn Region.area(self) -> F64 {
  var doubled = 0.0
  for index, from in @corners {
    doubled += (from - @center).cross(@corners[(index + 1) % @corners.size] - @center)
  }

  doubled.abs() / 2.0
}

// The upright or level cut across the middle of its longer way.
pub fn Region.halving(self) -> Cut {
  var low = @center, high = @center
  for corner in @corners { (low, high) = (low.min(corner), high.max(corner)) }
  normal = if high.x - low.x >= high.y - low.y { point(1.0, 0.0) } else { point(0.0, 1.0) }
  Cut { normal, offset: normal.dot(low + high) / 2.0 }
}

// This is false only if all of the line is farther away than the distance.
pub fn Region.may_meet(self, line: Segment, distance: F64) -> Bool {
  line.is_within(@radius + distance, @center)
    and @corners.any(corner => line.across(corner) <= distance)
    and @corners.any(corner => line.across(corner) >= -distance)
    and @corners.any(corner => line.along(corner) <= line.span.right + distance)
    and @corners.any(corner => line.along(corner) >= line.span.left - distance)
}

// A place inside that passes a test, if one of the few that are tried does. They aren't at round
// fractions of the way across, where a drawing's own lines tend to be.
pub fn Region.place_where(self, passes: fn(Point) -> Bool) -> Point? {
  for corner in @corners {
    place = @center.mix(corner, 0.618034)
    if passes(place) { return place }
  }

  none
}
