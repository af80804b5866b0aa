// Measures along and across a straight line. Both are taken from the line's point that's nearest
// the origin, and not from an end, so the rounding at a place doesn't grow with the line's length.
import ./contour { Point, point }
import ./span { Span, hull, intersection }

// Up to this far from the origin, the allowance is the same everywhere, so a drag can't change it.
const near_origin = F64(1 << 23)

// The whole line passes `offset` from the origin, and `span` is the part from `from` to `to`.
pub data Segment { from: Point, to: Point, direction: Point, offset: F64, span: Span }

// Things that are this near each other are touching, among numbers of this size. It's several times
// the worst rounding, and isn't a round number, so that no round size lands on it.
pub fn allowance(magnitude: F64) -> F64 { max(magnitude, near_origin) / F64(1 << 46) }

// What the index leaves to spare, so that it never misses an edge. It's more than the allowance,
// and the rounding, of any stretch of a line that passes a place with numbers of this size.
pub fn leeway_for(magnitude: F64) -> F64 { 8.0 * allowance(magnitude) }

pub fn Segment.new(from: Point, to: Point) -> Segment {
  length = (to - from).length()

  // Any shorter, and the products would underflow. A dot may point any way.
  direction = if length < 1e-100 { point(1.0, 0.0) } else { (to - from) / length }

  // A level or upright line needs no rounding at all.
  is_slanted = direction.x != 0.0 and direction.y != 0.0
  offset = if is_slanted { precise_cross(to, from) / length } else { direction.cross(from) }
  left = direction.dot(from)
  Segment { from, to, direction, offset, span: Span { left, right: max(left, direction.dot(to)) } }
}

// This is Kahan's method, which keeps its precision even if the two products nearly cancel.
fn precise_cross(a: Point, b: Point) -> F64 {
  product = a.y * b.x
  a.x.mul_add(b.y, -product) - a.y.mul_add(b.x, -product)
}

pub fn Segment.allowance(self) -> F64 {
  allowance(max(@from.max_abs_component(), @to.max_abs_component()))
}

pub fn Segment.along(self, at: Point) -> F64 { @direction.dot(at) }

// The distance from the whole line, which is negative on one side.
pub fn Segment.across(self, at: Point) -> F64 { @direction.cross(at) - @offset }

// Rounding never takes this outside the box that the ends make, so a level line stays level.
pub fn Segment.at(self, along: F64) -> Point {
  (@foot() + @direction * along).max(@from.min(@to)).min(@from.max(@to))
}

fn Segment.foot(self) -> Point { @direction.perpendicular() * @offset }

// The next part of the segment, which is all of it unless it's millions long. It's short enough
// that its allowance suits every place on it.
pub fn Segment.stretch_from(self, left: F64) -> Segment {
  span = Span { left, right: min(left + max(left.abs(), near_origin) / 2.0, @span.right) }
  if span == @span { return self }
  Segment { ..self, from: @at(span.left), to: @at(span.right), span }
}

pub fn Segment.is_within(self, radius: F64, at: Point) -> Bool {
  @across(at).abs() <= radius and @distance_squared(at) <= radius * radius
}

pub fn Segment.distance_squared(self, at: Point) -> F64 {
  along = @along(at)
  Span { left, right } = @span
  beyond = if along < left { left - along } else if along > right { along - right } else { 0.0 }
  point(beyond, @across(at)).length_squared()
}

// Whether another segment is all to one side of the whole line, by more than a distance.
pub fn Segment.has_aside(self, other: Segment, distance: F64) -> Bool {
  (first, second) = (@across(other.from), @across(other.to))
  if first > distance { second > distance } else { first < -distance and second < -distance }
}

// The part that's within this distance of another segment: of one of its ends, or beside it.
pub fn Segment.part_near(self, other: Segment, radius: F64) -> Span? {
  ends = hull(@part_around(other.from, radius), @part_around(other.to, radius))
  hull(ends, @part_beside(other, radius))
}

fn Segment.part_around(self, center: Point, radius: F64) -> Span? {
  (along, across) = (@along(center), @across(center))
  if across.abs() > radius { return none }
  half = ((radius - across) * (radius + across)).sqrt()
  intersection(@span, Span { left: along - half, right: along + half })
}

fn Segment.part_beside(self, other: Segment, radius: F64) -> Span? {
  (sine, cosine) = (other.direction.cross(@direction), other.direction.dot(@direction))
  near = try solve(other.across(@foot()), sine, Span { left: -radius, right: radius })
  intersection(try intersection(@span, near), try solve(other.along(@foot()), cosine, other.span))
}

// The values of x for which `start + slope * x` is in a range.
fn solve(start: F64, slope: F64, range: Span) -> Span? {
  if slope == 0.0 {
    if not (range.left <= start <= range.right) { return none }
    return Span { left: -F64.infinity(), right: F64.infinity() }
  }

  (first, second) = ((range.left - start) / slope, (range.right - start) / slope)
  Span { left: min(first, second), right: max(first, second) }
}

// Neither of this segment's own ends may be touching the edge. A corner that's right on the line
// counts as being on one side of it, so a ring is crossed once there or else an even number of
// times.
pub fn Segment.crosses(self, edge: Segment) -> Bool {
  if (@across(edge.from) > 0.0) == (@across(edge.to) > 0.0) { return false }

  // If the edge lies along the line, rounding may put their meeting anywhere, or make it NaN. Any
  // place on the edge will do then.
  meeting = edge.across(@foot()) / @direction.cross(edge.direction)
  (first, second) = (@along(edge.from), @along(edge.to))
  along = meeting.max_ignoring_nan(min(first, second)).min_ignoring_nan(max(first, second))
  @span.left < along < @span.right
}
