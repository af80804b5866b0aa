// What claims mean by a point that's on a line. A path is some points, joined by straight lines.
import ./contour { Point }

pub spec fn lies_on(at: Point, path: [Point]) -> Bool {
  (any own in path { identical(at, own) })
    or any to in 1..path.size { lies_between(at, path[to - 1], path[to]) }
}

// Floats can seldom be exactly on a slanting line, so this allows the rounding of one `mix`.
pub spec fn lies_between(at: Point, from: Point, to: Point) -> Bool {
  any share: F64 { 0.0 <= share <= 1.0 and identical(at, from.mix(to, share)) }
}

pub spec fn are_finite(points: [Point]) -> Bool {
  every at in points { at.x.is_finite() and at.y.is_finite() }
}
