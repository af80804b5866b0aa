// What claims mean by a point that's on a line. A path is some points, joined by straight lines.
import ./contour { Point }

pub spec fn lies_on(at: Point, path: [Point]) -> Bool {
  (any own in path { identical(at, own) })
    or any to in 1..path.size { lies_between(at, path[to - 1], path[to]) }
}

// Floats can seldom be exactly on a slanting line, so this allows the rounding of one `mix`.
pub spec fn lies_between(at: Point, from: Point, to: Point) -> Bool {
  any share: F64 { 0.0 <= share <= 1.0 and identical(at, from.mix(to, share)) }
}

pub spec fn are_finite(points: [Point]) -> Bool {
  every at in points { at.x.is_finite() and at.y.is_finite() }
}

pub spec fn are_within(points: [Point], magnitude: F64) -> Bool {
  every at in points { at.x.abs() <= magnitude and at.y.abs() <= magnitude }
}

pub proof fn may_be_cut(path: [Point], cut: Int) {
  require 0 <= cut < path.size

  claim every at: Point {
    lies_on(at, path) == (lies_on(at, path[..cut + 1]) or lies_on(at, path[cut..]))
  }
}

pub proof fn ring_may_start_anywhere(ring: [Point], start: Int) {
  require 0 <= start < ring.size

  claim every at: Point {
    lies_on(at, ring + [ring[0]]) == lies_on(at, ring[start..] + ring[..start + 1])
  }

  // Cut at the new start, the ring is two halves.
  may_be_cut(ring + [ring[0]], start)

  // The turned ring is the same two, in the other order.
  may_be_cut(ring[start..] + ring[..start + 1], ring.size - start)
}
