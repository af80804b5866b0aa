// What the hand leaves on the paper.
import ../geometry/contour { Point, distance }

// The pen was at `at`, while it was aiming for `ideal` on the clean line.
pub data StrokePoint { at: Point, width: F64, ideal: Point }

// Whether the pen is on its target, or misses it by no more than the limit.
pub spec fn StrokePoint.is_within(self, limit: F64) -> Bool {
  identical(@at, @ideal) or distance(@at, @ideal) <= limit
}
