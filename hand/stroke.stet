// What the hand leaves on the paper.
import ../geometry/contour { Point }

// One movement, from putting the pen down to lifting it. A stroke of one point is a dot.
pub data Stroke { shape_id: Text, role: Role, points: List<StrokePoint> }

// The edge of a hole is an outline too.
pub type Role = outline | hatching

// The pen was at `at`, while it was aiming for `ideal` on the clean line.
pub data StrokePoint { at: Point, width: F64, ideal: Point }

// The point that's a share of the way from one to the other.
pub fn blend(from: StrokePoint, to: StrokePoint, share: F64) -> StrokePoint {
  StrokePoint {
    at: from.at.mix(to.at, share),
    width: from.width + (to.width - from.width) * share,
    ideal: from.ideal.mix(to.ideal, share),
  }
}

// Whether the pen is on its target, or misses it by no more than the limit.
pub spec fn StrokePoint.is_within(self, limit: F64) -> Bool {
  identical(@at, @ideal) or (@at - @ideal).length() <= limit
}

pub spec fn stay_within(points: [StrokePoint], limit: F64) -> Bool {
  every point in points { point.is_within(limit) }
}

// Where the pen first comes down, and where it's last lifted.
pub spec fn first_point(lists: [List<StrokePoint>]) -> StrokePoint? { lists.first()?.first() }

pub spec fn last_point(lists: [List<StrokePoint>]) -> StrokePoint? { lists.last()?.last() }

pub spec fn points_in(strokes: [Stroke]) -> Int { strokes.sum(stroke => stroke.points.size) }

pub spec fn total_size(lists: [List<StrokePoint>]) -> Int { lists.sum(points => points.size) }
