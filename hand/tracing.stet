// What claims mean by a stroke that follows a feature, and by strokes that cover one.
import ../geometry/path { are_finite, lies_on }
import ../geometry/side { Side }
import ./pen { Feature }
import ./stroke { StrokePoint }
import ./style { Style }

// Each point is aimed at the feature, and misses by no more than the style allows there.
pub spec fn follows(points: [StrokePoint], feature: Feature, style: Style) -> Bool {
  every point in points { is_allowed(point, feature, style) }
}

pub spec fn is_allowed(point: StrokePoint, feature: Feature, style: Style) -> Bool {
  opaque

  keeps_to(point, feature.side, style)
    and any along: F64 { spares_neighbors(point, feature, along, style) }
}

// The point is aimed at the side, and is within both of the style's limits for it.
pub spec fn keeps_to(point: StrokePoint, side: Side, style: Style) -> Bool {
  (not are_finite(side.points) or lies_on(point.ideal, side.points))
    and point.is_within(style.max_stray)
    and point.is_within(style.max_stray_fraction * side.length())
}

// There is such a point, and it's allowed at just this distance along the feature.
pub spec fn is_placed(point: StrokePoint?, feature: Feature, along: F64, style: Style) -> Bool {
  opaque

  point is some(one)
    and one.is_within(style.max_stray)
    and spares_neighbors(one, feature, along, style)
}

// The fraction also applies to each neighbor's length, plus the distance to that neighbor.
spec fn spares_neighbors(point: StrokePoint, feature: Feature, along: F64, style: Style) -> Bool {
  behind = feature.length_before + along
  ahead = feature.length_after + (feature.side.length() - along)
  identical(point.ideal, feature.side.at(along))
    and point.is_within(style.max_stray_fraction * min(behind, ahead))
}

// No part of the side is left out, however the pen is lifted along it.
pub spec fn covers(strokes: [List<StrokePoint>], side: Side) -> Bool {
  every along: F64 {
    if 0.0 <= along <= side.length() {
      any points in strokes { passes(points, side, along) }
    }
  }
}

pub spec fn passes(points: [StrokePoint], side: Side, along: F64) -> Bool {
  opaque

  any from: F64 {
    any to: F64 { from <= along <= to and runs_over(points, side, from, to) }
  }
}

// The stroke aims at both ends of this stretch, and at each of the side's own points between them.
pub spec fn runs_over(points: [StrokePoint], side: Side, from: F64, to: F64) -> Bool {
  aims_at(points, side, from) and aims_at(points, side, to) and every bend in side.distances {
    if from < bend < to { aims_at(points, side, bend) }
  }
}

// `stop` can differ from `along` only in the sign of a zero.
pub spec fn aims_at(points: [StrokePoint], side: Side, along: F64) -> Bool {
  any point in points {
    any stop: F64 { stop == along and identical(point.ideal, side.at(stop)) }
  }
}
