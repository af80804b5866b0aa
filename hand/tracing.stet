// What claims mean by a stroke that follows a feature.
import ../geometry/path { are_finite, lies_on }
import ./pen { Feature }
import ./stroke { StrokePoint }
import ./style { Style }

// Each point is aimed at the feature, and misses by no more than the style allows there.
pub spec fn follows(points: [StrokePoint], feature: Feature, style: Style) -> Bool {
  every point in points { is_allowed(point, feature, style) }
}

pub spec fn is_allowed(point: StrokePoint, feature: Feature, style: Style) -> Bool {
  opaque

  (not are_finite(feature.piece.points) or lies_on(point.ideal, feature.piece.points))
    and point.is_within(style.max_stray)
    and point.is_within(style.max_stray_fraction * feature.piece.length())
    and any along: F64 { spares_neighbors(point, feature, along, style) }
}

// The fraction also applies to each neighbor's length, plus the distance to that neighbor.
spec fn spares_neighbors(point: StrokePoint, feature: Feature, along: F64, style: Style) -> Bool {
  behind = feature.length_before + along
  ahead = feature.length_after + (feature.piece.length() - along)
  identical(point.ideal, feature.piece.at(along))
    and point.is_within(style.max_stray_fraction * min(behind, ahead))
}
