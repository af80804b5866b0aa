// Draws a contour, lifting the pen at each corner.
import ../geometry/contour { Contour }
import ../geometry/path { are_finite, lies_on }
import ../geometry/side { Side, ideal_path, split_at_corners }
import ./budget { Budget }
import ./dice { Dice }
import ./pen { Feature }
import ./stroke { StrokePoint, first_point, last_point, stay_within, total_size }
import ./style { Style }
import ./tracing { covers, follows, is_placed }

// The lengths of whatever meets an open contour at each of its ends.
pub data Ends { start: F64? = none, end: F64? = none }

// Returns the points of each stroke.
pub fn draw_outline(
  contour: Contour,
  sides: [Side],
  style: Style,
  dice: Dice,
  ends: Ends = Ends {},
) -> List<List<StrokePoint>> {
  proved require identical(sides, split_at_corners(contour, style.corner_angle))

  spec is_sound = are_finite(contour.points) and style.is_valid()

  claim every points in result { stay_within(points, style.max_stray) }
  claim every points in result { follows_a_side(points, contour, style, ends) }
  claim if is_sound { covers_every_side(result, contour, style) }
  claim total_size(result) == outline_points(sides, style, dice, 0)
  claim if is_sound { reaches_ends(result, sides, contour.is_closed, ends, style) }

  var strokes = List<List<StrokePoint>>()
  for index, side in sides {
    // The sides so far are counted.
    invariant total_size(strokes) + outline_points(sides, style, dice, index)
      == outline_points(sides, style, dice, 0)

    // No part of them is left out.
    invariant if is_sound {
      every done in 0..index { covers(strokes, sides[done]) }
    }

    // The ink begins where the first one starts.
    invariant if index == 0 {
      strokes.is_empty()
    } else {
      is_placed(first_point(strokes), side_feature(sides, 0, contour.is_closed, ends), 0.0, style)
    }

    // It stops where the latest one ends.
    invariant if is_sound and index > 0 {
      ends_side(strokes, side_feature(sides, index - 1, contour.is_closed, ends), style)
    }

    feature = Feature {
      side,
      length_before: neighbor_length(sides, index - 1, contour.is_closed)
        else ends.start
        else side.length(),
      length_after: neighbor_length(sides, index + 1, contour.is_closed)
        else ends.end
        else side.length(),
    }

    prove identical(feature, side_feature(sides, index, contour.is_closed, ends))

    // The dice go by a side's number and not its place, so it keeps its look while it's dragged.
    strokes.append(pen.draw_with_lifts(feature, style, dice.numbered(index)))
  }

  strokes
}

// Spends the points that draw_outline would make.
pub fn charge_outline(sides: [Side], style: Style, dice: Dice, edit budget: Budget) {
  claim budget.was_charged(old budget, outline_points(sides, style, dice, 0), succeeds)

  for index, side in sides {
    invariant old budget.left - budget.left + outline_points(sides, style, dice, index)
      == outline_points(sides, style, dice, 0)

    pen.charge_with_lifts(side, style, dice.numbered(index), edit budget)
  }
}

// There's no side beyond the ends of an open contour.
fn neighbor_length(sides: [Side], index: Int, is_closed: Bool) -> F64? {
  require sides.size > 0

  sides.get(if is_closed { index.floor_mod(sides.size) } else { index })?.length()
}

// The points that the sides take, from the one at this index on.
pub spec fn outline_points(sides: [Side], style: Style, dice: Dice, from: Int) -> Int {
  decreases sides.size - from

  claim result >= 0

  if not (0 <= from < min(sides.size, Int.max_value())) { return 0 }
  pen.points_with_lifts(sides[from], style, dice.numbered(from))
    + outline_points(sides, style, dice, from + 1)
}

pub spec fn follows_a_side(
  points: [StrokePoint],
  contour: Contour,
  style: Style,
  ends: Ends,
) -> Bool {
  if are_finite(contour.points) and not aims_along(points, contour) { return false }
  sides = split_at_corners(contour, style.corner_angle)
  any index in 0..sides.size {
    follows(points, side_feature(sides, index, contour.is_closed, ends), style)
  }
}

pub spec fn aims_along(points: [StrokePoint], contour: Contour) -> Bool {
  every point in points { lies_on(point.ideal, ideal_path(contour)) }
}

pub spec fn covers_every_side(
  strokes: [List<StrokePoint>],
  contour: Contour,
  style: Style,
) -> Bool {
  every side in split_at_corners(contour, style.corner_angle) { covers(strokes, side) }
}

// The ink begins at the start of the first side, and stops at the end of the last.
pub spec fn reaches_ends(
  strokes: [List<StrokePoint>],
  sides: [Side],
  is_closed: Bool,
  ends: Ends,
  style: Style,
) -> Bool {
  if sides.is_empty() { return true }
  is_placed(first_point(strokes), side_feature(sides, 0, is_closed, ends), 0.0, style)
    and ends_side(strokes, side_feature(sides, sides.size - 1, is_closed, ends), style)
}

spec fn ends_side(strokes: [List<StrokePoint>], feature: Feature, style: Style) -> Bool {
  length = feature.side.length()
  if length > 0.0 { is_placed(last_point(strokes), feature, length, style) }
}

// This finds the neighbors in its own way, so that a slip in the code doesn't change the claim.
pub spec fn side_feature(sides: [Side], index: Int, is_closed: Bool, ends: Ends) -> Feature {
  require 0 <= index < sides.size

  last = sides.size - 1
  own = sides[index].length()
  before_first = if is_closed { sides[last].length() } else { ends.start else own }
  after_last = if is_closed { sides[0].length() } else { ends.end else own }
  Feature {
    side: sides[index],
    length_before: if index > 0 { sides[index - 1].length() } else { before_first },
    length_after: if index < last { sides[index + 1].length() } else { after_last },
  }
}
