// Redraws clean shapes as wobbling pen strokes and hatching.
//
//     box = Shape { id: "server", outline: Contour.rectangle(point(20.0, 20.0), 160.0, 90.0) }
//     strokes = handmade.sketch([box], seed: 7)
//
// This file has the public types, then the calls with what each promises, and last the promises
// that take more than one call. The words that those are written in are defined in parts/.

pub module

part parts/checks, parts/planning, parts/drawing, parts/terms, parts/lemmas

import ./geometry/contour
import ./hand/budget { Budget }
import ./hand/hatching
import ./hand/stroke { points_in, stay_within }
import ./hand/style
import ./hiding/cover
import ./hiding/pieces { is_piece_of, pieces_of }
import ./hiding/stack { Stack }
import ./output/ink
import ./output/progress

pub type Point = contour.Point
pub type Contour = contour.Contour
pub type Fill = hatching.Fill
pub type Pattern = hatching.Pattern
pub type Style = style.Style
pub type BadSetting = style.BadSetting
pub type Stroke = stroke.Stroke
pub type StrokePoint = stroke.StrokePoint
pub type Role = stroke.Role
pub type Cover = cover.Cover
pub type Layer = stack.Layer

// A shape keeps its look for as long as it keeps its id.
pub data Shape {
  id: Text,
  outline: Contour,
  holes: List<Contour> = [],
  fill: Fill? = none,
  // The lengths of the arrowheads at each end of an open outline. 0 means no head.
  start_head: F64 = 0.0,
  end_head: F64 = 0.0,
}

// Each Text is the id of the shape that's at fault, and the Int is the limit that it went past.
pub type Problem =
  | bad_style(BadSetting)
  | duplicate_id(Text)
  | bad_coordinate(Text)
  | bad_fill(Text, BadSetting)
  | not_closed(Text)
  | bad_head(Text, BadSetting)
  | not_open(Text)
  | bad_limit(BadSetting)
  | too_big(Text, Int)

Problem is Shown {
  fn text(self) -> Text {
    match self {
      :bad_style(setting) => "the style's {setting}"
      :duplicate_id(id) => "more than one shape has the id '{id}'"
      :bad_coordinate(id) =>
        "shape '{id}' has a coordinate that isn't within {contour.max_magnitude} of 0"
      :bad_fill(id, setting) => "shape '{id}' has a fill whose {setting}"
      :not_closed(id) => "shape '{id}' has a fill, so its outline and holes must be closed"
      :bad_head(id, setting) => "shape '{id}' has a head that's out of range: {setting}"
      :not_open(id) => "shape '{id}' has a head, so its outline must be open"
      :bad_limit(setting) => "the limit {setting}"
      :too_big(id, limit) => "shape '{id}' takes the drawing past its limit of {limit} points"
    }
  }
}

// Each Text is the id of the layer that's at fault, or of the shape whose stroke went past the
// limit.
pub type HidingProblem =
  | duplicate_id(Text)
  | bad_coordinate(Text)
  | bad_margin(Text, BadSetting)
  | bad_limit(BadSetting)
  | too_big(Text, Int)

HidingProblem is Shown {
  fn text(self) -> Text {
    match self {
      :duplicate_id(id) => "more than one layer has the id '{id}'"
      :bad_coordinate(id) =>
        "layer '{id}' has a coordinate that isn't within {contour.max_magnitude} of 0"
      :bad_margin(id, setting) => "layer '{id}' has a cover whose {setting}"
      :bad_limit(setting) => Problem.bad_limit(setting).text()
      :too_big(id, limit) => Problem.too_big(id, limit).text()
    }
  }
}

pub const default_max_points = 10_000_000

pub fn point(x: F64, y: F64) -> Point { contour.point(x, y) }

// Returns the strokes in the order that a hand would draw them, one shape after another. A drawing
// is refused if it has more than `max_points` in all, or if its rows of hatching cross edges more
// often than that.
pub fn sketch(
  shapes: [Shape],
  seed: Int,
  style: Style = Style {},
  max_points: Int = default_max_points,
) -> List<Stroke> fails Problem {
  // Every other problem is reported before a drawing's size is.
  claim (succeeds or fails :too_big(_, _)) == (can_sketch(shapes, style) and max_points >= 0)
  claim if succeeds { points_in(result) <= max_points }

  // A drawing is refused for its size just when it doesn't fit, at the first shape that doesn't.
  claim if succeeds {
    points_in(result) == points_needed(shapes, seed, style) and fit(shapes, seed, style, max_points)
  }

  claim if fails :too_big(id, limit) {
    limit == max_points and any index in 0..shapes.size {
      shapes[index].id == id
        and fit(shapes[..index], seed, style, limit)
        and not fit(shapes[..index + 1], seed, style, limit)
    }
  }

  // No point is farther from its ideal place than the style allows.
  claim if succeeds {
    every drawn in result { stay_within(drawn.points, style.max_stray) }
  }

  // Each stroke follows a feature of its own shape, within the fraction of that feature's length.
  claim if succeeds {
    every drawn in result {
      any shape in shapes { shape.allows(drawn, seed, style) }
    }
  }

  // The drawing is each shape's own strokes in turn, and nothing else.
  claim if succeeds { identical(result, all_strokes(shapes, seed, style)) }
  claim if succeeds {
    every shape in shapes {
      identical(strokes_of(result, shape.id), shape.strokes(seed, style))
    }
  }

  // No part of an outline or a hole is left out.
  claim if succeeds {
    every shape in shapes {
      shape.is_covered_by(outlines_in(strokes_of(result, shape.id)), style)
    }
  }

  // A line and its two barbs meet at exactly one tip.
  claim if succeeds {
    every shape in shapes {
      shape.has_tips(outlines_in(strokes_of(result, shape.id)), seed, style)
    }
  }

  if first_problem(shapes, style) is some(problem) { fail problem }
  if max_points < 0 { fail :bad_limit(limit_range) }

  var strokes = List<Stroke>(), points = Budget(max_points), crossings = Budget(max_points)
  for index, shape in shapes {
    invariant are_drawn_as(shapes[..index], strokes, seed, style)
    invariant points_in(strokes)
      == max_points - points.left
      == points_needed(shapes[..index], seed, style)
    invariant max_points - crossings.left == crossings_needed(shapes[..index])

    plan = shape.plan_within(seed, style, edit points, edit crossings) catch _ {
      fail :too_big(shape.id, max_points)
    }

    strokes.append(shape.draw(plan, seed, style))
  }

  proof each_shape_keeps_its_promises(shapes, strokes, seed, style)
  strokes
}

// Returns what still shows of the strokes, in the same order. The stack goes from back to front,
// and a stroke is hidden by the covers of the layers after the one with its shape's id.
// It's refused if what shows has more than `max_points` in all.
pub fn hide(strokes: [Stroke], stack: [Layer], max_points: Int = default_max_points) -> List<Stroke>
    fails HidingProblem {
  // Every other problem is reported before the size is.
  claim (succeeds or fails :too_big(_, _)) == (can_stack(stack) and max_points >= 0)
  claim if succeeds { points_in(result) <= max_points }
  claim if fails :too_big(id, limit) {
    limit == max_points and any whole in strokes { whole.shape_id == id }
  }

  // Each stroke that shows is a piece of one that was given.
  claim if succeeds {
    every shown in result {
      any whole in strokes { is_piece_of(shown, whole) }
    }
  }

  if first_stack_problem(stack) is some(problem) { fail problem }
  if max_points < 0 { fail :bad_limit(limit_range) }

  var shown = List<Stroke>(), covers = Stack(stack, strokes), points = Budget(max_points)
  for whole in strokes {
    invariant points_in(shown) == max_points - points.left

    own = pieces_of(whole, edit covers, edit points) catch _ {
      fail :too_big(whole.shape_id, max_points)
    }

    shown.append(own)
  }

  shown
}

// A layer for each shape, in order, that covers with its outline and holes, filled or not.
pub fn stack_of(shapes: [Shape], margin: F64 = 0.0) -> List<Layer> {
  shapes.map(shape => Layer {
    id: shape.id,
    cover: Cover { outline: shape.outline, holes: shape.holes, margin },
  })
}

// The edge of a stroke's ink, with round ends. It may overlap itself, so fill it by the nonzero
// rule, as SVG and canvas do by default. A point is left out if its width or a coordinate is NaN or
// beyond 10^15 either way, and any other negative width counts as 0.
pub fn silhouette(stroke: Stroke) -> List<Point> { ink.silhouette(stroke) }

// The silhouette as the `d` of an SVG path, with this many decimal places. It panics unless that's
// from 0 to 100.
pub fn svg_path(stroke: Stroke, places: Int = 2) -> Text {
  require 0 <= places <= 100

  ink.svg_path(stroke, places)
}

// How far the pen travels on the paper to draw these strokes, as painting reads them.
pub fn pen_distance(strokes: [Stroke]) -> F64 {
  claim identical(result, progress.total_length(ink.painted(strokes)))

  progress.pen_distance(strokes)
}

// What's on the paper once the pen has traveled this far. The strokes are read as painting reads
// them, and the last may be cut short.
pub fn drawn_so_far(strokes: [Stroke], distance: F64) -> List<Stroke> {
  claim progress.is_start_of(result, ink.painted(strokes))
  claim if distance > 0.0 { progress.stops_at(result, ink.painted(strokes), distance) }

  // Painting leaves out nothing that's revealed, not even the pen's tip.
  claim every shown in result { ink.can_paint(shown.points) }

  progress.drawn_so_far(strokes, distance)
}

// A shape has the same strokes in any two drawings, whatever else is in them and whatever their
// limits.
pub proof fn other_shapes_never_matter(
  before: [Shape],
  after: [Shape],
  was_at: Size,
  is_at: Size,
  seed: Int,
  style: Style,
  limits: (Int, Int),
) {
  require was_at < before.size, is_at < after.size, identical(before[was_at], after[is_at])

  claim if sketch(before, seed, style, limits.0) returns first
      and sketch(after, seed, style, limits.1) returns second {
    identical(strokes_of(first, before[was_at].id), strokes_of(second, before[was_at].id))
  }
}

// The limit only decides whether there's a drawing.
pub proof fn the_limit_never_changes_a_drawing(
  shapes: [Shape],
  seed: Int,
  style: Style,
  limit: Int,
  other_limit: Int,
) {
  claim if sketch(shapes, seed, style, limit) returns first
      and sketch(shapes, seed, style, other_limit) returns second {
    identical(first, second)
  }
}

// Stray is measured from `ideal`, and in an outline that's on a barb or on a contour that the
// caller gave.
pub proof fn outlines_aim_at_their_contours(shapes: [Shape], seed: Int, style: Style, limit: Int) {
  claim if sketch(shapes, seed, style, limit) returns strokes {
    every drawn in strokes {
      drawn.role is :hatching or any shape in shapes {
        shape.id == drawn.shape_id and shape.is_target_of(drawn.points, style)
      }
    }
  }

  if sketch(shapes, seed, style, limit) returns strokes {
    allowed_outlines_aim_at_contours(shapes, strokes, seed, style)
  }
}

// What the pen has drawn is a beginning of what it has drawn later.
pub proof fn revealed_ink_stays(strokes: [Stroke], sooner: F64, later: F64) {
  require 0.0 < sooner <= later

  claim progress.is_start_of(drawn_so_far(strokes, sooner), drawn_so_far(strokes, later))
}
