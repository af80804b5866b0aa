// Redraws clean shapes as wobbling pen strokes and hatching.
//
//     box = Shape { id: "server", outline: Contour.rectangle(point(20.0, 20.0), 160.0, 90.0) }
//     strokes = handmade.sketch([box], seed: 7)

pub module

import ./geometry/contour
import ./geometry/path { are_finite, are_within }
import ./geometry/piece { Piece, split_at_corners }
import ./hand/budget { Budget }
import ./hand/dice { Dice }
import ./hand/hatching {
  Line, charge_hatching, count_crossings, draw_hatching, follows_route, plan_hatching,
}
import ./hand/outline {
  aims_along, charge_outline, covers_every_side, draw_outline, follows_a_side,
}
import ./hand/stroke { points_in, stay_within }
import ./hand/style
import ./output/ink
import ./output/progress

pub type Point = contour.Point
pub type Contour = contour.Contour
pub type Fill = hatching.Fill
pub type Pattern = hatching.Pattern
pub type Style = style.Style
pub type BadSetting = style.BadSetting
pub type Stroke = stroke.Stroke
pub type StrokePoint = stroke.StrokePoint
pub type Role = stroke.Role

// A shape keeps its look for as long as it keeps its id.
pub data Shape { id: Text, outline: Contour, holes: List<Contour> = [], fill: Fill? = none }

// Each Text is the id of the shape that's at fault, and the Int is the limit that it went past.
pub type Problem =
  | bad_style(BadSetting)
  | duplicate_id(Text)
  | bad_coordinate(Text)
  | bad_fill(Text, BadSetting)
  | not_closed(Text)
  | bad_limit(BadSetting)
  | too_big(Text, Int)

Problem is Shown {
  fn text(self) -> Text {
    match self {
      :bad_style(setting) => "the style's {setting}"
      :duplicate_id(id) => "more than one shape has the id '{id}'"
      :bad_coordinate(id) =>
        "shape '{id}' has a coordinate that isn't within {contour.max_magnitude} of 0"
      :bad_fill(id, setting) => "shape '{id}' has a fill whose {setting}"
      :not_closed(id) => "shape '{id}' has a fill, so its outline and holes must be closed"
      :bad_limit(setting) => "the limit {setting}"
      :too_big(id, limit) => "shape '{id}' takes the drawing past its limit of {limit} points"
    }
  }
}

// The lines that a shape's strokes follow: the sides of its outline and holes, and its hatching.
data Plan { outline: List<Piece>, holes: List<List<Piece>>, hatching: List<List<Line>> }

pub const default_max_points = 10_000_000

pub fn point(x: F64, y: F64) -> Point { contour.point(x, y) }

// Returns the strokes in the order that a hand would draw them, one shape after another. A drawing
// is refused if it has more than `max_points` in all, or if its rows of hatching cross edges more
// often than that.
pub fn sketch(
  shapes: [Shape],
  seed: Int,
  style: Style = Style {},
  max_points: Int = default_max_points,
) -> List<Stroke> fails Problem {
  claim succeeds == can_sketch(shapes, style)
  claim if succeeds { points_in(result) <= max_points }
  claim if succeeds {
    every drawn in result { stay_within(drawn.points, style.max_stray) }
  }

  // Each stroke follows a feature of its own shape, within the fraction of that feature's length.
  claim if succeeds {
    every drawn in result {
      any shape in shapes { shape.allows(drawn, seed, style) }
    }
  }

  claim if succeeds {
    every shape in shapes {
      identical(strokes_of(result, shape.id), shape.strokes(seed, style))
    }
  }

  // No part of an outline or a hole is left out.
  claim if succeeds {
    every shape in shapes {
      shape.is_covered_by(outlines_in(strokes_of(result, shape.id)), style)
    }
  }

  if first_problem(shapes, style) is some(problem) { fail problem }
  if max_points < 0 {
    fail :bad_limit(BadSetting { name: "max_points", low: 0.0, high: F64(Int.max_value()) })
  }

  var strokes = List<Stroke>(), points = Budget(max_points), crossings = Budget(max_points)
  for index, shape in shapes {
    invariant every done in 0..index {
      identical(strokes_of(strokes, shapes[done].id), shapes[done].strokes(seed, style))
    }

    invariant every later in index..shapes.size { strokes_of(strokes, shapes[later].id).size == 0 }

    invariant every done in 0..index {
      shapes[done].is_covered_by(outlines_in(shapes[done].strokes(seed, style)), style)
    }

    plan = shape.plan_within(seed, style, edit points, edit crossings) catch _ {
      fail :too_big(shape.id, max_points)
    }

    strokes.append(shape.draw(plan, seed, style))
  }

  strokes
}

// The edge of a stroke's ink, with round ends. It may overlap itself, so fill it by the nonzero
// rule, as SVG and canvas do by default. A point is left out if its width or a coordinate is NaN or
// beyond 10^15 either way, and any other negative width counts as 0.
pub fn silhouette(stroke: Stroke) -> List<Point> { ink.silhouette(stroke) }

// The silhouette as the `d` of an SVG path, with this many decimal places.
pub fn svg_path(stroke: Stroke, places: Int = 2) -> Text {
  require 0 <= places <= 100

  ink.svg_path(stroke, places)
}

// How far the pen travels on the paper to draw these strokes.
pub fn pen_distance(strokes: [Stroke]) -> F64 { progress.pen_distance(strokes) }

// What's on the paper once the pen has traveled this far. The last stroke may be cut short.
pub fn drawn_so_far(strokes: [Stroke], distance: F64) -> List<Stroke> {
  claim progress.is_start_of(result, strokes)
  claim if distance > 0.0 { progress.stops_at(result, strokes, distance) }

  progress.drawn_so_far(strokes, distance)
}

fn first_problem(shapes: [Shape], style: Style) -> Problem? {
  claim (result is none) == can_sketch(shapes, style)

  if style.bad_setting() is some(setting) { return :bad_style(setting) }
  var ids = Set<Text>()
  for index, shape in shapes {
    invariant every id: Text {
      ids.has(id) == any done in 0..index { shapes[done].id == id }
    }

    if shape.problem() is some(problem) { return problem }
    if ids.has(shape.id) { return :duplicate_id(shape.id) }
    ids.add(shape.id)
  }

  none
}

fn Shape.problem(self) -> Problem? {
  claim (result is none) == @is_valid()

  if not contour.is_in_range(@outline) or not @holes.all(contour.is_in_range) {
    return :bad_coordinate(@id)
  }

  fill = try @fill
  if fill.bad_setting() is some(setting) { return :bad_fill(@id, setting) }
  if not @outline.is_closed or @holes.any(hole => not hole.is_closed) { return :not_closed(@id) }

  none
}

// Spends what the shape will take before doing the work. Neither planning nor drawing sees a
// budget, so the limit has no say in how a shape looks.
fn Shape.plan_within(
  self,
  seed: Int,
  style: Style,
  edit points: Budget,
  edit crossings: Budget,
) -> Plan {
  // Planning takes time for each crossing, even in rows that leave no ink.
  crossings.spend(@count_crossings())
  plan = @plan(seed, style)
  @charge(plan, seed, style, edit points)
  plan
}

fn Shape.count_crossings(self) -> i128 {
  if @fill is some(fill) { count_crossings(@rings(), fill) } else { 0 }
}

fn Shape.plan(self, seed: Int, style: Style) -> Plan {
  Plan {
    outline: split_at_corners(@outline, style.corner_angle),
    holes: @holes.map(hole => split_at_corners(hole, style.corner_angle)),
    hatching: if @fill is some(fill) { @hatching_plan(fill, seed, style) } else { [] },
  }
}

// Spends the points that `draw` would make.
fn Shape.charge(self, plan: Plan, seed: Int, style: Style, edit budget: Budget) {
  dice = @dice(seed)
  charge_outline(plan.outline, style, dice.named("outline"), edit budget)
  for index, hole in plan.holes {
    charge_outline(hole, style, dice.named("holes").numbered(index), edit budget)
  }

  charge_hatching(plan.hatching, style, edit budget)
}

fn Shape.draw(self, plan: Plan, seed: Int, style: Style) -> List<Stroke> {
  proved require identical(plan, @plan(seed, style))

  claim every drawn in result {
    drawn.shape_id == @id and stay_within(drawn.points, style.max_stray)
  }

  claim every drawn in result { @allows(drawn, seed, style) }
  claim if @is_sound(style) { @is_covered_by(outlines_in(result), style) }

  outlines = @outlines(plan, seed, style)
  var strokes = outlines.map(points => Stroke { shape_id: @id, role: :outline, points })

  if @fill is some(fill) {
    shading = draw_hatching(plan.hatching, fill, style)
    strokes.append(shading.map(points => Stroke { shape_id: @id, role: :hatching, points }))
  }

  prove identical(outlines_in(strokes), outlines)
  strokes
}

// The points of each stroke of the outline, and then of the holes.
fn Shape.outlines(self, plan: Plan, seed: Int, style: Style) -> List<List<StrokePoint>> {
  proved require identical(plan, @plan(seed, style))

  claim every points in result {
    stay_within(points, style.max_stray) and @is_edged_by(points, style)
  }

  claim if @is_sound(style) { @is_covered_by(result, style) }

  dice = @dice(seed)
  var outlines = draw_outline(@outline, plan.outline, style, dice.named("outline"))
  for index, hole in @holes {
    invariant if @is_sound(style) {
      covers_every_side(outlines, @outline, style)
        and every done in 0..index { covers_every_side(outlines, @holes[done], style) }
    }

    outlines.append(
      draw_outline(hole, plan.holes[index], style, dice.named("holes").numbered(index))
    )
  }

  outlines
}

fn Shape.dice(self, seed: Int) -> Dice { Dice(seed).named(@id) }

fn Shape.hatching_plan(self, fill: Fill, seed: Int, style: Style) -> List<List<Line>> {
  plan_hatching(@rings(), fill, style, @dice(seed).named("fill"))
}

fn Shape.rings(self) -> List<List<Point>> {
  var rings = @holes.map(hole => hole.points)
  rings.insert(0, @outline.points)
  rings
}

// A shape has the same strokes in any two drawings, whatever else is in them.
pub proof fn other_shapes_never_matter(
  before: [Shape],
  after: [Shape],
  was_at: Size,
  is_at: Size,
  seed: Int,
  style: Style,
) {
  require was_at < before.size, is_at < after.size, identical(before[was_at], after[is_at])

  claim if sketch(before, seed, style) returns first and sketch(after, seed, style) returns second {
    identical(strokes_of(first, before[was_at].id), strokes_of(second, before[was_at].id))
  }
}

// Stray is measured from `ideal`, and in an outline that's on a contour that the caller gave.
pub proof fn outlines_aim_at_their_contours(shapes: [Shape], seed: Int, style: Style) {
  claim if sketch(shapes, seed, style) returns strokes {
    every drawn in strokes {
      drawn.role is :hatching or any shape in shapes {
        shape.id == drawn.shape_id and shape.is_target_of(drawn.points)
      }
    }
  }
}

// What the pen has drawn is a beginning of what it has drawn later.
pub proof fn revealed_ink_stays(strokes: [Stroke], sooner: F64, later: F64) {
  require 0.0 < sooner <= later

  claim progress.is_start_of(drawn_so_far(strokes, sooner), drawn_so_far(strokes, later))
}

// What a shape looks like, which no other shape or limit has a say in.
spec fn Shape.strokes(self, seed: Int, style: Style) -> [Stroke] {
  @draw(@plan(seed, style), seed, style)
}

spec fn Shape.allows(self, drawn: Stroke, seed: Int, style: Style) -> Bool {
  drawn.shape_id == @id and match drawn.role {
    :outline => @is_edged_by(drawn.points, style)
    :hatching => @is_shaded_by(drawn.points, seed, style)
  }
}

spec fn Shape.is_edged_by(self, points: [StrokePoint], style: Style) -> Bool {
  follows_a_side(points, @outline, style)
    or any hole in @holes { follows_a_side(points, hole, style) }
}

spec fn Shape.is_target_of(self, points: [StrokePoint]) -> Bool {
  aims_along(points, @outline) or any hole in @holes { aims_along(points, hole) }
}

spec fn Shape.is_shaded_by(self, points: [StrokePoint], seed: Int, style: Style) -> Bool {
  fill = @fill else return false
  any route in @hatching_plan(fill, seed, style) { follows_route(points, route, fill, style) }
}

spec fn Shape.is_covered_by(self, outlines: [List<StrokePoint>], style: Style) -> Bool {
  opaque

  covers_every_side(outlines, @outline, style)
    and every hole in @holes { covers_every_side(outlines, hole, style) }
}

// What drawing relies on. It follows from what `sketch` checks.
spec fn Shape.is_sound(self, style: Style) -> Bool {
  style.is_valid()
    and are_finite(@outline.points)
    and every hole in @holes { are_finite(hole.points) }
}

spec fn outlines_in(strokes: [Stroke]) -> [List<StrokePoint>] {
  strokes.filter(drawn => drawn.role is :outline).map(drawn => drawn.points)
}

spec fn strokes_of(strokes: [Stroke], id: Str) -> [Stroke] {
  strokes.filter(drawn => drawn.shape_id == id)
}

spec fn can_sketch(shapes: [Shape], style: Style) -> Bool {
  style.is_valid() and have_distinct_ids(shapes) and every shape in shapes { shape.is_valid() }
}

spec fn Shape.is_valid(self) -> Bool {
  is_in_range = are_within(@outline.points, 1e12)
    and every hole in @holes { are_within(hole.points, 1e12) }
  fill = @fill else return is_in_range
  is_closed = @outline.is_closed and every hole in @holes { hole.is_closed }
  is_in_range and is_closed and 1e-6 <= fill.gap <= 1e12 and -1e12 <= fill.angle <= 1e12
}

spec fn have_distinct_ids(shapes: [Shape]) -> Bool {
  every i in 0..shapes.size {
    every j in 0..i { shapes[i].id != shapes[j].id }
  }
}
