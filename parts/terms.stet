// What the claims in handmade.stet mean by a shape's strokes.
part of handmade

import ../geometry/path { are_finite }
import ../hand/hatching { follows_route }
import ../hand/outline { Ends, aims_along, covers_every_side, follows_a_side }

// What a shape is drawn as, whatever else is in the drawing.
spec fn Shape.strokes(self, seed: Int, style: Style) -> [Stroke] {
  @draw(@plan(seed, style), seed, style)
}

spec fn all_strokes(shapes: [Shape], seed: Int, style: Style) -> [Stroke] {
  shapes.flat_map(shape => shape.strokes(seed, style))
}

// No shape has panicked or stalled, and these are their strokes.
spec fn are_drawn_as(shapes: [Shape], strokes: [Stroke], seed: Int, style: Style) -> Bool {
  (every shape in shapes { shape.finishes(seed, style) })
    and identical(strokes, all_strokes(shapes, seed, style))
}

spec fn Shape.finishes(self, seed: Int, style: Style) -> Bool {
  @count_crossings() returns _
    and @plan(seed, style) returns _
    and @draw(@plan(seed, style), seed, style) returns _
}

spec fn strokes_of(strokes: [Stroke], id: Str) -> [Stroke] {
  strokes.filter(drawn => drawn.shape_id == id)
}

spec fn outlines_in(strokes: [Stroke]) -> [List<StrokePoint>] {
  strokes.filter(drawn => drawn.role is :outline).map(drawn => drawn.points)
}

spec fn Shape.allows(self, drawn: Stroke, seed: Int, style: Style) -> Bool {
  drawn.shape_id == @id and match drawn.role {
    :outline => @is_edged_by(drawn.points, style)
    :hatching => @is_shaded_by(drawn.points, seed, style)
  }
}

spec fn Shape.is_edged_by(self, points: [StrokePoint], style: Style) -> Bool {
  follows_a_side(points, @outline, style, @heads(style).ends())
    or @heads(style).are_followed_by(points, style)
    or any hole in @holes { follows_a_side(points, hole, style, Ends {}) }
}

spec fn Shape.is_target_of(self, points: [StrokePoint], style: Style) -> Bool {
  aims_along(points, @outline)
    or @heads(style).are_followed_by(points, style)
    or any hole in @holes { aims_along(points, hole) }
}

spec fn Shape.is_shaded_by(self, points: [StrokePoint], seed: Int, style: Style) -> Bool {
  fill = @fill else return false
  any route in @hatching_plan(fill, seed, style) { follows_route(points, route, fill, style) }
}

spec fn Shape.is_covered_by(self, outlines: [List<StrokePoint>], style: Style) -> Bool {
  opaque

  covers_every_side(outlines, @outline, style)
    and every hole in @holes { covers_every_side(outlines, hole, style) }
}

// The strokes begin with the outline's own. Its barbs come next, and start where its ink begins or
// ends.
spec fn Shape.has_tips(self, outlines: [List<StrokePoint>], seed: Int, style: Style) -> Bool {
  opaque

  heads = @heads(style)
  sides = split_at_corners(@outline, style.corner_angle)
  line = draw_outline(@outline, sides, style, @dice(seed).named("outline"), heads.ends())
  line.size <= outlines.size
    and identical(outlines[..line.size], line)
    and heads.meet_at_tips(line, outlines[line.size..])
}

// What drawing relies on. It follows from what `sketch` checks.
spec fn Shape.is_sound(self, style: Style) -> Bool {
  style.is_valid()
    and @has_valid_heads()
    and are_finite(@outline.points)
    and every hole in @holes { are_finite(hole.points) }
}
