// Draws a shape's strokes along its plan.
part of handmade

import ../hand/hatching { draw_hatching }
import ../hand/outline { draw_outline }
import ../hand/stroke { total_size }

fn Shape.draw(self, plan: Plan, seed: Int, style: Style) -> List<Stroke> {
  proved require @plan(seed, style) returns _ and identical(plan, @plan(seed, style))

  claim every drawn in result {
    drawn.shape_id == @id and stay_within(drawn.points, style.max_stray)
  }

  claim points_in(result) == plan.points(@dice(seed), style)
  claim if @is_sound(style) {
    every drawn in result { @allows(drawn, seed, style) }
  }

  claim if @is_sound(style) { @is_covered_by(outlines_in(result), style) }
  claim @has_tips(outlines_in(result), seed, style)

  outlines = @outlines(plan, seed, style)
  var strokes = outlines.map(points => Stroke { shape_id: @id, role: :outline, points })

  if @fill is some(fill) {
    shading = draw_hatching(plan.hatching, fill, style)
    strokes.append(shading.map(points => Stroke { shape_id: @id, role: :hatching, points }))
  }

  prove identical(outlines_in(strokes), outlines)
  strokes
}

// The points of each stroke of the outline, then of its heads, and then of the holes.
fn Shape.outlines(self, plan: Plan, seed: Int, style: Style) -> List<List<StrokePoint>> {
  proved require @has_sides(plan, style)

  claim every points in result { stay_within(points, style.max_stray) }
  claim if @is_sound(style) {
    every points in result { @is_edged_by(points, style) }
  }

  claim if @is_sound(style) { @is_covered_by(result, style) }
  claim @has_tips(result, seed, style)
  claim total_size(result) == plan.edge_points(@dice(seed), style)

  dice = @dice(seed)
  var outlines =
    draw_outline(@outline, plan.outline, style, dice.named("outline"), plan.heads.ends())
  prove if @is_sound(style) and not @outline.is_closed {
    plan.heads.can_begin_on(outlines, style)
  } by {
    heads.lines_steady_for_heads(outlines, plan.outline, @start_head, @end_head, style)
  }

  outlines.append(plan.heads.draw(outlines, style, dice))
  for index, hole in @holes {
    invariant total_size(outlines) + plan.hole_points(dice, style, index)
      == plan.edge_points(dice, style)
    invariant if @is_sound(style) {
      covers_every_side(outlines, @outline, style)
        and every done in 0..index { covers_every_side(outlines, @holes[done], style) }
    }

    outlines.append(
      draw_outline(hole, plan.holes[index], style, dice.named("holes").numbered(index))
    )
  }

  outlines
}
