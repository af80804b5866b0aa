// Plans the lines that a shape's strokes follow, and charges for them before they're drawn.
part of handmade

import ../geometry/side { Side, split_at_corners }
import ../hand/dice { Dice }
import ../hand/hatching { Line, charge_hatching, count_crossings, hatching_points, plan_hatching }
import ../hand/heads { Heads }
import ../hand/outline { charge_outline, outline_points }

// The lines that a shape's strokes follow: the sides of its outline and holes, its barbs, and its
// hatching.
data Plan { outline: List<Side>, heads: Heads, holes: List<List<Side>>, hatching: List<List<Line>> }

// Spends what the shape will take before doing the work. Neither planning nor drawing sees a
// budget, so the limit has no say in how a shape looks.
fn Shape.plan_within(
  self,
  seed: Int,
  style: Style,
  edit points: Budget,
  edit crossings: Budget,
) -> Plan {
  // Planning takes time for each crossing, even in rows that leave no ink.
  crossings.spend(@count_crossings())
  plan = @plan(seed, style)
  @charge(plan, seed, style, edit points)
  plan
}

fn Shape.count_crossings(self) -> i128 {
  if @fill is some(fill) { count_crossings(@rings(), fill) } else { 0 }
}

fn Shape.plan(self, seed: Int, style: Style) -> Plan {
  claim @has_sides(result, style)

  sides = split_at_corners(@outline, style.corner_angle)
  heads = Heads(sides, @start_head, @end_head)
  Plan {
    outline: sides,
    heads,
    holes: @holes.map(hole => split_at_corners(hole, style.corner_angle)),
    hatching: if @fill is some(fill) { @hatching_plan(fill, seed, style) } else { [] },
  }
}

// Spends the points that `draw` would make.
fn Shape.charge(self, plan: Plan, seed: Int, style: Style, edit budget: Budget) {
  claim budget.was_charged(old budget, plan.points(@dice(seed), style), succeeds)

  dice = @dice(seed)
  charge_outline(plan.outline, style, dice.named("outline"), edit budget)
  plan.heads.charge(style, edit budget)
  for index, hole in plan.holes {
    invariant old budget.left - budget.left + plan.hole_points(dice, style, index)
      == plan.edge_points(dice, style)

    charge_outline(hole, style, dice.named("holes").numbered(index), edit budget)
  }

  charge_hatching(plan.hatching, style, edit budget)
}

fn Shape.dice(self, seed: Int) -> Dice { Dice(seed).named(@id) }

fn Shape.hatching_plan(self, fill: Fill, seed: Int, style: Style) -> List<List<Line>> {
  plan_hatching(@rings(), fill, style, @dice(seed).named("fill"))
}

fn Shape.rings(self) -> List<List<Point>> {
  var rings = @holes.map(hole => hole.points)
  rings.insert(0, @outline.points)
  rings
}

spec fn Shape.has_sides(self, plan: Plan, style: Style) -> Bool {
  identical(plan.outline, split_at_corners(@outline, style.corner_angle))
    and identical(plan.heads, @heads(style))
    and plan.holes.size == @holes.size
    and every index, hole in @holes {
      identical(plan.holes[index], split_at_corners(hole, style.corner_angle))
    }
}

spec fn Shape.heads(self, style: Style) -> Heads {
  Heads(split_at_corners(@outline, style.corner_angle), @start_head, @end_head)
}

// The limit applies to the crossings and to the points, each on their own.
spec fn fit(shapes: [Shape], seed: Int, style: Style, limit: Int) -> Bool {
  crossings_needed(shapes) <= limit and points_needed(shapes, seed, style) <= limit
}

spec fn crossings_needed(shapes: [Shape]) -> Int { shapes.sum(shape => shape.count_crossings()) }

spec fn points_needed(shapes: [Shape], seed: Int, style: Style) -> Int {
  shapes.sum(shape => shape.plan(seed, style).points(shape.dice(seed), style))
}

spec fn Plan.points(self, dice: Dice, style: Style) -> Int {
  claim result >= 0

  @edge_points(dice, style) + hatching_points(@hatching, style)
}

spec fn Plan.edge_points(self, dice: Dice, style: Style) -> Int {
  outline_points(@outline, style, dice.named("outline"), 0)
    + @heads.points(style)
    + @hole_points(dice, style, 0)
}

// The points that the holes take, from the one at this index on.
spec fn Plan.hole_points(self, dice: Dice, style: Style, from: Int) -> Int {
  decreases @holes.size - from

  claim result >= 0

  if not (0 <= from < min(@holes.size, Int.max_value())) { return 0 }
  outline_points(@holes[from], style, dice.named("holes").numbered(from), 0)
    + @hole_points(dice, style, from + 1)
}
