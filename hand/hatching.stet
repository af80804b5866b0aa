// Shades the inside of a shape.
import ../geometry/contour { Point, max_magnitude, point }
import ../geometry/path { are_finite, lies_on }
import ../geometry/rows { Row, scan }
import ../geometry/side { Side }
import ./budget { Budget }
import ./dice { Dice }
import ./pen { Feature }
import ./routes { Leg, Planner }
import ./stroke { StrokePoint, stay_within, total_size }
import ./style { BadSetting, Style, check_setting, min_spacing }

// How far a line stops short of the edge, as a share of the gap.
const min_shortfall_share = 0.0001
const max_shortfall_share = 0.7

pub type Pattern = parallel | crossed | zigzag

// The share of the gap that a line may stray by, so that it doesn't run into its neighbors.
table stray_share(pattern: Pattern) -> F64 {
  :parallel or :crossed => 0.45
  :zigzag               => 0.2
}

// `gap` is the distance between lines, and `angle` is in degrees from the x axis toward the y axis.
pub data Fill { pattern: Pattern, gap: F64 = 8.0, angle: F64 = -45.0 }

// One straight line of hatching on the page, and the dice that shape it.
pub data Line { from: Point, to: Point, dice: Dice }

// Takes a shape to the space where its rows are level and 1 apart, and back.
data Frame { origin: Point, direction: Point, gap: F64 }

pub fn Fill.bad_setting(self) -> BadSetting? {
  check_setting("gap", @gap, min_spacing) else check_setting("angle", @angle, -max_magnitude)
}

// Returns the lines of each stroke. The first ring is the outline, and the others are holes.
pub fn plan_hatching(
  rings: [List<Point>],
  fill: Fill,
  style: Style,
  dice: Dice,
) -> List<List<Line>> {
  // Rows are laid out from the shape's own first point, so that they move with it.
  origin = rings.first()?.first() else return []
  var plan = List<List<Line>>()
  for layer, angle in fill.angles() {
    frame = Frame(origin, angle, fill.gap)
    own = dice.numbered(layer)
    ends = own.named("ends")
    var planner = Planner()
    for whole in scan(frame.rings_to_rows(rings)) {
      row = frayed(whole, fill.gap, style, ends)
      if fill.pattern is :zigzag { planner.add_zigzag(row) } else { planner.add_separate(row) }
    }

    for route in take planner.finish() { plan.push(route.map(leg => Line(leg, frame, own))) }
  }

  plan
}

// How many times the rows cross an edge. It's quick to count, and says what plan_hatching would
// cost.
pub fn count_crossings(rings: [List<Point>], fill: Fill) -> i128 {
  origin = rings.first()?.first() else return 0
  fill.angles()
    .sum(angle => rows.count_crossings(Frame(origin, angle, fill.gap).rings_to_rows(rings)))
}

// Spends the points that draw_hatching would make.
pub fn charge_hatching(plan: [List<Line>], style: Style, edit budget: Budget) {
  claim budget.was_charged(old budget, hatching_points(plan, style), succeeds)

  for index, route in plan {
    invariant budget.left == old budget.left - hatching_points(plan[..index], style)

    budget.spend(count_route(route, style))
  }
}

// Returns the points of each stroke.
pub fn draw_hatching(plan: [List<Line>], fill: Fill, style: Style) -> List<List<StrokePoint>> {
  claim every points in result { stay_within(points, style.max_stray) }
  claim result.size == plan.size and total_size(result) == hatching_points(plan, style)
  claim every index, points in result { follows_route(points, plan[index], fill, style) }

  plan.map(route => draw_route(route, fill, style))
}

fn Fill.angles(self) -> List<F64> {
  if @pattern is :crossed { [@angle, @angle + 90.0] } else { [@angle] }
}

// A hand stops a little short of the edge, and by a different amount each time. Even a steady
// one stays just clear, since a zigzag can't turn on the edge itself.
fn frayed(take row: Row, gap: F64, style: Style, dice: Dice) -> Row {
  row_dice = dice.numbered(row.number)
  for index, edit span in row.spans {
    length = span.right - span.left
    least = min(length, 1.0) * min_shortfall_share
    most = min(style.stray_limit(length * gap) / gap, min(max_shortfall_share, length / 4.0))
    span.left += row_dice.numbered(2 * index).between(least, least + most)
    span.right -= row_dice.numbered(2 * index + 1).between(least, least + most)
  }

  row
}

fn draw_route(route: [Line], fill: Fill, style: Style) -> List<StrokePoint> {
  claim stay_within(result, style.max_stray)
  claim follows_route(result, route, fill, style)
  claim result.size == route_points(route, style)

  var points = List<StrokePoint>()
  for index, line in route {
    invariant points.size == route_points(route[..index], style)

    // Each line starts on the last point of the one before.
    _ = points.pop()
    points.append(line.draw(fill, style))
  }

  points
}

// How many points draw_route makes.
fn count_route(route: [Line], style: Style) -> i128 {
  claim result == route_points(route, style)

  if route.is_empty() { 0 } else { 1 + route.sum(line => line.count_steps(style)) }
}

fn Line.count_steps(self, style: Style) -> i128 {
  claim never panics
  claim result >= 0

  side = Side([@from, @to])
  pen.count_steps(side, 0.0, side.length(), style)
}

fn Line.new(leg: Leg, frame: Frame, dice: Dice) -> Line {
  Line {
    from: frame.to_page(leg.from),
    to: frame.to_page(leg.to),
    dice: dice.numbered(leg.row).numbered(leg.number),
  }
}

fn Line.draw(self, fill: Fill, style: Style) -> List<StrokePoint> {
  claim stay_within(result, style.max_stray)
  claim every one in result { @allows(one, fill, style) }
  claim result.size == 1 + @count_steps(style)

  lighter = Style {
    ..style,
    overshoot: 0.0,
    max_stray: min(style.max_stray, stray_share(fill.pattern) * fill.gap),
    width: style.hatching_width,
  }

  // Neighbors with no length pin both ends, so that a zigzag's lines meet.
  side = Side([@from, @to])
  prove identical(side.points, [@from, @to])
  prove identical(side.length(), 0.0 + (@from - @to).length())
  prove every stray: F64 {
    if stray <= style.max_stray_fraction * side.length() {
      stray <= style.max_stray_fraction * (@from - @to).length()
    }
  }

  prove if fill.gap >= 0.0 { stray_share(fill.pattern) * fill.gap <= 0.5 * fill.gap }
  pen.draw_unbroken(Feature { side, length_before: 0.0, length_after: 0.0 }, lighter, @dice)
}

fn Frame.new(origin: Point, degrees: F64, gap: F64) -> Frame {
  angle = degrees.to_radians()
  Frame { origin, direction: point(angle.cos(), angle.sin()), gap }
}

// The origin is halfway between two rows, so that none runs along a side that starts there.
const origin_in_rows = point(0.0, 0.5)

fn Frame.rings_to_rows(self, rings: [List<Point>]) -> List<List<Point>> {
  rings.map(ring => ring.map(at => @to_rows(at)))
}

fn Frame.to_rows(self, at: Point) -> Point {
  point(@direction.dot(at - @origin), @direction.cross(at - @origin)) / @gap + origin_in_rows
}

fn Frame.to_page(self, at: Point) -> Point {
  @origin + (at - origin_in_rows).rotate(@direction) * @gap
}

pub spec fn hatching_points(plan: [List<Line>], style: Style) -> Int {
  claim result >= 0

  plan.sum(route => route_points(route, style))
}

spec fn route_points(route: [Line], style: Style) -> Int {
  claim result >= 0

  if route.is_empty() { 0 } else { 1 + route.sum(line => line.count_steps(style)) }
}

pub spec fn follows_route(points: [StrokePoint], route: [Line], fill: Fill, style: Style) -> Bool {
  every one in points {
    any line in route { line.allows(one, fill, style) }
  }
}

// The point is aimed at this line, and misses by no more than the fraction, or half the gap.
spec fn Line.allows(self, one: StrokePoint, fill: Fill, style: Style) -> Bool {
  opaque

  (not are_finite([@from, @to]) or lies_on(one.ideal, [@from, @to]))
    and one.is_within(style.max_stray_fraction * (@from - @to).length())
    and (fill.gap < 0.0 or one.is_within(0.5 * fill.gap))
}
