// Shades the inside of a shape.
import ../geometry/contour { Point, max_magnitude, point }
import ../geometry/piece { Piece }
import ../geometry/rows { Row, scan }
import ./dice { Dice }
import ./pen { Feature }
import ./routes { Leg }
import ./stroke { StrokePoint, stay_within }
import ./style { BadSetting, Style, check_setting, min_spacing }

// How far a line stops short of the edge, as a share of the gap.
const min_shortfall_share = 0.0001
const max_shortfall_share = 0.7

pub type Pattern = parallel | crossed | zigzag

// The share of the gap that a line may stray by, so that it doesn't run into its neighbors.
table stray_share(pattern: Pattern) -> F64 {
  :parallel or :crossed => 0.45
  :zigzag               => 0.2
}

// `gap` is the distance between lines, and `angle` is in degrees from the x axis toward the y axis.
pub data Fill { pattern: Pattern, gap: F64 = 8.0, angle: F64 = -45.0 }

// Takes a shape to the space where its rows are level and 1 apart, and back.
data Frame { origin: Point, direction: Point, gap: F64 }

pub fn Fill.bad_setting(self) -> BadSetting? {
  check_setting("gap", @gap, min_spacing) else check_setting("angle", @angle, -max_magnitude)
}

// Returns the points of each stroke. The first ring is the outline, and the others are holes.
pub fn draw_hatching(
  rings: [List<Point>],
  fill: Fill,
  style: Style,
  dice: Dice,
) -> List<List<StrokePoint>> {
  claim every points in result { stay_within(points, style.max_stray) }

  // Rows are laid out from the shape's own first point, so that they move with it.
  origin = rings.first()?.first() else return []
  lighter = Style {
    ..style,
    overshoot: 0.0,
    max_stray: min(style.max_stray, stray_share(fill.pattern) * fill.gap),
    width: style.hatching_width,
  }

  var strokes = List<List<StrokePoint>>()
  for layer, angle in fill.angles() {
    frame = Frame(origin, angle, fill.gap)
    own = dice.numbered(layer)
    var rows = scan(rings.map(ring => ring.map(at => frame.to_rows(at))))
    fray(edit rows, fill.gap, style, own.named("ends"))
    planned = if fill.pattern is :zigzag { routes.zigzag(rows) } else { routes.separate(rows) }
    for route in planned { strokes.push(draw_route(route, frame, lighter, own)) }
  }

  strokes
}

fn Fill.angles(self) -> List<F64> {
  if @pattern is :crossed { [@angle, @angle + 90.0] } else { [@angle] }
}

// A hand stops a little short of the edge, and by a different amount each time. Even a steady
// one stays just clear, since a zigzag can't turn on the edge itself.
fn fray(edit rows: [Row], gap: F64, style: Style, dice: Dice) {
  for edit row in rows {
    row_dice = dice.numbered(row.number)
    for index, edit span in row.spans {
      length = span.right - span.left
      least = min(length, 1.0) * min_shortfall_share
      most = min(style.stray_limit(length * gap) / gap, min(max_shortfall_share, length / 4.0))
      span.left += row_dice.numbered(2 * index).between(least, least + most)
      span.right -= row_dice.numbered(2 * index + 1).between(least, least + most)
    }
  }
}

fn draw_route(route: [Leg], frame: Frame, style: Style, dice: Dice) -> List<StrokePoint> {
  claim stay_within(result, style.max_stray)

  var points = List<StrokePoint>()
  for leg in route {
    // Neighbors with no length pin both ends, so each leg starts on the last point of the one
    // before.
    piece = Piece([frame.to_page(leg.from), frame.to_page(leg.to)])
    feature = Feature { piece, length_before: 0.0, length_after: 0.0 }
    _ = points.pop()
    points.append(pen.draw_unbroken(feature, style, dice.numbered(leg.row).numbered(leg.number)))
  }

  points
}

fn Frame.new(origin: Point, degrees: F64, gap: F64) -> Frame {
  angle = degrees.to_radians()
  Frame { origin, direction: point(angle.cos(), angle.sin()), gap }
}

// The origin is halfway between two rows, so that none runs along a side that starts there.
const origin_in_rows = point(0.0, 0.5)

fn Frame.to_rows(self, at: Point) -> Point {
  point(@direction.dot(at - @origin), @direction.cross(at - @origin)) / @gap + origin_in_rows
}

fn Frame.to_page(self, at: Point) -> Point {
  @origin + (at - origin_in_rows).rotate(@direction) * @gap
}
