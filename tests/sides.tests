// Compares outlines with a plain model of a shape's sides, which shares no code with the package.
import handmade { Contour, Point, Shape, Stroke, Style, point, sketch }
import ./helpers { Figure, Hand, HeadSize, aims, distance_to, edges, ink, probes, slack }

// The points from one corner to the next, and the lengths of the sides that meet it there.
data Side { points: List<Point>, before: F64 = F64.max_value(), after: F64 = F64.max_value() }

fn Side.lines(self) -> List<(Point, Point)> { edges(Contour.polyline(@points)) }

fn Side.length(self) -> F64 { length_of(@lines()) }

fn length_of(lines: [(Point, Point)]) -> F64 {
  var total = 0.0
  for (from, to) in lines { total += (to - from).length() }
  total
}

fn is_same_place(a: Point, b: Point) -> Bool { (a - b).length() <= slack }

fn degrees_turned(from: Point, at: Point, to: Point) -> F64 {
  change = ((to - at).y.atan2((to - at).x) - (at - from).y.atan2((at - from).x)).to_degrees().abs()
  min(change, 360.0 - change)
}

fn sides_of(contour: Contour, corner_angle: F64) -> List<Side> {
  first = contour.points.first() else return []
  var path: List<Point> = [first]
  for (_, to) in edges(contour) {
    if not is_same_place(path[path.size - 1], to) { path.push(to) }
  }

  sharpest = corner_angle + 1e-6
  var sides: List<Side> = [Side { points: [] }]
  for index, at in path {
    sides[sides.size - 1].points.push(at)
    is_inner = 0 < index < path.size - 1
    if is_inner and degrees_turned(path[index - 1], at, path[index + 1]) > sharpest {
      sides.push(Side { points: [at] })
    }
  }

  // If a ring starts in the middle of a side, that side is drawn last.
  is_ring = contour.is_closed and sides.size > 1
  if is_ring and degrees_turned(path[path.size - 2], first, path[1]) <= sharpest {
    rest = sides.remove(0)
    sides[sides.size - 1].points.extend(rest.points[1..])
  }

  for index in 0..if is_ring { sides.size } else { sides.size - 1 } {
    next = (index + 1) % sides.size
    sides[index].after = sides[next].length()
    sides[next].before = sides[index].length()
  }

  sides
}

// A barb is like a side that meets the end of the line. `back` points along the line from the tip.
fn barbs(tip: Point, back: Point, length: F64, side: Side) -> List<Side> {
  along = back * (length / back.length())
  across = point(-along.y, along.x)
  [0.5, -0.5].map(sine => Side {
    points: [tip, tip + along * F64.sqrt(0.75) + across * sine],
    before: side.length(),
  })
}

fn with_heads(take sides: List<Side>, shape: Shape) -> List<Side> {
  if sides.is_empty() or sides[0].points.size == 1 { return sides }
  last = sides.size - 1
  if shape.start_head > 0.0 {
    sides[0].before = shape.start_head
    points = sides[0].points
    sides += barbs(points[0], points[1] - points[0], shape.start_head, sides[0])
  }

  if shape.end_head > 0.0 {
    sides[last].after = shape.end_head
    points = sides[last].points.reversed()
    sides += barbs(points[0], points[1] - points[0], shape.end_head, sides[last])
  }

  sides
}

data Line { figure: Figure, is_closed: Bool }

fn Line.contour(self) -> Contour { Contour { ..@figure.contour(), is_closed: @is_closed } }

data Outlined { outline: Line, holes: List<Line>, heads: (HeadSize, HeadSize) }

fn Outlined.shape(self) -> Shape {
  holes = @holes.first_items(3).map(hole => hole.contour())
  shape = Shape { id: "a", outline: @outline.contour(), holes }
  if @outline.is_closed { return shape }
  Shape { ..shape, start_head: @heads.0.length, end_head: @heads.1.length }
}

fn Outlined.sides(self, style: Style) -> List<Side> {
  shape = @shape()
  with_heads(sides_of(shape.outline, style.corner_angle), shape)
    + shape.holes.flat_map(hole => sides_of(hole, style.corner_angle))
}

fn ends_side(stroke: Stroke, side: Side) -> Bool {
  is_same_place(stroke.points[stroke.points.size - 1].ideal, side.points[side.points.size - 1])
}

test "each side, barb and side of a hole is drawn in turn, whole and within both limits" (
  outlined: Outlined,
  lifts_often: Bool,
  hand: Hand,
  seed: Int,
) {
  set_time_limit(120s)
  style = Style { ..hand.style(), lift_spacing: if lifts_often { 20.0 } else { 260.0 } }
  strokes = sketch([outlined.shape()], seed, style)
  var done = 0
  for side in outlined.sides(style) {
    last = strokes[done..].find_where(stroke => ends_side(stroke, side))
      else panic("a side is never finished")
    own = strokes[done..done + last + 1]
    done += own.size

    (lines, aimed) = (side.lines(), aims(own))
    limit = min(style.max_stray, style.max_stray_fraction * side.length())
    expect probes(aimed).all(at => distance_to(at, lines) <= slack)
    expect probes(lines).all(at => distance_to(at, aimed) <= slack)
    expect length_of(aimed) >= side.length() - slack
    expect probes(ink(own)).all(at => distance_to(at, lines) <= limit + slack)
  }

  expect done == strokes.size
  expect strokes.all(stroke => stroke.role is :outline)
}

test "near a corner or a tip, the shorter side sets the limit" (
  outlined: Outlined,
  hand: Hand,
  seed: Int,
) {
  style = Style { ..hand.style(), lift_spacing: 1e6 }
  strokes = sketch([outlined.shape()], seed, style)
  sides = outlined.sides(style)
  expect strokes.size == sides.size
  for number, side in sides {
    length = side.length()
    var along = 0.0, last = side.points[0]
    for one in strokes[number].points {
      along += (one.ideal - last).length()
      last = one.ideal
      stray = (one.at - one.ideal).length()
      expect stray <= style.max_stray_fraction * (side.before + along) + slack
      expect stray <= style.max_stray_fraction * (side.after + length - along) + slack
    }
  }
}

test "a short side at one end of an open line doesn't steady the other end" (seed: Int) {
  corners = [point(0.0, 0.0), point(100.0, 0.0), point(100.0, 100.0)]
  plain = Shape { id: "a", outline: Contour.polyline(corners) }
  hooked = Shape { id: "a", outline: Contour.polyline(corners + [point(101.0, 100.0)]) }
  expect sketch([hooked], seed)[0] == sketch([plain], seed)[0]
}
